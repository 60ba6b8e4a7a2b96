#!/usr/bin/env python3
"""Prices a contract far larger than any real one, with the built program."""
import datetime
import decimal
import json
import os
import subprocess
import tempfile


def day(number):
    return str(datetime.date(2027, 1, 1) + datetime.timedelta(days=number))


deadlines = [{"date": day(n), "free": {"count": 1}} for n in range(100)]
contract = {
    "hall": 1000,
    "meals": {"booked": 2_000_000, "price": 50, "deadlines": deadlines},
    "nights": {day(n): {"booked": 500, "price": 100} for n in range(1000)},
    "room_deadlines": deadlines,
    "upgrades": {f"dish {n}": {"flat": 1} for n in range(100_000)},
}
event = {
    "guest_reductions": [{"date": day(n % 200), "fewer": 1} for n in range(1_000_000)],
    "attended": 1_000_000,
    "nights": {
        day(n): {"reductions": [{"date": day(0), "fewer": 200}], "used": 300, "resold": 40}
        for n in range(1000)
    },
    "upgrades": [f"dish {n}" for n in range(50_000)],
}
scratch = tempfile.TemporaryDirectory()
os.chdir(scratch.name)


def write_files():
    for name, value in [("contract", contract), ("event", event)]:
        with open(name, "w") as file:
            json.dump(value, file)


write_files()

# The deadlines release 100 meals, and 100 rooms on each night.
total = 1000 + (2_000_000 - 100) * 50 + 1000 * (500 - 100 - 40) * 100 + 50_000

command = [os.environ["PROGRAM"], "contract", "event"]
bill = json.loads(subprocess.check_output(command + ["--json"]), parse_float=decimal.Decimal)
assert bill["total"] == total, bill["total"]
assert len(bill["offers"]) == 50_000

lines = subprocess.check_output(command, text=True).splitlines()
assert ["Total", f"{total:,}.00"] in [line.split() for line in lines]

# Half of the million reductions are dated after the last deadline.
assert bill["meals"]["late"] == 500_000
assert f"  After {day(99)}: 500000 fewer, 0 released free" in lines

# However long the bill is, it has every line, and they add up to its total.
charges = [line.split() for line in lines[1 : lines.index("")]][:-1]
assert sum(decimal.Decimal(words[-1].replace(",", "")) for words in charges) == total
assert [" ".join(words[1:-1]) for words in charges if words[0] == "Upgrade:"] == event["upgrades"]

offers = [line.split() for line in lines[lines.index("Upgrades, each by itself") + 2 :]]
assert offers == [["dish", str(n), "1.00", "1.00"] for n in range(50_000, 100_000)]

# The same party, with surcharges and very many payments, most of which share their dates.
contract["surcharges"] = {"food": {"service": 20, "tax": 10}, "rooms": {"tax": 12.5}}
event["payments"] = [{"date": day(n * 7 % 365), "amount": n} for n in range(200_000)]
write_files()
total += ((2_000_000 - 100) * 50 + 50_000) * 32 // 100 + 1000 * 360 * 100 // 8
paid = sum(range(200_000))

bill = json.loads(subprocess.check_output(command + ["--json"]), parse_float=decimal.Decimal)
assert [bill[name] for name in ["total", "paid", "due", "refund"]] == [total, paid, 0, paid - total]
assert {str(offer["extra"]) for offer in bill["offers"]} == {"1.32"}

section = subprocess.check_output(command, text=True).split("\n\n")[1].splitlines()
by_date = sorted(event["payments"], key=lambda payment: payment["date"])
assert [line.split() for line in section] == [
    ["Payments"],
    *([payment["date"], f"{payment['amount']:,}.00"] for payment in by_date),
    ["Paid", f"{paid:,}.00"],
    ["Refund", "due", f"{paid - total:,}.00"],
]

# With one room in seven complimentary, each night's 360 rooms earn 51, which carry no tax.
contract["complimentary_one_in"] = 7
write_files()
total -= 1000 * 51 * 100 * 9 // 8

sections = [part.splitlines() for part in subprocess.check_output(command, text=True).split("\n\n")]
lines = sections[0]
amounts = [decimal.Decimal(line.split()[-1].replace(",", "")) for line in lines[1:]]
assert sum(amounts[:-1]) == amounts[-1] == total
assert [line.split() for line in lines if "Complimentary" in line] == [
    f"Complimentary rooms on {day(n)} 51 x 100.00 -5,100.00".split() for n in range(1000)
]

# The 300 rooms that were used would earn only 42 of those.
assert [lines[-1] for lines in sections if lines[0].startswith("Rooms on")] == 1000 * [
    "  Complimentary only if the hotel counts the shortfall: 9 x 100.00"
]

# With 2.00 more to spend, and no surcharges, each of the 50,000 offers is free by itself.
del contract["surcharges"]
contract["minimum"] = {"amount": (2_000_000 - 100) * 50 + 1000 + 50_000 + 2, "counts_rooms": False}
write_files()

lines = subprocess.check_output(command, text=True).splitlines()
assert sum(line.endswith(" nothing") for line in lines) == 50_000
assert lines[-1] == "  Together, those that add nothing would add 49,998.00"
