#!/usr/bin/env python3
"""Prices a contract far larger than any real one, with the built program."""
import datetime
import decimal
import json
import os
import subprocess
import tempfile

# The deadlines release 100 meals, and 100 rooms on each night, where another 40 are resold.
HALL = 1000
FOOD = (2_000_000 - 100) * 50 + 50_000
ROOMS = 1000 * (500 - 100 - 40) * 100

# These add 32% to the food, since its service is taxed, and an eighth to the rooms.
SURCHARGES = {"food": {"service": 20, "tax": 10}, "rooms": {"tax": 12.5}}
SURCHARGED_TOTAL = HALL + FOOD * 132 // 100 + ROOMS * 9 // 8


def day(number):
    return str(datetime.date(2027, 1, 1) + datetime.timedelta(days=number))


DEADLINES = [{"date": day(n), "free": {"count": 1}} for n in range(100)]
CONTRACT = {
    "hall": HALL,
    "meals": {"booked": 2_000_000, "price": 50, "deadlines": DEADLINES},
    "nights": {day(n): {"booked": 500, "price": 100} for n in range(1000)},
    "room_deadlines": DEADLINES,
    "upgrades": {f"dish {n}": {"flat": 1} for n in range(100_000)},
}
EVENT = {
    "guest_reductions": [{"date": day(n % 200), "fewer": 1} for n in range(1_000_000)],
    "attended": 1_000_000,
    "nights": {
        day(n): {"reductions": [{"date": day(0), "fewer": 200}], "used": 300, "resold": 40}
        for n in range(1000)
    },
    "upgrades": [f"dish {n}" for n in range(50_000)],
}

# Most of these share their dates.
PAYMENTS = [{"date": day(n * 7 % 365), "amount": n} for n in range(200_000)]
PAID_EVENT = {**EVENT, "payments": PAYMENTS}


def price(contract, event):
    """Returns the JSON bill, and the printed one as a list of sections, each a list of lines."""
    with tempfile.TemporaryDirectory() as folder:
        for name, value in [("contract", contract), ("event", event)]:
            with open(os.path.join(folder, name), "w") as file:
                file.write(json.dumps(value))

        command = [os.environ["PROGRAM"], "contract", "event"]
        as_json = subprocess.check_output(command + ["--json"], cwd=folder)
        as_text = subprocess.check_output(command, cwd=folder, text=True)

    bill = json.loads(as_json, parse_float=decimal.Decimal)
    return bill, [section.splitlines() for section in as_text.split("\n\n")]


def words_of(lines):
    return [line.split() for line in lines]


def check_charges_add_up(section, total):
    *charges, last = words_of(section[1:])
    assert last == ["Total", f"{total:,}.00"], last
    assert sum(decimal.Decimal(words[-1].replace(",", "")) for words in charges) == total


def a_long_bill_has_every_line():
    bill, (charges, meals, *_, offers) = price(CONTRACT, EVENT)
    total = HALL + FOOD + ROOMS
    assert bill["total"] == total, bill["total"]
    check_charges_add_up(charges, total)

    # Half of the million reductions are dated after the last deadline.
    assert bill["meals"]["late"] == 500_000
    assert f"  After {day(99)}: 500000 fewer, 0 released free" in meals

    ordered = [" ".join(words[1:-1]) for words in words_of(charges) if words[0] == "Upgrade:"]
    assert ordered == EVENT["upgrades"]

    assert len(bill["offers"]) == 50_000
    assert offers[0] == "Upgrades, each by itself"
    quoted = [["dish", str(n), "1.00", "1.00"] for n in range(50_000, 100_000)]
    assert words_of(offers[2:]) == quoted


def many_payments_are_set_against_a_surcharged_total():
    bill, (_, payments, *_) = price({**CONTRACT, "surcharges": SURCHARGES}, PAID_EVENT)
    paid = sum(range(200_000))
    refund = paid - SURCHARGED_TOTAL
    assert bill["total"] == SURCHARGED_TOTAL, bill["total"]
    assert (bill["paid"], bill["due"], bill["refund"]) == (paid, 0, refund)
    assert {str(offer["extra"]) for offer in bill["offers"]} == {"1.32"}

    by_date = sorted(PAYMENTS, key=lambda payment: payment["date"])
    assert words_of(payments) == [
        ["Payments"],
        *([payment["date"], f"{payment['amount']:,}.00"] for payment in by_date),
        ["Paid", f"{paid:,}.00"],
        ["Refund", "due", f"{refund:,}.00"],
    ]


def every_night_earns_complimentary_rooms():
    contract = {**CONTRACT, "surcharges": SURCHARGES, "complimentary_one_in": 7}
    _, (charges, *sections) = price(contract, PAID_EVENT)

    # Each night's 360 rooms earn 51, which carry no tax.
    check_charges_add_up(charges, SURCHARGED_TOTAL - 1000 * 51 * 100 * 9 // 8)
    assert [line.split() for line in charges if "Complimentary" in line] == [
        f"Complimentary rooms on {day(n)} 51 x 100.00 -5,100.00".split() for n in range(1000)
    ]

    # The 300 rooms that were used would earn only 42 of those.
    assert [lines[-1] for lines in sections if lines[0].startswith("Rooms on")] == 1000 * [
        "  Complimentary only if the hotel counts the shortfall: 9 x 100.00"
    ]


def many_free_offers_add_up_together():
    # With 2.00 more to spend, and no surcharges, each of the 50,000 offers is free by itself.
    minimum = {"amount": HALL + FOOD + 2, "counts_rooms": False}
    _, (*_, offers) = price({**CONTRACT, "complimentary_one_in": 7, "minimum": minimum}, PAID_EVENT)
    assert sum(line.endswith(" nothing") for line in offers) == 50_000
    assert offers[-1] == "  Together, those that add nothing would add 49,998.00"


a_long_bill_has_every_line()
many_payments_are_set_against_a_surcharged_total()
every_night_earns_complimentary_rooms()
many_free_offers_add_up_together()
