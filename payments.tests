// How payments are set against the total, and listed on the bill.
import ./banquet { price }
import ./bills { Bill }
import ./booking { Event }
import ./samples {
  date_of, june, largest, may, plain_contract, plain_event, printed, surcharged_contract,
  surcharged_event,
}
import ./statement

fn deposits() -> List<Payment> {
  [Payment { date: may(20), amount: 3000 }, Payment { date: date_of(2027, 1, 15), amount: 2000 }]
}

fn after_paying(payments: List<Payment>) -> Bill {
  price(surcharged_contract(), Event { ..surcharged_event(), payments })
}

test "payments are listed by date after the total, and change neither it nor the offers" {
  bill = after_paying(deposits())
  expect bill.paid == 5000 and bill.due == 3434.60 and bill.refund == 0
  expect bill.total == 8434.60
    and bill.offers == price(surcharged_contract(), surcharged_event()).offers
  expect statement.render(bill).contains("""
      Total                                             8,434.60

    Payments
      2027-01-15    2,000.00
      2027-05-20    3,000.00
      Paid          5,000.00
      Still to pay  3,434.60

    Meals
    """)
}

test "a bill that's paid to the cent has 0.00 still to pay" {
  bill = after_paying(deposits() + [Payment { date: june(20), amount: 3434.60 }])
  expect bill.due == 0 and bill.refund == 0 and printed(bill).has("Still to pay 0.00")
  expect not statement.render(bill).contains("Refund due")
}

test "what's overpaid is refunded" {
  bill = after_paying(deposits() + [Payment { date: june(20), amount: 4000 }])
  expect bill.due == 0 and bill.refund == 565.40 and printed(bill).has("Refund due 565.40")
  expect not statement.render(bill).contains("Still to pay")

  expect printed(after_paying([Payment { date: june(20), amount: 8434.61 }])).has("Refund due 0.01")
}

test "payments on one date keep the event's order, and identical ones both count" {
  amounts: List<Money> = [5, 1, 5, 0, 3]
  bill = after_paying(amounts.map(amount => Payment { date: may(1), amount }))
  expect bill.payments.map(payment => payment.amount) == amounts and bill.paid == 14
}

test "a payment of nothing still has its section" {
  expect printed(after_paying([Payment { date: may(1), amount: 0 }])).has("Paid 0.00")
}

test "payments that are too large together are refused" {
  most = Payment { date: may(1), amount: largest }
  expect after_paying([most]).refund == largest - 8434.60
  expect after_paying([most, Payment { date: may(1), amount: 0.01 }]) fails :too_large
}

// The program doesn't know today's date.
test "a payment counts as made, however far off its date is" {
  payments: List<Payment> = [
    Payment { date: date_of(2027, 1, 5), amount: 2000 },
    Payment { date: date_of(2099, 6, 1), amount: 5000 },
  ]

  lines = printed(price(plain_contract(), Event { ..plain_event(), payments }))
  expect lines.has("Paid 7,000.00") and lines.has("Still to pay 0.00")
}
