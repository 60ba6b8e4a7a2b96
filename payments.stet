// Sets what the family has paid against its total.
import time { Date }
import ./money { Money }

pub data Payment { date: Date, amount: Money }

pub data Balance { paid: Money, due: Money, refund: Money }

pub spec fn paid_cents(payments: [Payment]) -> Int { payments.sum(payment => payment.amount.units) }

pub fn balance(total: Money, payments: [Payment]) -> Balance {
  claim fails == (paid_cents(payments) > Int.max_value())
  claim if succeeds { result.paid.units == paid_cents(payments) }
  claim if succeeds {
    result.paid.units + result.due.units - result.refund.units == total.units
      and (result.due == 0 or result.refund == 0)
  }

  var paid: Money = 0
  for payment in payments { paid = money.add(paid, payment.amount) }
  Balance { paid, due: money.gap(paid, total), refund: money.gap(total, paid) }
}

// The sort is stable, so payments on one date keep their order.
pub fn by_date(payments: [Payment]) -> List<Payment> {
  claim is_permutation(result, payments)
  claim every i in 1..result.size { result[i - 1].date <= result[i].date }

  payments.sorted_by(payment => payment.date)
}
