// The rule that payments leave the rest of the bill alone. `price` claims how they're counted.
import ./banquet { price }
import ./booking { Contract, Event }

// A deposit doesn't count toward the minimum, and changes no total or offer.
pub proof fn paying_changes_nothing_owed(contract: Contract, unpaid: Event, paid: Event) {
  require identical(paid, Event { ..unpaid, payments: paid.payments })

  claim if price(contract, unpaid) returns bill and price(contract, paid) returns other {
    bill.spending == other.spending
      and bill.subtotal == other.subtotal
      and bill.surcharges == other.surcharges
      and bill.total == other.total
      and bill.free_offers_extra == other.free_offers_extra
      and every offer in bill.offers {
        every same in other.offers {
          if same.name == offer.name { same == offer }
        }
      }
  }
}
