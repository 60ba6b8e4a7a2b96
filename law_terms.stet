// The terms that the laws on shortfalls and on surcharges are both worded in.
import time { Date }
import ./booking { Block, Event }
import ./guarantees { Usage }
import ./reductions { Count }

pub spec fn differ_only_in_rooms(a: Event, b: Event) -> Bool {
  identical(b, Event { ..a, nights: b.nights })
}

// What a night's rooms are worth that the family didn't sleep in and someone else did.
pub spec fn paid_by_others(event: Event, date: Date, block: Block) -> Int {
  usage = event.nights.get(date) else return 0
  block.price.units * taken_by_others(block.booked, usage)
}

// Goes through the block a room at a time. The family has the first rooms, and the hotel's other
// customers have the next, so that no room is in both parties' hands.
spec fn taken_by_others(rooms: Count, usage: Usage) -> Int {
  claim result == min(usage.resold, max(rooms - usage.used, 0))

  if rooms == 0 { return 0 }
  taken_by_others(rooms - 1, usage) + Int(usage.used < rooms <= usage.used + usage.resold)
}
