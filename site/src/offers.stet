// The times at which a waiting grower could come back, and whom each would put at risk. These are
// worked out from tickets and slots alone, which say nothing about what's inside any apple.
import ./bookings { Slot, are_soonest_first, free_slots, is_bookable }
import ./line { Ticket, turns }
import ./units { Ticks }

// `at_risk` has the ids of those who aren't likely to give up now, but would be with this booking.
pub data Offer { key at: Ticks, at_risk: List<Int> }

pub fn offers_for(
  id: Int,
  tickets: [Ticket],
  slots: [Slot],
  now: Ticks,
  press_free_at: Ticks,
) -> List<Offer> {
  proved require are_soonest_first(slots)

  // The times are just those that can be booked.
  claim if tickets.first_where(ticket => ticket.id == id) is some(own) {
    every at: Ticks {
      result.any(offer => offer.at == at) == is_bookable(at, own.loads, slots, now)
    }
  } else {
    result.is_empty()
  }

  ticket = tickets.first_where(ticket => ticket.id == id) else return []
  others = tickets.filter(other => other.id != id)
  already_at_risk = too_late(tickets, slots, press_free_at)
  free_slots(ticket.loads, slots, now).map(slot => {
    with_booking = (slots + [slot]).sorted_by(each_slot => each_slot.at)
    at_risk = too_late(others, with_booking, press_free_at)
    Offer { at: slot.at, at_risk: at_risk.filter(other => not already_at_risk.has(other)) }
  })
}

fn too_late(tickets: [Ticket], slots: [Slot], press_free_at: Ticks) -> List<Int> {
  proved require are_soonest_first(slots)

  turns(tickets, slots, press_free_at).filter(turn => turn.is_too_late).map(turn => turn.id)
}

pub fn suggestion(offers: [Offer]) -> Offer? {
  // No time names fewer growers, and none that names as few is earlier.
  claim (result is none) == offers.is_empty()
  claim if result is some(best) {
    offers.has(best) and every offer in offers {
      best.at_risk.size < offer.at_risk.size
        or (best.at_risk.size == offer.at_risk.size and best.at <= offer.at)
    }
  }

  offers.min_by(offer => (offer.at_risk.size, offer.at))
}
