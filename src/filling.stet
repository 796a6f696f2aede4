// Proposes people for a plan's empty seats. What it proposes is checked like any other change.
import ./seating { Affiliations, may_share, partner_at }

// Gives lone counters a partner first, and then seats pairs at empty tables. Nobody who is seated
// is moved, and no newcomer is left alone at a table.
pub fn filled(seats: [Text?], reserve_ids: [Text], affiliations: Affiliations) -> List<Text?> {
  claim result.size == seats.size
  claim every seat in 0..seats.size {
    if seats[seat] is not none { result[seat] == seats[seat] }
  }

  claim every seat in 0..seats.size {
    if seats[seat] is none and result[seat] is some(id) { reserve_ids.has(id) }
  }

  var plan: List<Text?> = seats, waiting: List<Text> = reserve_ids
  for seat in 0..plan.size {
    invariant every id in waiting { reserve_ids.has(id) }
    invariant every other in 0..seats.size {
      if seats[other] is none and plan[other] is some(id) { reserve_ids.has(id) }
    }

    if plan[seat] is none and partner_at(plan, seat) is some(partner) {
      newcomer = best_partner(plan, waiting, partner, affiliations) else continue
      waiting.retain(id => id != newcomer)
      plan[seat] = newcomer
    }
  }

  for seat in 0..plan.size - 1 by 2 {
    invariant every id in waiting { reserve_ids.has(id) }
    invariant every other in 0..seats.size {
      if seats[other] is none and plan[other] is some(id) { reserve_ids.has(id) }
    }

    if plan[seat] is none and plan[seat + 1] is none {
      one = best_partner(plan, waiting, none, affiliations) else break
      other = best_partner(plan, waiting, one, affiliations) else break
      waiting.retain(id => id != one and id != other)
      plan[seat] = one
      plan[seat + 1] = other
    }
  }

  plan
}

// This draws on the affiliation that has the most people still without a partner, seated or not.
// That keeps the scarce ones for tables that can't do without them.
fn best_partner(
  plan: [Text?],
  waiting: [Text],
  partner: Text?,
  affiliations: Affiliations,
) -> Text? {
  claim if result is some(id) { waiting.has(id) }

  var sizes = Map<Text?, Int>()
  for id in waiting { sizes.get_or_insert(affiliations.get(id), 0) += 1 }
  for seat, occupant in plan {
    if occupant is some(id) and partner_at(plan, seat) is none {
      sizes.get_or_insert(affiliations.get(id), 0) += 1
    }
  }

  suitable = waiting.filter(id => may_share(affiliations, id, partner))
  suitable.min_by(id => -(sizes.get(affiliations.get(id)) else never))
}
