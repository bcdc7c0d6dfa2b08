// Gives each row the lead that the service can list it under.

import ./layering { Row }
import ./lead_rules { has_a_lead_for_each, has_right_stand_ins }
import ./margins { Margins }
import ./page_rules { are_first_copies }
import ./trip { Trip }

type Lead { trip: Trip, position: Int }

// Takes the rows in their final order, which begins with the leads. Returns the position of each
// row's stand-in.
pub fn find(rows: [Row], lead_count: Int, margins: Margins) -> List<Int> {
  proved require 0 <= lead_count <= rows.size, not margins.has_negative()
  proved require has_a_lead_for_each(rows, lead_count, margins),
    are_first_copies(rows[..lead_count], rows)
  claim has_right_stand_ins(rows, lead_count, margins, result)

  // The leads on the page come first, but the page mustn't affect the choice.
  var candidates = List.filled_by(lead_count, at => Lead { trip: rows[at].trip, position: at })
  candidates.sort_by(lead => lead.trip.sort_key())
  prove every lead in candidates {
    0 <= lead.position < lead_count and lead.trip == rows[lead.position].trip
  }

  prove every at in 0..lead_count { candidates.has(Lead { trip: rows[at].trip, position: at }) }

  List.filled_by(rows.size, at => {
    if at < lead_count {
      at
    } else {
      candidates[choose(candidates, rows[at].trip, margins)].position
    }
  })
}

// Returns the index of the first lead that equals or beats the trip, or else of the first that can
// stand in for it.
fn choose(candidates: [Lead], trip: Trip, margins: Margins) -> Int {
  proved require not margins.has_negative(),
    any lead in candidates { margins.allow(lead.trip, trip) }
  claim 0 <= result < candidates.size and margins.allow(candidates[result].trip, trip)
  claim if candidates[result].trip.equals_or_beats(trip) {
    every at in 0..result { not candidates[at].trip.equals_or_beats(trip) }
  } else {
    every at, lead in candidates {
      not lead.trip.equals_or_beats(trip) and (at >= result or not margins.allow(lead.trip, trip))
    }
  }

  worst = margins.worst_stand_in(trip)
  first = candidates.find_where(lead => lead.trip.equals_or_beats(worst)) else never

  // A lead that equals or beats the trip can stand in for it too, so it can't be an earlier one.
  for at in first..candidates.size {
    if candidates[at].trip.equals_or_beats(trip) { return at }
  }

  first
}
