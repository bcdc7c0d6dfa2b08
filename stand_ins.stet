// Gives each row the lead that the service can list it under.

import ./layering { Row }
import ./margins { Margins }
import ./trip { Trip }

type Lead { trip: Trip, position: Int }

// Takes the rows in their final order, which begins with the leads. Returns the position of each
// row's stand-in.
pub fn find(rows: [Row], lead_count: Int, margins: Margins) -> List<Int> {
  // The leads on the page come first, but the page mustn't affect the choice.
  var leads = List.filled_by(lead_count, at => Lead { trip: rows[at].trip, position: at })
  leads.sort_by(lead => lead.trip.sort_key())

  List.filled_by(rows.size, at => {
    if at < lead_count { at } else { leads[choose(leads, rows[at].trip, margins)].position }
  })
}

// Returns the index of the first lead that equals or beats the trip, or else of the first that can
// stand in for it.
fn choose(leads: [Lead], trip: Trip, margins: Margins) -> Int {
  worst = margins.worst_stand_in(trip)
  first = leads.find_where(lead => lead.trip.equals_or_beats(worst)) else never

  // A lead that equals or beats the trip can stand in for it too, so it can't be an earlier one.
  for at in first..leads.size {
    if leads[at].trip.equals_or_beats(trip) { return at }
  }

  first
}
