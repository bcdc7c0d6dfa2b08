// Says which rows are leads, and which lead stands in for each row. Only claims use these. The
// first `leads` rows are the leads.

import ./kept_rules { not_kept, rank }
import ./layering { Row, is_layered }
import ./margins { Margins }
import ./page_rules { are_first_copies, has_each_group_in_order }

part proofs/lead_rules

// A row of layer 0 is a lead if it's the best on a count or the saved trip, or if no earlier lead
// can stand in for it.
pub spec fn has_right_leads(rows: [Row], leads: Int, margins: Margins) -> Bool {
  0 <= leads <= rows.size and every at, row in rows {
    is_needless = any lead in rows[..leads] {
      lead.precedes(row) and margins.allow(lead.trip, row.trip)
    }

    (at < leads) == (row.layer == 0 and (rank(row, rows) < not_kept or not is_needless))
  }
}

// True if the rows are as `into_layers` leaves them, but for any `leads` of layer 0 that have moved
// to the front. If there are any, they include each row of layer 0 that has a kept place.
pub spec fn has_leads_in_front(rows: [Row], leads: Int) -> Bool {
  0 <= leads <= rows.size
    and has_each_group_in_order(rows, 0, leads)
    and every at in 0..leads { rows[at].layer == 0 }
    and (leads == 0
      or every at in leads..rows.size { rows[at].layer > 0 or rank(rows[at], rows) == not_kept })
}

pub spec fn has_right_stand_ins(
  rows: [Row],
  leads: Int,
  margins: Margins,
  stand_ins: [Int],
) -> Bool {
  require 0 <= leads <= rows.size

  stand_ins.size == rows.size and every at, chosen in stand_ins {
    0 <= chosen < leads
      and if at < leads {
        chosen == at
      } else {
        is_first_choice(rows[chosen], rows[at], rows[..leads], margins)
      }
  }
}

// The first lead that equals or beats the row, or if there's none, the first that can stand in for
// it.
pub spec fn is_first_choice(chosen: Row, row: Row, leads: [Row], margins: Margins) -> Bool {
  is_as_good = chosen.trip == row.trip or chosen.trip.beats(row.trip)
  margins.allow(chosen.trip, row.trip) and every other in leads {
    if other.trip == row.trip or other.trip.beats(row.trip) {
      is_as_good and not other.precedes(chosen)
    } else {
      is_as_good or not margins.allow(other.trip, row.trip) or not other.precedes(chosen)
    }
  }
}

pub spec fn has_a_lead_for_each(rows: [Row], leads: Int, margins: Margins) -> Bool {
  require 0 <= leads <= rows.size

  every row in rows {
    any lead in rows[..leads] { margins.allow(lead.trip, row.trip) }
  }
}
