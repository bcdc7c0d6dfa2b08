// Says which rows are leads, and which lead stands in for each row. Only claims use these. The
// first `lead_count` rows are the leads.

import ./kept_rules { not_kept, reason_to_keep }
import ./layering { Row, is_layered }
import ./margins { Margins }
import ./page_rules { are_first_copies, has_each_group_in_order }

part proofs/lead_rules

// A row of layer 0 is a lead if it's the best on a count or the saved trip, or if no earlier lead
// can stand in for it.
pub spec fn has_right_leads(rows: [Row], lead_count: Int, margins: Margins) -> Bool {
  0 <= lead_count <= rows.size and every at, row in rows {
    is_needless = any lead in rows[..lead_count] {
      lead.precedes(row) and margins.allow(lead.trip, row.trip)
    }

    (at < lead_count)
      == (row.layer == 0 and (reason_to_keep(row, rows) < not_kept or not is_needless))
  }
}

// True if the rows are as `into_layers` leaves them, but for the leads, which have moved to the
// front of layer 0. They include each row of that layer that has a reason to be kept.
pub spec fn has_leads_in_front(rows: [Row], lead_count: Int) -> Bool {
  min(1, rows.size) <= lead_count <= rows.size
    and has_each_group_in_order(rows, 0, lead_count)
    and every at in 0..lead_count { rows[at].layer == 0 }
    and every at in lead_count..rows.size {
      rows[at].layer > 0 or reason_to_keep(rows[at], rows) == not_kept
    }
}

pub spec fn has_right_stand_ins(
  rows: [Row],
  lead_count: Int,
  margins: Margins,
  stand_ins: [Int],
) -> Bool {
  require 0 <= lead_count <= rows.size

  stand_ins.size == rows.size and every at, chosen in stand_ins {
    0 <= chosen < lead_count
      and if at < lead_count {
        chosen == at
      } else {
        is_first_choice(rows[chosen], rows[at], rows[..lead_count], margins)
      }
  }
}

// The first lead that equals or beats the row, or if there's none, the first that can stand in for
// it.
pub spec fn is_first_choice(chosen: Row, row: Row, lead_rows: [Row], margins: Margins) -> Bool {
  is_as_good = chosen.trip == row.trip or chosen.trip.beats(row.trip)
  margins.allow(chosen.trip, row.trip) and every other in lead_rows {
    if other.trip == row.trip or other.trip.beats(row.trip) {
      is_as_good and not other.precedes(chosen)
    } else {
      is_as_good or not margins.allow(other.trip, row.trip) or not other.precedes(chosen)
    }
  }
}

pub spec fn has_a_lead_for_each(rows: [Row], lead_count: Int, margins: Margins) -> Bool {
  require 0 <= lead_count <= rows.size

  every row in rows {
    any lead in rows[..lead_count] { margins.allow(lead.trip, row.trip) }
  }
}
