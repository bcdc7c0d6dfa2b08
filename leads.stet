// Finds the leads, which are the trips that are worth showing when small gains don't matter.

import ./frontier { Frontier }
import ./kept { is_in_order }
import ./kept_rules { not_kept, reason_to_keep }
import ./layering { Row, has_each_layer_in_order, is_layered }
import ./lead_rules { has_leads_in_front, has_right_leads }
import ./margins { Margins }
import ./moving { move_to_front }
import ./page_rules
import ./trip { Trip }

part proofs/leads

// Takes rows as `into_layers` leaves them, moves the leads to the front, and returns how many there
// are. Both they and the rest of layer 0 stay in order.
pub fn put_first(edit rows: [Row], margins: Margins) -> Int {
  proved require is_layered(rows), has_each_layer_in_order(rows), not margins.has_negative()
  proved require rows.all_distinct(row => row.source)
  claim is_permutation(rows, old rows) and is_layered(rows)
  claim has_right_leads(rows, result, margins) and has_leads_in_front(rows, result)

  if rows.is_empty() { return 0 }
  end = rows.partition_point(row => row.layer == 0)
  is_lead = mark_leads(rows[..end], margins)
  move_to_front(edit rows[..end], is_lead)
  lead_count = is_lead.count(each => each)

  prove every at in end..rows.size { rows[at] == (old rows)[at] }
  prove is_permutation(rows, old rows)
  prove is_lead[0] and rows[0] == (old rows)[0]
  proof layering.layers_survive_moves_within_one(old rows, rows)
  proof marked_rows_are_the_leads(old rows, rows, is_lead, lead_count, margins)
  proof marked_rows_keep_their_order(old rows, rows, is_lead, lead_count)
  lead_count
}

// True if the rule gives these marks to the first rows of layer 0.
spec fn are_right_marks(is_lead: [Bool], unbeaten: [Row], margins: Margins) -> Bool {
  require is_lead.size <= unbeaten.size

  every at in 0..is_lead.size {
    is_needless = any earlier in 0..at {
      is_lead[earlier] and margins.allow(unbeaten[earlier].trip, unbeaten[at].trip)
    }

    is_lead[at] == (reason_to_keep(unbeaten[at], unbeaten) < not_kept or not is_needless)
  }
}

fn mark_leads(unbeaten: [Row], margins: Margins) -> List<Bool> {
  proved require unbeaten.size > 0, is_in_order(unbeaten), not margins.has_negative()
  proved require every a in unbeaten {
    every b in unbeaten { not a.trip.beats(b.trip) }
  }

  claim result.size == unbeaten.size and are_right_marks(result, unbeaten, margins)

  best = kept.best_on_each_count(unbeaten)
  var is_lead = List<Bool>(), frontier = Frontier.new()
  for at, row in unbeaten {
    invariant is_lead.size == at and are_right_marks(is_lead, unbeaten, margins)
    invariant every other: Trip {
      frontier.reaches(other) == any i in 0..at { is_lead[i] and unbeaten[i].trip.covers(other) }
    }

    // No earlier lead costs more, so only the other counts matter.
    worst = margins.worst_stand_in(row.trip)
    prove every i in 0..at {
      unbeaten[i].trip.covers(worst) == margins.allow(unbeaten[i].trip, row.trip)
    }

    is_needed = best.has(at) or row.is_saved() or not frontier.covers(worst)

    // No earlier lead equals or beats a row that's needed.
    prove if is_needed { not frontier.reaches(row.trip) } by {
      // A row with a kept place is the first of its equals.
      prove every i in 0..at {
        if unbeaten[i].trip == row.trip { reason_to_keep(row, unbeaten) == not_kept }
      } by {
        kept_rules.later_copy_is_not_kept(unbeaten[i], row, unbeaten)
      }
    }

    if is_needed { frontier.add(row.trip) }
    is_lead.push(is_needed)
  }

  is_lead
}
