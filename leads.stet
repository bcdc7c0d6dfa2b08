// Finds the leads, which are the trips that are worth showing when small gains don't matter.

import ./first_page { move_to_front }
import ./frontier { Frontier }
import ./kept
import ./layering { Row }
import ./margins { Margins }

// Takes rows as `into_layers` leaves them, moves the leads to the front, and returns how many there
// are. Both they and the rest of layer 0 stay in order.
pub fn put_first(edit rows: [Row], margins: Margins) -> Int {
  if rows.is_empty() { return 0 }
  end = rows.partition_point(row => row.layer == 0)
  is_lead = mark_leads(rows[..end], margins)
  move_to_front(edit rows[..end], is_lead)
  is_lead.count(each => each)
}

fn mark_leads(unbeaten: [Row], margins: Margins) -> List<Bool> {
  best = kept.best_on_each_count(unbeaten)
  var is_lead = List.filled(unbeaten.size, false), leads = Frontier.new()
  for at, row in unbeaten {
    // No earlier lead costs more, so only the other counts matter.
    if best.has(at) or not leads.covers(margins.worst_stand_in(row.trip)) {
      is_lead[at] = true
      leads.add(row.trip)
    }
  }

  is_lead
}
