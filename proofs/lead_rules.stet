// Shows what follows from picking the leads by the rule.

part of lead_rules

pub proof fn right_leads_stand_in_for_every_row(rows: [Row], lead_count: Int, margins: Margins) {
  require is_layered(rows), has_right_leads(rows, lead_count, margins), not margins.has_negative()
  claim has_a_lead_for_each(rows, lead_count, margins)

  prove every row in rows {
    any lead in rows[..lead_count] { margins.allow(lead.trip, row.trip) }
  } by {
    if row.layer > 0 { layering.layer_0_beats(row, rows) }
  }
}

pub proof fn right_leads_are_first_copies(rows: [Row], lead_count: Int, margins: Margins) {
  require is_layered(rows), has_right_leads(rows, lead_count, margins), not margins.has_negative()
  claim are_first_copies(rows[..lead_count], rows)

  // A later copy has no kept place, and whatever stands in for the first copy stands in for it.
  prove every at in 0..lead_count {
    every other in rows {
      if other.trip == rows[at].trip { rows[at].source <= other.source }
    }
  } by {
    kept_rules.later_copy_is_not_kept(other, rows[at], rows)
  }
}

pub proof fn leads_stay_right(before: [Row], after: [Row], lead_count: Int, margins: Margins) {
  require has_right_leads(before, lead_count, margins), is_permutation(after, before)
  require after.size == before.size, before.all_distinct(row => row.source)
  require every at, row in after { before[..lead_count].has(row) == (at < lead_count) }
  claim has_right_leads(after, lead_count, margins)

  prove every row in before { reason_to_keep(row, before) == reason_to_keep(row, after) }
}
