// Shows what follows from picking the leads by the rule.

part of lead_rules

pub proof fn right_leads_do_no_harm(rows: [Row], leads: Int, margins: Margins) {
  require is_layered(rows), has_right_leads(rows, leads, margins), not margins.has_negative()
  claim has_a_lead_for_each(rows, leads, margins)
  claim are_first_copies(rows[..leads], rows)

  prove every row in rows {
    any lead in rows[..leads] { margins.allow(lead.trip, row.trip) }
  } by {
    if row.layer > 0 { layering.layer_0_beats(row, rows) }
  }

  prove every at in 0..leads {
    every other in rows {
      if other.trip == rows[at].trip { rows[at].source <= other.source }
    }
  } by {
    kept_rules.later_copy_is_not_kept(other, rows[at], rows)
  }
}

pub proof fn leads_stay_right(before: [Row], after: [Row], leads: Int, margins: Margins) {
  require has_right_leads(before, leads, margins), is_permutation(after, before)
  require after.size == before.size, before.all_distinct(row => row.source)
  require every at, row in after { before[..leads].has(row) == (at < leads) }
  claim has_right_leads(after, leads, margins)

  prove every row in before { rank(row, before) == rank(row, after) }
}
