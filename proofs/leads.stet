// Carries what's known of the marks over to the rows, once those have moved.

part of leads

// True if the marked rows of layer 0 have moved to the front, and the later layers have stayed.
spec fn are_moved(before: [Row], after: [Row], is_lead: [Bool], leads: Int) -> Bool {
  after.size == before.size
    and 0 <= leads <= is_lead.size <= before.size
    and is_permutation(after, before)
    and before.all_distinct(row => row.source)
    and every at, row in before { (at < is_lead.size) == (row.layer == 0) }
    and every at in is_lead.size..after.size { after[at] == before[at] }
    and every to in 0..after.size {
      every from in 0..before.size {
        if after[to] == before[from] { (to < leads) == (from < is_lead.size and is_lead[from]) }
      }
    }
}

proof fn marked_rows_are_the_leads(
  before: [Row],
  after: [Row],
  is_lead: [Bool],
  leads: Int,
  margins: Margins,
) {
  require are_moved(before, after, is_lead, leads), is_layered(before)
  require is_in_order(before[..is_lead.size]),
    are_right_marks(is_lead, before[..is_lead.size], margins)
  claim has_right_leads(after, leads, margins)
  claim every at in leads..after.size { after[at].layer > 0 or rank(after[at], after) == not_kept }

  end = is_lead.size
  prove every row in before { rank(row, before) == rank(row, after) } by {
    kept_rules.same_rows_give_same_rank(row, before, after)
  }

  prove every at in end..before.size { rank(before[at], before) >= kept_rules.saved_rank }

  prove every at in 0..end { rank(before[at], before[..end]) == rank(before[at], before) } by {
    kept_rules.unkept_rows_change_no_rank(before[at], before, end)
  }
}

proof fn marked_rows_keep_their_order(before: [Row], after: [Row], is_lead: [Bool], leads: Int) {
  require are_moved(before, after, is_lead, leads), has_each_layer_in_order(before)
  require every j in 0..is_lead.size {
    every i in 0..j {
      if j < leads or i >= leads { moving.is_ahead(after[i], after[j], before[..is_lead.size]) }
    }
  }

  claim page_rules.has_each_group_in_order(after, 0, leads)
}
