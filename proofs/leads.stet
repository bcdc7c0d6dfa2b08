// Carries what's known of the marks over to the rows, once those have moved.

part of leads

// True if the marked rows of layer 0 have moved to the front, and the later layers have stayed.
spec fn are_moved(before: [Row], after: [Row], is_lead: [Bool], lead_count: Int) -> Bool {
  after.size == before.size
    and 0 <= lead_count <= is_lead.size <= before.size
    and is_permutation(after, before)
    and before.all_distinct(row => row.source)
    and every at, row in before { (at < is_lead.size) == (row.layer == 0) }
    and every at in is_lead.size..after.size { after[at] == before[at] }
    and every to in 0..after.size {
      every from in 0..before.size {
        if after[to] == before[from] {
          (to < lead_count) == (from < is_lead.size and is_lead[from])
        }
      }
    }
}

proof fn marked_rows_are_the_leads(
  before: [Row],
  after: [Row],
  is_lead: [Bool],
  lead_count: Int,
  margins: Margins,
) {
  require are_moved(before, after, is_lead, lead_count), is_layered(before)
  require is_in_order(before[..is_lead.size]),
    are_right_marks(is_lead, before[..is_lead.size], margins)
  claim has_right_leads(after, lead_count, margins)
  claim every at in lead_count..after.size {
    after[at].layer > 0 or reason_to_keep(after[at], after) == not_kept
  }

  end = is_lead.size
  prove every row in before { reason_to_keep(row, before) == reason_to_keep(row, after) } by {
    kept_rules.same_rows_give_same_reason(row, before, after)
  }

  prove every at in end..before.size {
    reason_to_keep(before[at], before) >= kept_rules.saved_reason
  }

  prove every at in 0..end {
    reason_to_keep(before[at], before[..end]) == reason_to_keep(before[at], before)
  } by {
    kept_rules.unkept_rows_change_no_reason(before[at], before, end)
  }
}

proof fn marked_rows_keep_their_order(
  before: [Row],
  after: [Row],
  is_lead: [Bool],
  lead_count: Int,
) {
  require are_moved(before, after, is_lead, lead_count), has_each_layer_in_order(before)
  require every j in 0..is_lead.size {
    every i in 0..j {
      if j < lead_count or i >= lead_count {
        moving.is_ahead(after[i], after[j], before[..is_lead.size])
      }
    }
  }

  claim page_rules.has_each_group_in_order(after, 0, lead_count)
}
