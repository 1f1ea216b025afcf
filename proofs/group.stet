part of group

// Whether a label's pair is unusable for a change, because one of its two cells is set. Label 0 has
// no cell, so it pairs with the change's own label.
spec fn is_spoiled(cells: [u8], start: Int, change: u64, label: Int) -> Bool {
  is_used(cells, start, label) or is_used(cells, start, partner_of(change, label))
}

spec fn is_used(cells: [u8], start: Int, label: Int) -> Bool {
  label > 0 and cell(cells, start + label - 1)
}

spec fn partner_of(change: u64, label: Int) -> Int {
  if 0 <= label < 1 << max_width { Int(u64(label) ^ change) } else { 0 }
}

proof fn partner_is_a_label(width: GroupWidth, change: u64, label: Int) {
  require 1 <= change <= group_size(width), 0 <= label <= group_size(width)
  claim 0 <= partner_of(change, label) <= group_size(width)
  claim partner_of(change, label) != label
  claim (partner_of(change, label) == 0) == (label == change)
  claim partner_of(change, partner_of(change, label)) == label
}

// The pigeonhole argument. If no pair can take a change, then the unused labels and their partners
// are all different, so at most half of the labels are unused.
proof fn half_is_used(group: Group, cells: [u8], change: u64) {
  require 1 <= change <= group_size(group.width)
  require every label in 0..=group_size(group.width) {
    is_spoiled(cells, group.start, change, label)
  }

  claim group.used(cells) >= pair_count(group.width)

  last = group_size(group.width)
  prove every label in 0..=last {
    0 <= partner_of(change, label) <= last
      and partner_of(change, partner_of(change, label)) == label
  } by {
    partner_is_a_label(group.width, change, label)
  }

  unused = unused_labels(cells, group.start, last)
  partners = unused.map(label => partner_of(change, label))

  // The partners are used, so none of them is in the first list.
  prove every label in partners { 0 <= label <= last and is_used(cells, group.start, label) }
  pigeonhole_in_range(unused + partners, label => label, 0, last + 1)
}

// Lists the unused labels from 0 to `last`.
spec fn unused_labels(cells: [u8], start: Int, last: Int) -> [Int] {
  claim result.size == 1 + clear_cells(cells, start, start + last)
  claim every label in result {
    0 <= label <= max(last, 0) and not is_used(cells, start, label)
  }

  claim result.all_distinct(label => label)

  if last <= 0 { return [0] }
  lower = unused_labels(cells, start, last - 1)
  if is_used(cells, start, last) { lower } else { lower + [last] }
}

proof fn some_cell_is_used(cells: [u8], from: Int, to: Int, at: Int) {
  require from <= at < to, cell(cells, at)
  claim clear_cells(cells, from, to) < to - from
}

proof fn same_labels(a: [u8], b: [u8], start: Int, count: Int) {
  require same_cells(a, b, start, start + count)
  claim xor_of_labels(a, start, count) == xor_of_labels(b, start, count)
}

proof fn one_more_label(before: [u8], after: [u8], start: Int, count: Int, label: Int) {
  require 1 <= label <= count < 1 << max_width
  require only_sets(before, after, start + label - 1, start + label)
  require cell(after, start + label - 1) and not cell(before, start + label - 1)
  claim xor_of_labels(after, start, count) == xor_of_labels(before, start, count) ^ u64(label)

  if label == count {
    same_labels(before, after, start, count - 1)
  } else {
    one_more_label(before, after, start, count - 1, label)
    bitmap.xor_in_any_order(xor_of_labels(before, start, count - 1), u64(label), u64(count))
  }
}

proof fn labels_fit(cells: [u8], start: Int, count: Int, width: GroupWidth) {
  require count <= group_size(width)
  claim xor_of_labels(cells, start, count) <= group_size(width)

  if count > 0 { labels_fit(cells, start, count - 1, width) }
}

pub proof fn value_fits(group: Group, cells: [u8]) {
  claim group.value(cells) <= group_size(group.width)

  labels_fit(cells, group.start, group_size(group.width), group.width)
}

pub proof fn same_group(group: Group, a: [u8], b: [u8]) {
  require same_cells(a, b, group.start, group.end())
  claim group.value(a) == group.value(b) and group.reserve(a) == group.reserve(b)
}

pub proof fn same_room(group: Group, a: [u8], b: [u8], change: u64) {
  require same_cells(a, b, group.start, group.end()), 1 <= change <= group_size(group.width)
  claim group.has_room(a, change) == group.has_room(b, change)

  prove every label in 1..1 << group.width {
    label == change or 1 <= u64(label) ^ change <= group_size(group.width)
  }
}

proof fn no_labels(cells: [u8], start: Int, count: Int) {
  require is_erased(cells, start + count)
  claim xor_of_labels(cells, start, count) == 0
}

pub proof fn erased_group(group: Group, cells: [u8]) {
  require is_erased(cells, group.end())
  claim group.value(cells) == 0 and group.reserve(cells) == group_writes(group.width)

  no_labels(cells, group.start, group_size(group.width))
}
