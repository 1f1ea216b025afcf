test group_writes {
  1 => 1
  2 => 2
  3 => 3
  4 => 5
  8 => 65
}

test "two bits are written twice in three cells" {
  group = Group { start: 0, width: 2 }
  var cells = [u8(0)]
  expect group.apply(edit cells, 2) and cells == [0b010] and group.read(cells) == 2
  expect group.apply(edit cells, 2) and cells == [0b111] and group.read(cells) == 0
  expect not group.apply(edit cells, 1)
}

// The group starts at cell 1, so that a stray write on either side of it would show.
test "every change to every pattern of a small group" {
  group = Group { start: 1, width: each(1, 2, 3, 4) }
  for pattern in 0..1 << group_size(group.width) {
    before = u32(pattern << 1).le_bytes()
    value = group.read(before)
    left = group.writes_left(before)
    for change in 1..=group_size(group.width) {
      var cells = copy before
      if not group.apply(edit cells, u64(change)) {
        expect cells == before and left == 0
        continue
      }

      after = Int(cells.load_le32(0))
      expect after & (pattern << 1) == pattern << 1
      expect after % 2 == 0 and after < 1 << group.end()
      expect group.read(cells) == value ^ u64(change)
      expect group.writes_left(cells) >= left - 1
    }
  }
}
