part of register

// The digit has taken its part of a change, and that cost it at most one write.
spec fn Digit.has_taken(self, before: [u8], after: [u8], change: u64) -> Bool {
  @value(after, @groups) == @value(before, @groups) ^ @part_of(change)
    and @reserve(after, @groups) >= @reserve(before, @groups) - 1
}

proof fn same_groups(digit: Digit, a: [u8], b: [u8], count: Int) {
  require 0 <= count <= digit.groups
  require same_cells(a, b, digit.start, digit.start + count * group_size(digit.width))
  claim digit.value(a, count) == digit.value(b, count)
  claim digit.reserve(a, count) == digit.reserve(b, count)

  if count > 0 {
    same_groups(digit, a, b, count - 1)
    group.same_group(digit.group(count - 1), a, b)
  }
}

proof fn same_digit(digit: Digit, a: [u8], b: [u8]) {
  require same_cells(a, b, digit.start, digit.end())
  claim digit.value(a, digit.groups) == digit.value(b, digit.groups)
  claim digit.reserve(a, digit.groups) == digit.reserve(b, digit.groups)

  same_groups(digit, a, b, digit.groups)
}

proof fn same_room(digit: Digit, a: [u8], b: [u8], part: u64) {
  require same_cells(a, b, digit.start, digit.end()), part <= group_size(digit.width)
  claim if part != 0 { digit.has_room(a, part) == digit.has_room(b, part) }

  prove every index in 0..digit.groups {
    if part != 0 {
      digit.group(index).has_room(a, part) == digit.group(index).has_room(b, part)
    }
  } by {
    group.same_room(digit.group(index), a, b, part)
  }
}

proof fn same_digits(digits: [Digit], a: [u8], b: [u8], limit: Int) {
  require every digit in digits { same_cells(a, b, digit.start, digit.end()) }
  claim joined(digits, a) == joined(digits, b)
  claim least_reserve(digits, a, limit) == least_reserve(digits, b, limit)

  if digits.last() is some(last) {
    same_digits(digits[..digits.size - 1], a, b, limit)
    same_digit(last, a, b)
  }
}

pub proof fn same_register(register: Register, a: [u8], b: [u8], change: u64) {
  require same_cells(a, b, 0, register.size)
  claim register.value(a) == register.value(b) and register.reserve(a) == register.reserve(b)
  claim register.has_room(a, change) == register.has_room(b, change)

  same_digits(register.digits, a, b, register.writes)
  prove every digit in register.digits {
    digit.has_room_for(a, change) == digit.has_room_for(b, change)
  } by {
    same_room(digit, a, b, digit.part_of(change))
  }
}

proof fn one_group_changed(
  digit: Digit,
  before: [u8],
  after: [u8],
  count: Int,
  index: Int,
  change: u64,
) {
  require 0 <= index < count <= digit.groups
  require only_sets(before, after, digit.group(index).start, digit.group(index).end())
  require digit.group(index).value(after) == digit.group(index).value(before) ^ change
  require digit.group(index).reserve(after) >= digit.group(index).reserve(before) - 1
  claim digit.value(after, count) == digit.value(before, count) ^ change
  claim digit.reserve(after, count) >= digit.reserve(before, count) - 1

  last = digit.group(count - 1)
  if index == count - 1 {
    same_groups(digit, before, after, index)
  } else {
    one_group_changed(digit, before, after, count - 1, index, change)
    group.same_group(last, before, after)
  }
}

// If each digit takes its part of a change, the value takes the whole of it.
proof fn parts_add_up(digits: [Digit], bits: Int, before: [u8], after: [u8], change: u64) {
  require bits == bits_in(digits),
    every at, digit in digits { digit.shift == bits_in(digits[..at]) }
  require every digit in digits { digit.has_taken(before, after, change) }
  claim joined(digits, after) == joined(digits, before) ^ low_bits(change, bits)

  if digits.last() is some(last) {
    rest = digits[..digits.size - 1]
    parts_add_up(rest, last.shift, before, after, change)
    one_more_part(
      joined(rest, before),
      last.value(before, last.groups),
      change,
      last.shift,
      last.width,
    )
  }
}

spec fn low_bits(value: u64, count: Int) -> u64 {
  if 1 <= count <= 64 { value & largest(count) } else { 0 }
}

proof fn one_more_part(low: u64, digit: u64, change: u64, shift: Int, width: GroupWidth) {
  require 0 <= shift, shift + width <= 64
  claim (low ^ low_bits(change, shift)) ^ ((digit ^ ((change >> shift) & largest(width))) <<% shift)
    == (low ^ (digit <<% shift)) ^ low_bits(change, shift + width)
}

proof fn digit_fits(digit: Digit, cells: [u8], count: Int) {
  claim digit.value(cells, count) <= largest(digit.width)

  if 0 < count <= digit.groups {
    digit_fits(digit, cells, count - 1)
    group.value_fits(digit.group(count - 1), cells)
  }
}

proof fn digits_fit(digits: [Digit], cells: [u8]) {
  require every at, digit in digits { digit.shift == bits_in(digits[..at]) }
  claim joined(digits, cells) <= low_bits(u64.max_value(), bits_in(digits))

  if digits.last() is some(last) {
    digits_fit(digits[..digits.size - 1], cells)
    digit_fits(last, cells, last.groups)
    part_fits(
      joined(digits[..digits.size - 1], cells),
      last.value(cells, last.groups),
      last.shift,
      last.width,
    )
  }
}

proof fn part_fits(low: u64, digit: u64, shift: Int, width: GroupWidth) {
  require 0 <= shift, shift + width <= 64
  claim if low <= low_bits(u64.max_value(), shift) and digit <= largest(width) {
    low ^ (digit <<% shift) <= low_bits(u64.max_value(), shift + width)
  }
}

pub proof fn value_fits(register: Register, cells: [u8]) {
  claim register.value(cells) <= largest(register.bits)

  digits_fit(register.digits, cells)
}

proof fn erased_digit(digit: Digit, cells: [u8], count: Int) {
  require is_erased(cells, digit.end()), 0 <= count <= digit.groups
  claim digit.value(cells, count) == 0
  claim digit.reserve(cells, count) == count * group_writes(digit.width)

  if count > 0 {
    erased_digit(digit, cells, count - 1)
    group.erased_group(digit.group(count - 1), cells)
  }
}

proof fn erased_digits(digits: [Digit], cells: [u8]) {
  require every digit in digits { is_erased(cells, digit.end()) }
  claim joined(digits, cells) == 0
  claim every digit in digits { digit.reserve(cells, digit.groups) == digit.writes() }

  if digits.last() is some(last) {
    erased_digits(digits[..digits.size - 1], cells)
    erased_digit(last, cells, last.groups)
  }
}

pub proof fn erased_register(register: Register, cells: [u8]) {
  require is_erased(cells, register.size)
  claim register.value(cells) == 0 and register.reserve(cells) == register.writes

  erased_digits(register.digits, cells)
}

// The digit is the one that arrangement.stet puts at its shift.
spec fn Digit.is_arranged(self, bits: Int, writes: Int) -> Bool {
  @shift < bits
    and @width == first_width(bits - @shift, writes)
    and @groups == arrangement.group_count(@width, writes)
    and @start == register_cells(bits, writes) - register_cells(bits - @shift, writes)
}

proof fn first_digit_is_best(bits: Int, writes: Int, limit: Int) {
  require 1 <= limit <= bits

  spec width = arrangement.narrowest(bits, writes, limit)
  claim arrangement.fewest_cells(bits, writes, limit)
    == arrangement.digit_cells(width, writes) + register_cells(bits - width, writes)

  if limit > 1 { first_digit_is_best(bits, writes, limit - 1) }
}

proof fn groups_are_arranged(digit: Digit, cells: [u8], count: Int) {
  require 0 <= count <= digit.groups
  claim digit.value(cells, count)
    == arrangement.xor_of_groups(cells, digit.start, digit.width, count)

  if count > 0 { groups_are_arranged(digit, cells, count - 1) }
}

// The first few digits and the rest of the arrangement make up the whole value.
proof fn digits_are_arranged(digits: [Digit], bits: Width, writes: Int, cells: [u8]) {
  require every at, digit in digits { digit.shift == bits_in(digits[..at]) }
  require every digit in digits { digit.is_arranged(bits, writes) }

  spec shift = bits_in(digits)
  spec start = register_cells(bits, writes) - register_cells(bits - shift, writes)
  claim joined(digits, cells) ^ arrangement.digits_from(bits, writes, cells, shift, start)
    == register_value(bits, writes, cells)

  if digits.last() is some(last) {
    earlier = digits[..digits.size - 1]
    digits_are_arranged(earlier, bits, writes, cells)
    groups_are_arranged(last, cells, last.groups)
    first_digit_is_best(bits - last.shift, writes, min(bits - last.shift, max_width))
    bitmap.xor_regroups(
      joined(earlier, cells),
      last.value(cells, last.groups) <<% last.shift,
      arrangement.digits_from(bits, writes, cells, shift, start),
    )
  }
}

proof fn no_first_digit_is_better(bits: Int, writes: Int, limit: Int, width: Int) {
  require 1 <= width <= limit <= bits
  claim arrangement.fewest_cells(bits, writes, limit)
    <= arrangement.digit_cells(width, writes) + register_cells(bits - width, writes)

  if width < limit { no_first_digit_is_better(bits, writes, limit - 1, width) }
}

pub proof fn best_split(writes: Int, widths: [Int]) {
  require every width in widths { 1 <= width <= max_width }
  claim widths.sum() >= 0
  claim register_cells(widths.sum(), writes)
    <= widths.sum(width => arrangement.digit_cells(width, writes))

  if widths.last() is some(last) {
    best_split(writes, widths[..widths.size - 1])
    no_first_digit_is_better(widths.sum(), writes, min(widths.sum(), max_width), last)
  }
}

pub proof fn narrow_digits_are_copies(bits: Int, writes: Writes) {
  require bits >= 0
  claim register_cells(bits, writes) <= bits * writes

  if bits > 0 {
    narrow_digits_are_copies(bits - 1, writes)
    no_first_digit_is_better(bits, writes, min(bits, max_width), 1)
  }
}

pub proof fn each_write_takes_a_cell(bits: Int, writes: Writes) {
  require bits >= 1
  claim register_cells(bits, writes) >= writes

  width = first_width(bits, writes)
  first_digit_is_best(bits, writes, min(bits, max_width))
  if width < bits { each_write_takes_a_cell(bits - width, writes) }
}

pub proof fn more_writes_take_more_cells(bits: Int, fewer: Writes, more: Writes) {
  require bits >= 0, fewer <= more
  claim register_cells(bits, fewer) <= register_cells(bits, more)

  if bits > 0 {
    width = first_width(bits, more)
    first_digit_is_best(bits, more, min(bits, max_width))
    no_first_digit_is_better(bits, fewer, min(bits, max_width), width)

    more_writes_take_more_cells(bits - width, fewer, more)
  }
}
