// Sizes a durable layout, for a number of writes or for a size of block.

part of durable

// Sizes a durable register. Writes count as they do for `Layout.register`.
pub fn DurableLayout.register(bits: Width, writes: Writes) -> DurableLayout {
  claim result.kind() == :register and result.bits() == bits and result.writes() == writes
  claim result.block_bytes() == arrangement.durable_register_bytes(bits, writes)
  claim every first: [u8], second: [u8] {
    if result.takes(first, second) {
      result.value(first, second) == arrangement.durable_register_value(bits, writes, first, second)
    }
  }

  DurableLayout { block_layout: BlockLayout(:register, bits, writes) }
}

// Sizes a durable counter. Writes count as they do for `Layout.counter`.
pub fn DurableLayout.counter(bits: Width, writes: Writes) -> DurableLayout {
  claim result.kind() == :counter and result.bits() == bits and result.writes() == writes
  claim result.block_bytes() == arrangement.durable_counter_bytes(bits, writes)
  claim every first: [u8], second: [u8] {
    if result.takes(first, second) {
      result.value(first, second) == arrangement.durable_counter_value(bits, writes, first, second)
    }
  }

  DurableLayout { block_layout: BlockLayout(:counter, bits, writes) }
}

// Sizes a durable set of flags. Writes count as they do for `Layout.flag_set`.
pub fn DurableLayout.flag_set(flags: Width, writes: Writes) -> DurableLayout {
  claim result.kind() == :flag_set and result.bits() == flags and result.writes() == writes
  claim result.block_bytes() == arrangement.durable_flag_set_bytes(flags, writes)
  claim every first: [u8], second: [u8] {
    if result.takes(first, second) {
      result.value(first, second)
        == arrangement.durable_flag_set_value(flags, writes, first, second)
    }
  }

  DurableLayout { block_layout: BlockLayout(:flag_set, flags, writes) }
}

// Sizes a layout for the largest number of writes that fits in blocks of some size. The layout may
// take fewer bytes than that, and its calls need exactly `block_bytes()`.
pub fn DurableLayout.fitting(kind: Kind, bits: Width, block_bytes: Size) -> DurableLayout
    fails TooSmall {
  spec least = bytes_for(kind, bits, 1)
  claim if least > block_bytes {
    fails TooSmall(small) and small.needed == least and small.given == block_bytes
  } else {
    succeeds and result.block_bytes() <= block_bytes
  }

  // It's the layout for its own number of writes, and no larger number fits.
  claim if succeeds { result == layout_for(kind, bits, result.writes()) }
  claim if succeeds {
    every more in result.writes() + 1..=max_writes { bytes_for(kind, bits, more) > block_bytes }
  }

  needed = BlockLayout(kind, bits, 1).bytes()
  if needed > block_bytes { fail TooSmall { needed, given: block_bytes } }

  // More writes never take fewer bytes, so a binary search finds the most that fit. Each one takes
  // at least a cell.
  var fits: Writes = 1, too_many = min(block_bytes * 8, max_writes) + 1
  proof if too_many <= max_writes { each_write_takes_a_cell(kind, bits, too_many) }
  while too_many - fits > 1 {
    invariant fits < too_many <= max_writes + 1 and bytes_for(kind, bits, fits) <= block_bytes
    invariant too_many > max_writes or bytes_for(kind, bits, too_many) > block_bytes

    writes = (fits + too_many) / 2
    if BlockLayout(kind, bits, writes).bytes() <= block_bytes {
      fits = writes
    } else {
      too_many = writes
    }
  }

  prove every more in too_many..=max_writes { bytes_for(kind, bits, more) > block_bytes } by {
    more_writes_take_more_bytes(kind, bits, too_many, more)
  }

  DurableLayout { block_layout: BlockLayout(kind, bits, fits) }
}

// The claims above are written in terms of these definitions, which are never compiled.

pub spec fn layout_for(kind: Kind, bits: Width, writes: Writes) -> DurableLayout {
  claim result.block_bytes() == bytes_for(kind, bits, writes)

  match kind {
    :register => DurableLayout.register(bits, writes)
    :counter => DurableLayout.counter(bits, writes)
    :flag_set => DurableLayout.flag_set(bits, writes)
  }
}

pub spec fn bytes_for(kind: Kind, bits: Int, writes: Int) -> Int {
  match kind {
    :register => arrangement.durable_register_bytes(bits, writes)
    :counter => arrangement.durable_counter_bytes(bits, writes)
    :flag_set => arrangement.durable_flag_set_bytes(bits, writes)
  }
}
