part of writeonce

internal proof fn erased_layout(layout: Layout, cells: [u8]) {
  require is_erased(cells, layout.cells())
  claim layout.value(cells) == 0 and layout.reserve(cells) == layout.writes()

  match layout.code {
    :register(code) => register.erased_register(code, cells)
    :counter(code) => counter.erased_counter(code, cells)
    :flag_set(code) => flag_set.erased_flag_set(code, cells)
  }
}

internal proof fn value_fits(layout: Layout, cells: [u8]) {
  claim layout.value(cells) <= largest(layout.bits())

  match layout.code {
    :register(code) => register.value_fits(code, cells)
    :counter(_) => {}
    :flag_set(code) => flag_set.value_fits(code, cells)
  }
}

internal proof fn same_layout(layout: Layout, a: [u8], b: [u8], value: u64) {
  require same_cells(a, b, 0, layout.cells())
  claim layout.value(a) == layout.value(b) and layout.reserve(a) == layout.reserve(b)
  claim layout.has_room(a, value) == layout.has_room(b, value)

  change = layout.value(a) ^ value
  match layout.code {
    :register(code) => register.same_register(code, a, b, change)
    :counter(_) => {}
    :flag_set(code) => flag_set.same_flag_set(code, a, b, change)
  }
}
