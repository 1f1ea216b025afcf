part of writeonce

proof fn erased_layout(layout: Layout, cells: [u8]) {
  require is_erased(cells)
  claim layout.value(cells) == 0 and layout.reserve(cells) == layout.writes()

  match layout.code {
    :register(code) => register.erased_register(code, cells)
    :counter(code) => counter.erased_counter(code, cells)
    :flag_set(code) => flag_set.erased_flag_set(code, cells)
  }
}

proof fn value_fits(layout: Layout, cells: [u8]) {
  claim layout.value(cells) <= largest(layout.bits())

  match layout.code {
    :register(code) => register.value_fits(code, cells)
    :counter(_) => {}
    :flag_set(code) => flag_set.value_fits(code, cells)
  }
}
