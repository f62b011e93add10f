// The totals that grow with the map, which are the only numbers that could overflow.

// The library's only panic. It takes a park of 17 trillion cells, or a map of 2^56 rows.
pub fn count_is_full() -> never { panic("a count is too large for 64 bits") }

pub inline fn add_to(edit total: Int, amount: Int) {
  total = total.checked_add(amount) else count_is_full()
}
