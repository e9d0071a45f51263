// Where the tests look for things on the screen. These numbers repeat those in the code that draws,
// on purpose, so that a slip there fails a test.

pub const order_row = 0
pub const meters_row = 1
pub const scores_row = 2
pub const headings_row = 3
pub const pointer_row = 16
pub const limit_row = 17
pub const next_step_row = 20
pub const hint_row = 21
pub const keys_row = 23

// In play, the surface, the profile and the gauges share each ring's row.
pub fn ring_row(ring: Int) -> Int { 15 - ring }

pub fn ring_row_on_shelf(ring: Int) -> Int { 16 - ring }
