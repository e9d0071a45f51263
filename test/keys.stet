// How every test spells keys, and the runs of them that several tests use.

// Returns what a terminal sends for these keys. They're spelled as in a ticket: U, D, L and R are
// the arrows, _ is space, and any other character is itself.
pub fn typed(keys: Str) -> Text { keys.char_list().map(sent_for).join("") }

table sent_for(key: Char) -> Text {
  'U'  => "\x1b[A"
  'D'  => "\x1b[B"
  'R'  => "\x1b[C"
  'L'  => "\x1b[D"
  '_'  => " "
  else => "{key}"
}

pub const play_keys: List<Text> = ["U", "D", "L", "R", "_", "x", "z", "k", "w", "b"]

// These two start and end on the floor, beside the wheel.
pub const fetch_water = "LLLLRRRR"
pub const use_a_thimble: Text = "{fetch_water}UwD"

// Narrows the third ring, until one more step would put the ring above it over the limit.
pub const waist = "kkUUULLLLLLL"
pub const too_narrow_waist: Text = "{waist}L"

// Makes a perfect cup.
pub const cup = "ULLLLULLLULLULLULLULLU"

// Each of these makes a round pot of just the right shape, or goes on from there to its marks.
pub const mug_shape = "kULLULULUUULDDD"
pub const thumb_rest = "bbbRULDRULD"
pub const jug_shape = "kkU_U_U_U_U_U_U_UUDDDDDDDLULLULLLULLLULLUUULUDDDDDDDDkkUUUUUUUUU"
pub const spout = "bbbRDURL"
pub const planter_shape = "kkUUUUUUUDDDDDLULLULLLULLLLULLLLULLLLLUDDDDDD"
