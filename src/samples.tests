// The histories and cores that the tests of several commands share.

pub const example: [u8] = embed "../examples/quarry.history"
pub const example_cores: [u8] = embed "../examples/quarry.cores"
pub const example_pit: [u8] = embed "../examples/pit.history"
pub const example_pit_cores: [u8] = embed "../examples/pit.cores"

// Level beds, whose tops are at 36, 54 and 56.5.
pub const beds = "deposit mudstone to 36\ndeposit limestone 18 thick\ndeposit gravel 2.5 thick\n"

// These go after `beds`. They're 10 m apart.
pub const two_pits = """
  dig old to 40 wall 90 around 0 0  10 0  10 10  0 10
  dig new to 44 wall 90 around 20 0  30 0  30 10  20 10
  """

pub const small_pit = "deposit limestone to 50\ndig p to 40 wall 90 around 0 0  10 0  10 10  0 10\n"
