// What a terminal sends for each key that isn't a character. The tests in src/ use these too.
pub const up = "\x1b[A"
pub const down = "\x1b[B"
pub const right = "\x1b[C"
pub const left = "\x1b[D"
pub const home = "\x1b[H"
pub const tab = "\t"
pub const enter = "\r"
pub const escape = "\x1b"
pub const ctrl_c = "\x03"
pub const ctrl_z = "\x1a"
