// The game's colors, named by what they mean.
import extra/tui { Style }

pub const plain = Style {}
pub const faint = Style { dim: true }
pub const title = Style { bold: true }
pub const cable = Style { color: :numbered(173) }
pub const route = Style { color: :green, bold: true }
pub const cursor = Style { color: :cyan, bold: true }
pub const signal = Style { color: :green }
pub const today_only = Style { color: :yellow, bold: true }
pub const installed_only = Style { color: :numbered(213), dim: true }
pub const mixed = Style { color: :numbered(33), italic: true }
pub const lit = Style { color: :cyan, reverse: true }
pub const suspect = Style { color: :yellow, bold: true }
pub const selected = Style { reverse: true }
pub const question = Style { color: :yellow, bold: true, reverse: true }
pub const mistake = Style { color: :red, bold: true }
pub const fault = Style { color: :red, bold: true, reverse: true }
