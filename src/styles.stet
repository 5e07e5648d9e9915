// The game's colors, named by what they mean.
import extra/tui { Style }

pub const plain = Style {}
pub const faint = Style { dim: true }
pub const title = Style { bold: true }
pub const cable = Style { color: :numbered(173) }
