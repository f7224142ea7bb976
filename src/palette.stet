// The game's colors. It paints its own background, so these suit light and dark terminals alike.
// Without color, `dim` and `bold` still tell the puppet from what's behind it.
import extra/tui { Color, Style }

const backdrop: Color = :numbered(233)

fn ink(color: u8) -> Style { Style { color: :numbered(color), background: backdrop } }

pub const plain = ink(252)
pub const muted = Style { ..ink(253), dim: true }
pub const heading = Style { ..ink(223), bold: true }
pub const chosen = Style { ..ink(220), bold: true }
pub const cursor = Style { ..chosen, reverse: true }

pub const furniture = Style { ..ink(173), dim: true }
pub const china = ink(153)
pub const chalk = Style { ..ink(250), dim: true }
pub const coat = ink(140)
pub const wood = ink(223)

// A later ghost is dotted. It's brighter too, since the puppet may hide all but a dot of a ghost.
pub const earlier = Style { ..ink(203), dim: true }
pub const later = ink(84)
pub const trail = Style { ..ink(51), bold: true }
pub const trail_line = Style { ..ink(38), dim: true }
pub const pinned_trail = ink(213)

pub const good = ink(120)
pub const bad = Style { ..ink(203), bold: true }
pub const alarm = Style { ..bad, reverse: true }
pub const shot = Style { color: :numbered(250), background: :numbered(238) }
