// The card's size and its main divisions, in the units that everything is drawn in.
import ./geometry { Plate, plate }

pub const card_width = 1200.0
pub const card_height = 900.0

// The heading is above the panels, and the key is below them.
pub const heading_bottom = 78.0
pub const key_top = 860.0

// Backgrounds run this far past the card's edges, so that no rounding can leave a gap there.
const bleed = 200.0
pub const above_card = -bleed
pub const below_card = card_height + bleed

// A background that goes right across the card.
pub fn band(top: F64, bottom: F64) -> Plate { plate(-bleed, top, card_width + bleed, bottom) }
