// An offer names a place by its counter's id. One for any place has this instead, which is no
// volunteer's id. So it's saved, limited, ended and kept private by the same code as the others.
pub const any_place = "any"

// With up to this many posted places, the lineups are exactly the best.
pub const exact_up_to = 6
