// An offer is saved under the ids of its count, of the counter whose place it's for, and of its
// reserve. That's a tuple, since the store can't look up a record by its first fields.
pub type OfferKey = (Text, Text, Text)

pub fn count_of(key: OfferKey) -> read Text { key.0 }

// This is `any_place` if the offer isn't by name.
pub fn counter_of(key: OfferKey) -> read Text { key.1 }

pub fn reserve_of(key: OfferKey) -> read Text { key.2 }

pub fn reserves_of(keys: [OfferKey]) -> List<Text> { keys.map(key => reserve_of(key)) }
