// Matches places with reserves who have offered for them, one each. Both go by numbers here.

// Returns the reserve for each place in `wanted`, or none where nobody is left for it.
// `offered_for` has each reserve's places. The reserves are taken in `order`, and one is only
// passed over if they can't be used as well as those who have been already.
pub fn matched(
  wanted: [Size],
  order: [Size],
  offered_for: [List<Size>],
  place_count: Size,
) -> List<Size?> {
  var search = Search {
    places: List.filled(place_count, :unwanted),
    is_tried: List.filled(place_count, false),
  }

  for place in wanted { search.places[place] = :open }
  var still_open = wanted.size
  for reserve in order {
    if still_open == 0 { break }

    // A place that led nowhere still does, until someone has been placed.
    if search.finds_place(reserve, offered_for) {
      search.is_tried.fill(false)
      still_open -= 1
    }
  }

  wanted.map(place => if search.places[place] is :taken(reserve) { some(reserve) } else { none })
}

pub fn numbers(count: Size) -> List<Size> { List.filled_by(count, i => i) }

type Place = unwanted | open | taken(reserve: Size)
type Search { places: List<Place>, is_tried: List<Bool> }

// Gives the reserve an open place, or else one whose holder can be found another.
fn Search.finds_place(edit self, reserve: Size, offered_for: [List<Size>]) -> Bool {
  if offered_for[reserve].first_where(place => @places[place] is :open) is some(place) {
    @places[place] = :taken(reserve)
    return true
  }

  for place in offered_for[reserve] {
    if @is_tried[place] { continue }
    @is_tried[place] = true

    // allow(may-not-terminate): each call marks another place as tried, and there are at most 200.
    if @places[place] is :taken(holder) and @finds_place(holder, offered_for) {
      @places[place] = :taken(reserve)
      return true
    }
  }

  false
}
