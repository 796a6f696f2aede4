// Seating plans for tests that have no server. The first letter of an id is that person's
// affiliation, and "-" is an empty seat.
import ../seating { Affiliations }

pub fn plan(text: Str) -> List<Text?> {
  text.words().list().map(word => if word == "-" { none } else { some(Text(word)) })
}

pub fn by_first_letter(ids: Str) -> Affiliations {
  Map.of(ids.words().list(), id => (Text(id), Text(id.first_bytes(1))))
}
