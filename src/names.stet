// Telling whether a name is already listed. Someone who was on the roster twice could be seated
// twice, and two entries for one party would let its members share a table.
import unicode

// Two names have the same key if they read alike: they differ only in case, in spacing, in
// characters that don't show, or in the style of a letter, an apostrophe or a dash.
pub fn key_of(name: Str) -> Text {
  var plain = ""
  for character in unicode.nfkd(name).chars {
    if not unicode.is_default_ignorable(character) { plain.push_char(plain_form(character)) }
  }

  unicode.name_key(unicode.words(plain).join(" "))
}

fn plain_form(character: Char) -> Char {
  match character {
    '‘' | '’' | '\u{2bc}' => '\''
    _ if unicode.category(character) is :dash_punctuation => '-'
    else => character
  }
}
