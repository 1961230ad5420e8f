// Compares the words that people type or paste. A cell keeps its own spelling, so that a name is
// printed and saved as it's listed. Names are compared by their keys, and the file's own words,
// such as "bye", "[rounds]" and "best of", as keywords.
import unicode

// Replaces each run of spaces, of any kind, with one ordinary space. A tab isn't a space.
pub fn single_spaced(text: Str) -> Text {
  // It never makes a single word, such as "bye", out of other text, and never changes one.
  claim result == text or result.bytes.has(' ')
  claim if text.bytes.all(byte => byte.is_letter()) { result == text }

  var spaced = ""
  for letter in text.chars {
    invariant spaced.bytes + _rest.bytes == text.bytes
      or (spaced.bytes.has(' ') and not text.bytes.all(byte => byte.is_letter()))

    if unicode.category(letter) != :space_separator {
      spaced.push_char(letter)
    } else if not spaced.ends_with(" ") {
      spaced.push(' ')
    }
  }

  spaced
}

// Two names are the same just when their keys are.
pub fn name_key(name: Str) -> Text { unicode.name_key(single_spaced(name)) }

// A keyword may be in any case. But unlike in a name, no letter outside ASCII matches one of its.
pub fn is_keyword(cell: Str, keyword: Str) -> Bool {
  single_spaced(cell).equals_no_case_ascii(keyword)
}

// If the cell starts with this keyword and then a space, returns the rest.
pub fn after_keyword(cell: Str, keyword: Str) -> Text? {
  plain = single_spaced(cell)
  start = "{keyword} "
  if not plain.lower_ascii().starts_with(start.lower_ascii()) { return none }
  copy plain[start.size..].trim()
}

test single_spaced {
  ""                            => ""
  "Red Sox"                     => "Red Sox"
  "Los \u{a0}Ángeles\u{3000}FC" => "Los Ángeles FC"
  "a\t\tb\u{200b}c\u{2028}d"    => "a\t\tb\u{200b}c\u{2028}d"
}

test is_keyword {
  "Knocked \u{a0}OUT", "knocked out" => true
  "knockedout", "knocked out"        => false
  "\u{fb01}nal", "Final"             => false
}

test after_keyword {
  "Best  OF\u{a0}Five", "best of" => "Five"
  "best of", "best of"            => none
  "pointsé 2", "points"           => none
}
