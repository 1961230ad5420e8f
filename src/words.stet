// Compares what people type or paste. A cell keeps its own spelling, so that a name is printed and
// saved as it's listed, and goes through one of these whenever it's compared.
import unicode

// Replaces each run of spaces, of any kind, with one ordinary space. A tab isn't a space.
pub fn single_spaced(text: Str) -> Text {
  var spaced = ""
  for letter in text.chars {
    if unicode.category(letter) != :space_separator {
      spaced.push_char(letter)
    } else if not spaced.ends_with(" ") {
      spaced.push(' ')
    }
  }

  spaced
}

// Two names are the same just when their keys are.
pub fn name_key(name: Str) -> Text { unicode.name_key(single_spaced(name)) }

test single_spaced {
  ""                            => ""
  "Red Sox"                     => "Red Sox"
  "Los \u{a0}Ángeles\u{3000}FC" => "Los Ángeles FC"
  "a\t\tb\u{200b}c\u{2028}d"    => "a\t\tb\u{200b}c\u{2028}d"
}
