// The names by which the station knows its songs and categories.
pub module

import unicode

pub type Song = Text where is_name(it), "must be printable text, with no space at either end"
pub type Category = Text where is_name(it), "must be printable text, with no space at either end"

// A name has to come back unchanged from a line of the deck's file.
fn is_name(text: Str) -> Bool {
  not text.is_empty()
    and unicode.trim(text) == text
    and not text.chars.any(char => char.is_unsafe_to_print())
}

expect is_name("Björk - Jóga") and is_name("7")
expect not is_name(each("", " ", " a", "a ", "a\u{a0}", "a\tb", "a\nb", "a\u{0}"))
