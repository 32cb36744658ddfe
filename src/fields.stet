// The kinds of value that several routes read.
import unicode

pub type Name = Text where is_name(it), "must be 1 to 100 characters on one line, and not blank"

fn is_name(text: Str) -> Bool {
  text.char_count() <= 100
    and not unicode.trim(text).is_empty()
    and not text.chars.any(char => char.is_unsafe_to_print())
}

pub type Year = Int where 1 <= it <= 9999

expect is_name("Zoë O'Neill") and is_name("é".repeat(100))
expect not is_name(each("", " ", "two\nlines", "nul\0", "a".repeat(101)))
