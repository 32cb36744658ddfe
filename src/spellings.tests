// The many ways to type one name. This is written from NOTES.md, and calls none of the server's
// code.
import random { Rng }
import unicode

const invisible: List<Text> = ["\u{ad}", "\u{200b}", "\u{200c}", "\u{200d}", "\u{2060}", "\u{feff}"]
const spaces: List<Text> = [" ", "\u{a0}", "\u{1680}", "\u{2003}", "\u{202f}", "\u{3000}"]

// Each mark's styles, with the plain one first.
pub const marks: List<List<Text>> = [
  ["'", "\u{2018}", "\u{2019}", "\u{2bc}"],
  ["\"", "\u{201c}", "\u{201d}"],
  ["-", "\u{2010}", "\u{2011}", "\u{2012}", "\u{2013}", "\u{2014}"],
]

fn one_of(edit rng: Rng, choices: [Text]) -> Text { choices[rng.below(choices.size)] }

// Up to three characters that show nothing.
pub fn padding(edit rng: Rng) -> Text {
  List.filled_by(rng.below(4), _ => one_of(edit rng, spaces + invisible)).join("")
}

// An accent may be typed apart from its letter, even with an invisible character between them.
pub fn respell(edit rng: Rng, name: Str) -> Text {
  var typed = padding(edit rng)
  letters = if rng.below(2) == 0 { unicode.nfd(name) } else { unicode.nfc(name) }
  for char in letters.chars {
    if char == ' ' {
      typed.add(one_of(edit rng, spaces) + padding(edit rng))
    } else if marks.first_where(each => each.has("{char}")) is some(styles) {
      typed.add(one_of(edit rng, styles))
    } else {
      typed.push_char(if rng.below(2) == 0 { unicode.upper_char(char) } else { char })
    }

    if rng.below(3) == 0 { typed.add(one_of(edit rng, invisible)) }
  }

  typed + padding(edit rng)
}

// For names whose letters are ASCII.
pub fn are_alike(a: Str, b: Str) -> Bool { plain(a) == plain(b) }

fn plain(name: Str) -> Text {
  var text = name.lower_ascii()
  for char in invisible { text = text.replace(char, "") }
  for char in spaces { text = text.replace(char, " ") }
  for styles in marks {
    for style in styles { text = text.replace(style, styles[0]) }
  }

  text.words().list().join(" ")
}
