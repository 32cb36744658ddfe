// When two names, or two sections, are the same. Each is stored as it was typed, and beside its key
// if a statement has to compare it.
import error
import sql { Row, Rows }
import unicode
import server/db { Tx }
import ./access

fn is_invisible(char: Char) -> Bool {
  char is '\u{ad}' | '\u{200b}'..='\u{200d}' | '\u{2060}' | '\u{feff}'
}

fn in_plain_style(char: Char) -> Char {
  match char {
    '\u{2018}' | '\u{2019}' | '\u{2bc}' => '\''
    '\u{201c}' | '\u{201d}' => '"'
    '\u{2010}'..='\u{2014}' => '-'
    else => char
  }
}

// Invisible characters go first, since one can split a run of spaces, or an accent from its letter.
// Styles go last, since folding the case of U+0149 makes a U+02BC.
pub fn key(name: Str) -> Text {
  visible = unicode.split_where(name, is_invisible).join("")
  folded = unicode.name_key(unicode.words(visible).join(" "))
  var plain = ""
  for char in folded.chars { plain.push_char(in_plain_style(char)) }
  plain
}

pub fn are_same(a: Str, b: Str) -> Bool { key(a) == key(b) }

// This isn't a rule of the type Name, since one that's already stored has to be read and kept.
pub fn require_not_blank(field: Str, name: Str) {
  if key(name).is_empty() {
    fail error.with_field(error.bad_request("must not be blank"), field)
  }
}

// One of a group of records whose names have to differ.
pub data Named is Row { id: Int, name: Text, name_key: Text }

pub fn check_new(edit tx: Tx, group: Rows<Named>, name: Str) {
  require_not_blank("name", name)
  if tx.one<Int>("select id from {group} where name_key = {key(name)} limit 1") is not none {
    fail error.conflict("That name is taken.", code: "name_taken")
  }
}

// A record can always keep its name, even if that's blank or matches another's.
pub fn check_correction(edit tx: Tx, group: Rows<Named>, id: Int, current: Str, name: Str) {
  if name != current { check_new(edit tx, group.where("id <> {id}"), name) }
}

// Replaces the keys that an earlier build worked out differently. A migration can't call `key`.
pub fn refresh_keys() {
  db.transaction(tx => {
    for stored in tx.all<access.Keyed>("select * from {access.keyed_names()}") {
      fresh = key(stored.name)
      if fresh != stored.key { access.replace_key(edit tx, stored.name, fresh) }
    }
  })
}
