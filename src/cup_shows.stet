// Which shows a cup is for. It finds them by the name in its `show` term, and is for every show if
// it has none.
import ./names

// A show, with the key of its name.
pub data KeyedShow { id: Int, key: Text }

pub fn keyed(id: Int, name: Str) -> KeyedShow { KeyedShow { id, key: names.key(name) } }

pub fn matching_ids(term: Str?, shows: [KeyedShow]) -> Set<Int> {
  wanted = term.map(name => names.key(name))
  Set.of(shows.filter(show => wanted is none or show.key == wanted).map(show => show.id))
}

pub fn KeyedShow.matches(self, term: Str) -> Bool { matching_ids(term, [self]).has(@id) }
