// When two names count as one, and how they're told apart.
import unicode
import ./van { Name }

// A browser draws a run of white space as one space, so names are compared that way.
fn key(name: Str) -> Text { unicode.name_key(unicode.words(name).join(" ")) }

pub fn are_same(a: Str, b: Str) -> Bool { key(a) == key(b) }

pub fn are_distinct(names: [Name]) -> Bool { keys(names).size == names.size }

// This is all that a saved fleet can be held to, since earlier versions let the gaps tell two names
// apart.
pub fn are_spelled_apart(names: [Name]) -> Bool {
  Set.of(names.map(name => unicode.name_key(name))).size == names.size
}

// If the name is taken, it gets a number after it.
pub fn made_free(name: Name, taken: [Name]) -> Name {
  var free_name = copy name, number = 1
  taken_keys = keys(taken)
  while taken_keys.has(key(free_name)) {
    number += 1
    free_name = "{name} {number}"
  }

  free_name
}

// Of names that count as one, the first stays as it is, and each of the others gets a number.
pub fn made_distinct(take names: List<Name>) -> List<Name> {
  var seen = Set<Text>()
  for i in 0..names.size {
    if not seen.add(key(names[i])) { names[i] = made_free(names[i], names) }
  }

  names
}

fn keys(names: [Name]) -> Set<Text> { Set.of(names.map(name => key(name))) }
