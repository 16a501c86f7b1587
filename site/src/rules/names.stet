// The names of models, areas and drivers: when two count as one, which are accepted, and which the
// page gives.
import unicode

pub type Name = Text where not it.is_blank(), "Enter a name."

// A model that's added gets this name, with a number after it if it's taken.
pub const for_new_model = "New van"

// A browser draws a run of white space as one space, so names are compared that way.
fn key(name: Str) -> Text { unicode.name_key(unicode.words(name).join(" ")) }

pub fn are_distinct(names: [Name]) -> Bool { keys(names).size == names.size }

// This is all that a saved fleet can be held to, since earlier versions let the gaps tell two names
// apart.
pub fn are_spelled_apart(names: [Name]) -> Bool {
  Set.of(names.map(name => unicode.name_key(name))).size == names.size
}

// The name to keep for what's been typed, or none if one of the `others` has it.
pub fn accepted(typed: Name, others: [Name]) -> Name? {
  if keys(others).has(key(typed)) { none } else { typed.trim() }
}

// An area is numbered by its place in the list, or by the next number that's free.
pub fn for_new_area(taken: [Name]) -> Name {
  var number = taken.size + 1
  taken_keys = keys(taken)
  while taken_keys.has(key("Area {number}")) { number += 1 }
  "Area {number}"
}

// A driver is numbered by their place in the list, even if another driver has that name.
pub fn for_new_driver(listed: Size) -> Name { "Driver {listed + 1}" }

// If the name is taken, it gets a number after it.
pub fn made_free(name: Name, taken: [Name]) -> Name {
  var free_name = copy name, number = 1
  taken_keys = keys(taken)
  while taken_keys.has(key(free_name)) {
    number += 1
    free_name = "{name} {number}"
  }

  free_name
}

// Of names that count as one, the first stays as it is, and each of the others gets a number.
pub fn made_distinct(take names: List<Name>) -> List<Name> {
  var seen = Set<Text>()
  for i in 0..names.size {
    if not seen.add(key(names[i])) { names[i] = made_free(names[i], names) }
  }

  names
}

fn keys(names: [Name]) -> Set<Text> { Set.of(names.map(name => key(name))) }
