// Finds the names that may be misspelled. They can be meant too, so they only get a warning.
import ./model { Model, Place }
import ./slips

// The name is written just once, and is one slip from the suggestion.
pub data Typo { name: Text, place: Place, suggestion: Text }

pub fn Typo.text(self) -> Text {
  "{@place.text()}: warning: {@name} is written only here. Did you mean {@suggestion}?"
}

// Lists them in the order in which they're written.
pub fn find(model: Model) -> List<Typo> {
  var names = List<Str>()
  for name, _ in model.names { names.push(name) }
  names.sort()

  var suggestions = Map<Str, Str>()
  for at, found in slips.suggestions(names) {
    if found is some(other) { suggestions[names[at]] = names[other] }
  }

  model.names.filter_map((name, written) => {
    :once(place) = written else return none
    Typo { name, place, suggestion: try suggestions.get(name) }
  })
}
