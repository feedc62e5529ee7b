// Finds the names that are one slip apart, without comparing every pair.
//
// A slip is one character added, dropped or changed, or two neighbors swapped, where none of those
// characters is a digit.

// A shorter name is one slip from too many others to be worth suggesting.
const min_suggested_size = 4

// For each name, returns the position of the first that's one slip from it and is long enough to
// suggest. The names have to be ASCII, in alphabetical order and without repeats.
pub fn suggestions(names: [Str]) -> List<Int?> {
  var found: List<Int?> = List.filled(names.size, none)

  // A slip can be taken to be where two names first differ. So each range of names that start alike
  // is only searched at the place where they part, and is then split by the character there.
  var ranges: List<(Int, Int)> = [(0, names.size)]
  while ranges.pop() is some((start, end)) {
    if end - start < 2 { continue }
    place = names[start].common_prefix(names[end - 1]).size
    if names[start..end].any(name => can_slip(name, place)) {
      match_at(place, names, start, end, edit found)
    }

    var part = start
    for at in start + 1..=end {
      if at == end or names[at].get(place) != names[part].get(place) {
        ranges.push((part, at))
        part = at
      }
    }
  }

  found
}

fn can_slip(name: Str, place: Int) -> Bool { name.get(place) is some(byte) and not byte.is_digit() }

// What's left of a name from some place on, once what a slip could do there is forgotten. Two names
// that are alike before that place have a blur in common just if a slip there makes one the other.
data Blur { unordered: (u8, u8)? = none, tail: Str }

fn blurs(name: Str, place: Int) -> [Blur?; 3] {
  [
    Blur { tail: name[place..] },
    if can_slip(name, place) { Blur { tail: name[place + 1..] } } else { none },
    if can_slip(name, place) and can_slip(name, place + 1) {
      (a, b) = (name[place], name[place + 1])
      Blur { unordered: (min(a, b), max(a, b)), tail: name[place + 2..] }
    } else {
      none
    },
  ]
}

fn match_at(place: Int, names: [Str], start: Int, end: Int, edit found: List<Int?>) {
  var firsts = Map<Blur, Int>()
  firsts.reserve(3 * (end - start))
  for at in start..end {
    if names[at].size < min_suggested_size { continue }
    for each in blurs(names[at], place) {
      blur = each else continue
      first = copy firsts.get_or_insert(blur, at)
      if first != at {
        keep_first(edit found[at], first)
        keep_first(edit found[first], at)
      }
    }
  }

  for at in start..end {
    if names[at].size >= min_suggested_size { continue }
    for each in blurs(names[at], place) {
      if each is some(blur) and firsts.get(blur) is some(first) {
        keep_first(edit found[at], first)
      }
    }
  }
}

fn keep_first(edit kept: Int?, other: Int) { kept = min(kept else other, other) }
