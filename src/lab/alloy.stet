// Which alloys have to be kept apart.

pub data Alloy { incompatible_with: Set<Text> = Set() }

pub type Alloys = Map<Text, Alloy>  // by name

// It's enough that either one names the other.
pub fn are_incompatible(alloys: Alloys, a: Str, b: Str) -> Bool {
  claim result == (names(alloys, a, b) or names(alloys, b, a))

  (alloys.get(a) is some(first) and first.incompatible_with.has(b))
    or (alloys.get(b) is some(second) and second.incompatible_with.has(a))
}

spec fn names(alloys: Alloys, name: Str, other: Str) -> Bool {
  alloys.get(name) is some(alloy) and alloy.incompatible_with.has(other)
}
