// The name of a furnace or an alloy, such as "nivaflex-45-18". It has only one spelling, so nobody
// gets around an incompatibility by typing a capital or a space.
pub type Code = Text
  where 1 <= it.size <= 64 and it.bytes.all(c => c is 'a'..='z' | '0'..='9' | '-'),
    "must be 1 to 64 lower-case letters, digits and hyphens"
