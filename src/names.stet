// The texts that people type, and their sizes.

const name_bytes = ascii_set_where(c => c is 'a'..='z' | 'A'..='Z' | '0'..='9' | '-' | '_')

// Names a satellite or a step. It can go in a URL's path as it is.
pub type Name = Text
  where 1 <= it.size <= 64 and it.bytes.all(c => name_bytes.has(c)),
    "must be 1 to 64 letters, digits, hyphens or underscores"

expect Name.of("Aurora-1_b") is not none
expect Name.of(each("", "a/b", "a b", "..", "é", "a".repeat(65))) is none

// A short text, such as a title or a ground station.
pub type Label = Text
  where 1 <= it.size <= 200 and not it.is_blank(), "must be 1 to 200 bytes, and not blank"

// A few paragraphs, such as a step's instruction.
pub type Prose = Text
  where 1 <= it.size <= 4_000 and not it.is_blank(), "must be 1 to 4,000 bytes, and not blank"
