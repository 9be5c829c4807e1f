// Takes the spaces that can be spared out of a formula's usual text.

import ./commas { could_group_thousands }

const words: List<Text> = ["if", "then", "else", "and", "or", "not"]

// The usual text only has spaces beside an operator or a word, and after a comma.
pub fn compacted(usual: Str) -> Text {
  var compact = ""
  for at, byte in usual.bytes {
    if byte != ' ' or needs_space(usual.bytes[..at], usual.bytes[at + 1..]) { compact.push(byte) }
  }

  compact
}

fn needs_space(before: [u8], after: [u8]) -> Bool {
  // Without its space, "min(2, 500)" wouldn't be read back.
  if before.strip_suffix(",") is some(operand) and could_group_thousands(operand, after) {
    return true
  }

  words.any(word => before.ends_with(word) or after.starts_with(word))
}
