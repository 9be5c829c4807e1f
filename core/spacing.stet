// Takes the spaces that can be spared out of a formula's usual text.

import ./commas { could_group_thousands }

const words: List<Text> = ["if", "then", "else", "and", "or", "not"]

// `compact` is what's left of `usual[..end]` after taking out nothing but spaces, and none of those
// from beside a word.
pub spec fn only_lacks_spare_spaces(compact: [u8], usual: [u8], end: Int) -> Bool {
  require 0 <= end <= usual.size
  decreases end

  if end == 0 { return compact.is_empty() }
  at = end - 1
  is_kept =
    compact.last() == usual[at] and only_lacks_spare_spaces(compact[..compact.size - 1], usual, at)

  is_kept or (is_spare_space(usual, at) and only_lacks_spare_spaces(compact, usual, at))
}

// The code has its own list of words, so leaving one out of it fails a proof.
spec fn is_spare_space(text: [u8], at: Int) -> Bool {
  require 0 <= at < text.size

  text[at] == ' '
    and not is_beside(text, at, "if")
    and not is_beside(text, at, "then")
    and not is_beside(text, at, "else")
    and not is_beside(text, at, "and")
    and not is_beside(text, at, "or")
    and not is_beside(text, at, "not")
}

spec fn is_beside(text: [u8], at: Int, word: [u8]) -> Bool {
  require 0 <= at < text.size

  text[..at].ends_with(word) or text[at + 1..].starts_with(word)
}

// The usual text only has spaces beside an operator or a word, and after a comma.
pub fn compacted(usual: Str) -> Text {
  claim only_lacks_spare_spaces(result.bytes, usual.bytes, usual.size)

  var compact = ""
  for at, byte in usual.bytes {
    if byte != ' ' or needs_space(usual.bytes[..at], usual.bytes[at + 1..]) { compact.push(byte) }
  }

  compact
}

fn needs_space(before: [u8], after: [u8]) -> Bool {
  // Without its space, "min(2, 500)" wouldn't be read back.
  if before.strip_suffix(",") is some(operand) and could_group_thousands(operand, after) {
    return true
  }

  words.any(word => before.ends_with(word) or after.starts_with(word))
}
