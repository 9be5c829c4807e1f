import ./formula { Formula }
import ./parser { parse }
import ./samples

// A random formula. Its numbers are given 1 to 4 digits, so that some commas need their spaces.
fn sample(seed: Int) -> Formula {
  text = "{samples.any_formula(seed)}"
  parse(text.replace("1", "100").replace("2", "25").replace("3", "3000"))
}

// Takes out the spaces one place at a time, and asks `parse` about each comma.
fn slowly_compacted(formula: Formula) -> Text {
  var text = "{formula}"
  for operator in ["+", "-", "*", "<", "<=", "==", "!=", ">=", ">"] {
    text = text.replace(" {operator} ", operator)
  }

  for at in reverse 0..text.size {
    if not text[at..].starts_with(", ") or text[at..].starts_with(", if") { continue }
    shorter = "{text[..at]},{text[at + 2..]}"
    _ = parse(shorter) catch _ { continue }
    text = shorter
  }

  text
}

test "the compact text is what a slow model gives" (seed: Int) {
  formula = each(samples.any_formula(seed), sample(seed))
  expect formula.compact_text() == slowly_compacted(formula)
}

test "the compact text is read as the usual text is" (seed: Int) {
  formula = each(samples.any_formula(seed), sample(seed))
  expect parse(formula.compact_text()) == parse("{formula}")
}

test "no word runs into what's beside it" (seed: Int) {
  text = " {sample(seed).compact_text()}".replace("(if ", "( if ")
  for word in ["if", "then", "else", "and", "or", "not"] {
    expect text.replace("(not ", "( not ").count(" {word} ") == text.count(word)
  }
}
