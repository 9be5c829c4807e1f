// The limit on nesting, as a rule of reading: how levels are counted, where text is refused, and
// that what's read can be printed and read back. test/deep_text.stet shows that it fits the stack.

import piecewise { Formula, NestingLimit, ParseError, flatten, parse }
import /core/samples
import /test/helpers { nest, too_deep }

test "text at the limit is read, and one more level is refused" {
  expect parse(nest("(", "x", ")", 1000), 1000) == :x
  expect parse(nest("(", "x", ")", 1001), 1000) fails ParseError(error)
    and (error.message, error.line, error.column) == (too_deep(1000), 1, 1002)
}

test "text that's far too deep is refused for that, before its missing ends are noticed" {
  (start, opening) = each(
    ("", "("),
    ("", "abs("),
    ("if ", "("),
    ("", "if 1 < ("),
    ("", "if x < 1 then "),
    ("", "if x < 1 then ("),
  )
  limit = each(1, 100, 1000)
  expect parse(start + opening.repeat(5000), limit) fails ParseError(error)
    and error.message == too_deep(limit)
}

test "a caller can choose a low limit" {
  expect parse("abs(abs(x))", max_nesting: 2) == :abs(:abs(:x))
  expect parse("abs(abs(abs(x)))", max_nesting: 2) fails ParseError(error)
    and (error.message, error.line, error.column) == (too_deep(2), 1, 13)
}

test "the limit is the caller's even if the text has a comma between thousands" {
  expect parse("abs(abs(2,500))", 1) fails ParseError(error) and error.message == too_deep(1)
  expect parse(nest("(", "2,500", ")", 500), 1000) fails ParseError(error) and error.column == 502
}

test "a limit is from 1 to 1,000" {
  limit = each(-1, 0, 1, 1000, 1001)
  expect (NestingLimit.of(limit) is not none) == (limit == 1 or limit == 1000)
}

test "parts that are side by side don't add up to a depth" {
  branch = "if (x < 1) or (abs(x) < 2) then if x < 3 then 1 else x else "
  expect parse(branch.repeat(200) + "(x) + ".repeat(200) + "x", 1) succeeds
}

test "levels of conditions are counted apart from levels of formulas" {
  expect parse(nest("if (0 < (", "x", ")) then 1 else 0", 1000), 1000) succeeds
}

// Ways to wrap a formula. By NOTES.md, a level of formulas begins at each `^`, and a level of
// conditions at each `~`.
table Layer     | opening: Str                      | closing: Str {
  parentheses   | "(^"                              | ")"
  absolute      | "1 - 2 * -abs(^ "                 | ")"
  first_operand | "min(^"                           | ", 1)"
  last_operand  | "max(^x, 1, "                     | ")"
  branch        | "if x < 1 then (^"                | ") else 0"
  inner_if      | "if x < 1 then^ if x < 2 then (^" | ") else 1 else 0"
  otherwise     | "if x < 1 then 1 else (^"         | ")"
  compared      | "if x < 1 then 1 else if (^"      | ") < 1 then 2 else 0"
  denied        | "if not (~0 < (^"                 | ")) then 1 else 0"
  grouped       | "if x < 0 or (~x < 1 and (~ (~(^" | ") < 2))) then 1 else 0"
}

type Layers = List<Layer> where it.size > 0

// Returns `x` in this many layers, which are taken in turn, with the marks still in.
fn marked_nest(layers: Layers, count: Size) -> Text {
  used = List.filled_by(count, at => layers[at % layers.size])
  used.map(layer => layer.opening).join("")
    + "x"
    + used.reversed().map(layer => layer.closing).join("")
}

fn unmarked(marked: Str) -> Text { marked.replace("^", "").replace("~", "") }

// Where the first level beyond the limit begins, in the text without its marks.
fn first_excess(marked: Str, limit: Int) -> Int? {
  var formulas = 0, conditions = 0
  for at, byte in marked.bytes {
    if byte == '^' { formulas += 1 } else if byte == '~' { conditions += 1 }
    if max(formulas, conditions) > limit { return at + 1 - formulas - conditions }
  }

  none
}

test "any nest is refused just where it passes the limit, and is read if it doesn't" (
  layers: Layers,
  limit: NestingLimit,
) {
  counts = List.filled_by(limit + 2, count => count)
  most =
    counts.partition_point(count => first_excess(marked_nest(layers, count), limit) is none) - 1
  formula = parse(unmarked(marked_nest(layers, most)), limit)
  function = flatten(formula)
  expect flatten(parse("{formula}", limit)) == function
  expect flatten(parse(formula.compact_text(), limit)) == function

  marked = marked_nest(layers, most + 1)
  expect parse(unmarked(marked), limit) fails ParseError(error)
    and (error.message, some(error.offset)) == (too_deep(limit), first_excess(marked, limit))
}

test "printing adds no level to an inner `if`, or to an `and` inside an `or`" {
  // The outermost `if` isn't a level, so both of these are at the limit.
  text = each(
    nest("if x < 1 then ", "x", " else 0", 1001),
    "if {nest("x < 0 or x < 1 and (", "x < 2 or x < 3", ")", 1000)} then 1 else 0",
  )

  formula = parse(text, 1000)
  expect parse("{formula}", 1000) == formula
}

// Leaves out each pair of parentheses that makes no difference to what's read.
fn tersest(take text: Text) -> Text {
  formula = parse(text)
  var openings = List<Size>()
  for at in 0..text.size {
    if text[at] == '(' { openings.push(at) }
    if text[at] == ')' and openings.pop() is some(start) {
      shorter = "{text[..start]} {text[start + 1..at]} {text[at + 1..]}"
      read_back = parse(shorter) catch _ { continue }
      if read_back == formula { text = shorter }
    }
  }

  text
}

// Puts the text inside as many levels of a formula, or of a condition, as can be read.
fn deepest_around(text: Str, is_in_condition: Bool, limit: NestingLimit) -> Formula {
  for levels in reverse 0..=limit {
    inner = if is_in_condition {
      "if {nest("not (x < 0 or ", "0 < ({text})", ")", levels)} then 1 else 0"
    } else {
      nest("abs(", text, ")", levels)
    }

    return parse(inner, limit) catch _ { continue }
  }

  panic("the text is too deep by itself")
}

test "whatever is read prints as text that's read, even at the limit on nesting" {
  set_time_limit(120s)
  (is_in_condition, limit) = (each(false, true), each(20, 100, 1000))
  for seed in 0..150 {
    formula = deepest_around(tersest("{samples.any_formula(seed)}"), is_in_condition, limit)
    expect parse("{formula}", limit) succeeds
    expect parse(formula.compact_text(), limit) succeeds
  }
}
