import ./flatten { flatten }
import ./samples

fn value(text: Str, x: Int) -> Text { "{parse(text).value_at(Fraction(x))}" }

test "operators bind as they do in school" {
  expect value("1 + 2 * x - 3 - 4", 5) == "4"
  expect value("(1 + 2) * -x", 5) == "-15"
  expect value("x / 2 / 3 * 4", 1) == "2/3"
  expect value("1 - --x / -0.5", 2) == "5"
  expect value("if x < 0 then 1 else 2 + 3", -1) == "1"
  expect value("if x == 1 or x == 2 and x == 3 then 1 else 0", 1) == "1"
  expect value("if not x == 1 and x == 2 then 1 else 0", 1) == "0"
  expect value("if ((x + 1) * 2 <= 4) and not (x > 1 or (x) < 1) then 1 else 0", 1) == "1"
}

// Reading and printing share the symbols, so a round trip wouldn't notice two that were swapped.
test "each symbol is read as the comparison that it means for whole numbers" {
  x = each(4, 5, 6)
  (symbol, holds) =
    each(("<", x < 5), ("<=", x <= 5), ("==", x == 5), ("!=", x != 5), (">=", x >= 5), (">", x > 5))

  expect value("if x {symbol} 5 then 1 else 0", x) == if holds { "1" } else { "0" }
}

test "a formula prints as it was written" {
  text = each(
    "min(max(0.029 * x + 0.3, 1), 25)",
    "1/3 * (x - 1) - (x + abs(-x))",
    "if x < 0 and (x != -1 or not x >= 2) then (if x == 3 then 1 else 2) else if x > 5 then 3 else x",
    "if x < 0 or x > 1 and x < 2 or (x == 3 or x == 4) then 1 else 0",
  )

  expect "{parse(text)}" == text
}

test "what's printed reads back as the same function" (seed: Int) {
  original = samples.any_formula(seed)
  read_back = parse("{original}")
  for x in samples.grid() { expect read_back.value_at(x) == original.value_at(x) }
}

test "two minus signs are printed, and cancel when they're read back" {
  twice = parse("-(-x)")
  expect "{twice}" == "--x" and parse("--x") == :x
  expect "{flatten(each(twice, parse("--x")))}" == "any x: x"
}

test "a divisor has to be a number other than zero, and is refused where it starts" {
  (text, message) =
    each(("x / 0,500", "can't divide by zero"), ("x / (1 + 0.2)", "can only divide by a number"))

  expect parse(text) fails ParseError(error) and (error.message, error.column) == (message, 5)
}

test "a mistake is reported where it is" {
  (text, column) = each(
    ("", 1),
    ("x +", 4),
    ("2x", 1),
    ("x y", 3),
    ("min()", 5),
    ("abs(x, 1)", 6),
    ("1 / x", 5),
    ("x / 0", 5),
    ("if x then 1 else 2", 6),
    ("if x < 1 then 2", 16),
    ("if 0 < x < 1 then 1 else 0", 10),
  )

  expect parse(text) fails ParseError(error) and error.column == column
}

test "any text is read or refused" (text: Text) {
  _ = parse(text) catch _ { return }
}

test "a token is only read whole" {
  expect parse(
    each(
      "xx",
      "x1",
      "ifx < 1 then 1 else 0",
      "if x < 1 then1 else 0",
      "if x = 1 then 1 else 0",
      "if x < = 1 then 1 else 0",
    )
  ) fails ParseError(_)
}

const comma_advice =
  "write a number without commas, or put a space after a comma that separates operands"

test "a comma between a digit and exactly three more is refused where it is" {
  (text, line, column) = each(
    ("min(0.03 * x, 2,500)", 1, 16),
    ("max(x - 12,570, 0)", 1, 11),
    ("min(x, 1,000,000)", 1, 9),
    ("min(x, 2,500.50)", 1, 9),
    ("min(x, 1,00,000)", 1, 12),
    ("if x < 1,000 then 1 else 2", 1, 9),
    ("min(x,\n2,500)", 2, 2),
    ("max(0,100 - x)", 1, 6),
    ("2,500", 1, 2),
  )

  expect parse(text) fails ParseError(error)
    and (error.message, error.line, error.column) == (comma_advice, line, column)
}

test "any other comma separates operands" {
  expect value("min(0.03 * x, 2500)", 100_000) == "2500"
  expect value("max(0, 100 - x)", 5) == "95"
  expect value("min(x,500)", 100) == "100"
  expect value("min(25,0.03*x)", 100) == "3"
  expect value("max(5,1000)", 100) == "1000"
  expect value("min(x, 2, 500)", 100) == "2"
  expect value("min(x, 2 ,500)", 100) == "2"
  expect value("min(x, 2,5)", 100) == "2"
}

test "a decimal comma separates operands too" {
  formula = parse("min(0,03 * x, 25)")
  expect "{formula}" == "min(0, 3 * x, 25)"
  expect "{flatten(formula)}" == "x < 0: 3 * x\nx >= 0: 0"
}

test "a mistake before a refused comma is the one that's reported" {
  expect parse("min(y, 2,500)") fails ParseError(error)
    and (error.message, error.column) == ("expected a number, x, abs, min, max or \"(\"", 5)
}

test "the minimum of 2 and 500 prints with a space, and is read back" {
  least = Formula.min([:number(Fraction(2)), :number(Fraction(500))])
  expect "{least}" == "min(2, 500)"
  expect parse("{least}") == least
}

test "a number with commas between its thousands is refused wherever it stands" (
  seed: Int,
  excess: u32,
) {
  number = (1000 + Int(excess)).with_commas() + each("", ".50")
  (leading_digits, _) = number.cut(',')
  text = "min(x, {samples.any_formula(seed)})".replace(" ", each(" ", "\n"))
  for at in 0..text.size {
    if text[at] != 'x' or text[..at].ends_with("ma") { continue }
    expect parse("{text[..at]}{number}{text[at + 1..]}") fails ParseError(error)
      and (error.message, error.offset) == (comma_advice, at + leading_digits.size)
  }
}

test "the space after a comma matters only between a digit and exactly three more" {
  ending_in_digit: List<Text> = ["0", "2", "1234", "0.25", "1/3", "x - 12"]
  starting_with_three: List<Text> = ["000", "500", "500.5", "500*x", "500 + 1", "100/3", "500, 1"]
  left = each(ending_in_digit + ["x", "(2)", "2 ", "2\n"])
  right =
    each(starting_with_three + ["x", "5", "50", "5000", "50000", "5.00", "50.5", "-500", "(500)"])

  spaced = parse("max({left}, {right})")
  if ending_in_digit.has(left) and starting_with_three.has(right) {
    expect parse("max({left},{right})") fails ParseError(error) and error.message == comma_advice
  } else {
    expect parse("max({left},{right})") == spaced
  }
}

test "a refused comma doesn't hide an earlier mistake, even one that's found after it" {
  text = each(
    "x y + #",
    "2x#",
    "1.2.#",
    "abs(x, #)",
    "if x then # else 0",
    "min(x / 0, #)",
    "1 / min(x, #)",
    "{"(".repeat(5000)}#",
  )

  expect parse(text.replace("#", "2500")) fails ParseError(without_comma)
    and parse(text.replace("#", "2,500")) fails ParseError(with_comma)
    and with_comma == without_comma
}

test "a later mistake doesn't hide a refused comma" {
  rest = each("", "x)", ".)", "é)", ", y)", ") / 0", ") + 1,000", ", {"(".repeat(5000)}")
  expect parse("min(x, 2,500{rest}") fails ParseError(error)
    and (error.message, error.column) == (comma_advice, 9)
}

test "a list of numbers prints as text that's read as the same list" (first: u16, rest: List<u16>) {
  numbers = ([first] + rest).map(number => Formula.number(Fraction(number)))
  formula = each(Formula.min(numbers), Formula.max(numbers))
  expect parse("{formula}") == formula
}
