// Reads a formula from text, such as "if x < 100 then 2 else min(0.03 * x, 25)".

import scan { ParseError, Scanner }
import ./commas { could_group_thousands }
import ./formula { Branch, Comparison, Condition, Formula, Operands }
import ./fraction { Fraction }

// Deeper text is refused, since the stack could overflow in reading, flattening or printing it. The
// default fits in every build, and the greatest limit in a native program.
pub type NestingLimit = Int where 1 <= it <= 1000
pub const default_max_nesting = 100

// How many more levels may begin here. Those of formulas and of conditions are counted apart.
type Room { formulas: Size, conditions: Size }

// Reading ends because each call has less room than its caller, or is further down the grammar.
spec fn Room.total(self) -> Int { @formulas + @conditions }

fn Room.in_formula(self) -> Room fails TooDeep {
  if @formulas == 0 { fail TooDeep {} }
  Room { ..self, formulas: @formulas - 1 }
}

fn Room.in_condition(self) -> Room fails TooDeep {
  if @conditions == 0 { fail TooDeep {} }
  Room { ..self, conditions: @conditions - 1 }
}

const word_bytes = ascii_set_where(c => c.is_letter() or c.is_digit() or c == '_' or c == '.')

pub fn parse(text: Str, max_nesting: NestingLimit = default_max_nesting) -> Formula
    fails ParseError {
  comma = find_thousands_comma(text) else return read_whole(text, max_nesting)

  // An earlier mistake comes first, and may only show after the comma, as in "1 / min(x, 2,500)".
  _ = read_whole(text, max_nesting) catch ParseError(error) {
    if error.offset < comma { fail error }
  }

  fail scan.new(text).error_at(
    comma,
    "write a number without commas, or put a space after a comma that separates operands",
  )
}

// Finds the first comma that can be meant in two ways. A wrong guess would give a wrong table.
fn find_thousands_comma(text: [u8]) -> Size? {
  for at, byte in text {
    if byte == ',' and could_group_thousands(text[..at], text[at + 1..]) { return at }
  }

  none
}

fn read_whole(text: Str, max_nesting: NestingLimit) -> Formula {
  var input = scan.new(text)
  room = Room { formulas: max_nesting, conditions: max_nesting }
  whole = read_formula(edit input, room) catch TooDeep {} {
    fail input.error("the formula is nested more than {max_nesting} levels deep")
  }

  input.expect_end()
  whole
}

fn read_formula(edit input: Scanner, room: Room) -> Formula {
  decreases (room.total(), 10)
  claim terminates
  claim input.remaining() <= (old input).remaining()

  var branches = List<Branch>()
  while input.eat_keyword("if", word_bytes) {
    // allow(deep-input): a test reads, flattens and prints the deepest text that this allows.
    condition = read_condition(edit input, room)
    expect_keyword(edit input, "then")
    branches.push(Branch { condition, value: read_branch_value(edit input, room) })
    expect_keyword(edit input, "else")
  }

  last = read_sum(edit input, room)
  if branches.is_empty() { last } else { :cases(branches, last) }
}

// An `if` here is one level with or without parentheses, so that printing them adds none.
fn read_branch_value(edit input: Scanner, room: Room) -> Formula {
  decreases (room.total(), 6)
  claim input.remaining() <= (old input).remaining()

  var ahead = copy input
  if ahead.eat_keyword("if", word_bytes) {
    read_formula(edit input, room.in_formula())
  } else {
    read_sum(edit input, room)
  }
}

fn expect_keyword(edit input: Scanner, keyword: Str) {
  if not input.eat_keyword(keyword, word_bytes) { fail input.error("expected \"{keyword}\"") }
}

fn read_sum(edit input: Scanner, room: Room) -> Formula {
  decreases (room.total(), 5)
  claim input.remaining() <= (old input).remaining()

  var terms: List<Formula> = [read_product(edit input, room)]
  loop {
    if input.eat_token("+") {
      terms.push(read_product(edit input, room))
    } else if input.eat_token("-") {
      terms.push(:negated(read_product(edit input, room)))
    } else {
      return if terms.size == 1 { terms.remove(0) } else { :sum(terms) }
    }
  }
}

fn read_product(edit input: Scanner, room: Room) -> Formula {
  decreases (room.total(), 4)
  claim input.remaining() <= (old input).remaining()

  var factors: List<Formula> = [read_factor(edit input, room)]
  loop {
    if input.eat_token("*") {
      factors.push(read_factor(edit input, room))
    } else if input.eat_token("/") {
      // Dividing a number gives a number, so that "1/3" is a single fraction.
      reciprocal = read_reciprocal(edit input, room)
      if edit factors[factors.size - 1] is :number(number) {
        number = number.mul(reciprocal)
      } else {
        factors.push(:number(reciprocal))
      }
    } else {
      return if factors.size == 1 { factors.remove(0) } else { :product(factors) }
    }
  }
}

fn read_reciprocal(edit input: Scanner, room: Room) -> Fraction {
  decreases (room.total(), 3)
  claim input.remaining() <= (old input).remaining()

  _ = input.skip_to_token()
  start = input.offset()
  :number(divisor) =
    read_factor(edit input, room) else fail input.error_at(start, "can only divide by a number")

  Fraction(1).div(divisor) else fail input.error_at(start, "can't divide by zero")
}

fn read_factor(edit input: Scanner, room: Room) -> Formula {
  decreases (room.total(), 2)
  claim input.remaining() <= (old input).remaining()

  var is_negated = false
  while input.eat_token("-") { is_negated = not is_negated }
  atom = read_atom(edit input, room)
  if not is_negated { return atom }
  if atom is :number(number) { :number(number.neg()) } else { :negated(atom) }
}

fn read_atom(edit input: Scanner, room: Room) -> Formula {
  decreases (room.total(), 1)
  claim input.remaining() <= (old input).remaining()

  if input.skip_to_token() == '(' { return read_enclosed(edit input, room) }

  start = input.offset()
  match input.eat_word(word_bytes) {
    "x" => :x
    "abs" => :abs(read_enclosed(edit input, room))
    "min" => :min(read_operands(edit input, room))
    "max" => :max(read_operands(edit input, room))
    word => :number(
      Fraction.parse(word)
        else fail input.error_at(start, "expected a number, x, abs, min, max or \"(\"")
    )
  }
}

fn read_enclosed(edit input: Scanner, room: Room) -> Formula {
  decreases (room.total(), 0)
  claim input.remaining() <= (old input).remaining()

  input.expect_token("(")
  inner = read_formula(edit input, room.in_formula())
  input.expect_token(")")
  inner
}

fn read_operands(edit input: Scanner, room: Room) -> Operands {
  decreases (room.total(), 0)
  claim input.remaining() <= (old input).remaining()

  input.expect_token("(")
  inside = room.in_formula()
  var operands: List<Formula> = [read_formula(edit input, inside)]
  while input.eat_token(",") { operands.push(read_formula(edit input, inside)) }
  input.expect_token(")")
  operands
}

fn read_condition(edit input: Scanner, room: Room) -> Condition {
  decreases (room.total(), 9)
  claim input.remaining() <= (old input).remaining()

  var parts: List<Condition> = [read_conjunction(edit input, room)]
  while input.eat_keyword("or", word_bytes) { parts.push(read_conjunction(edit input, room)) }
  if parts.size == 1 { parts.remove(0) } else { :any_of(parts) }
}

fn read_conjunction(edit input: Scanner, room: Room) -> Condition {
  decreases (room.total(), 8)
  claim input.remaining() <= (old input).remaining()

  var parts: List<Condition> = [read_negation(edit input, room)]
  while input.eat_keyword("and", word_bytes) { parts.push(read_negation(edit input, room)) }
  if parts.size == 1 { parts.remove(0) } else { :all_of(parts) }
}

fn read_negation(edit input: Scanner, room: Room) -> Condition {
  decreases (room.total(), 7)
  claim input.remaining() <= (old input).remaining()

  var is_negated = false
  while input.eat_keyword("not", word_bytes) { is_negated = not is_negated }
  inner = read_comparison(edit input, room)
  if is_negated { :opposite(inner) } else { inner }
}

fn read_comparison(edit input: Scanner, room: Room) -> Condition {
  decreases (room.total(), 6)
  claim input.remaining() <= (old input).remaining()

  if input.skip_to_token() == '(' and encloses_condition(input.rest) {
    input.expect_token("(")
    inner = read_condition(edit input, room.in_condition())
    input.expect_token(")")
    return inner
  }

  left = read_sum(edit input, room)
  _ = input.skip_to_token()
  candidates = Comparison.all.filter(each => input.rest.starts_with(each.symbol))
  comparison = candidates.max_by(each => each.symbol.size)
    else fail input.error("expected <, <=, ==, !=, >= or >")

  input.expect_token(comparison.symbol)
  :compare(left, comparison, read_sum(edit input, room))
}

// Tells "(x < 1) or …" from "(x + 1) < 2". In the second, an operator follows the parentheses.
fn encloses_condition(text: Str) -> Bool {
  var depth = 0
  for at, byte in text.bytes {
    if byte == '(' { depth += 1 } else if byte == ')' { depth -= 1 }
    if depth == 0 {
      next = text.bytes[at + 1..].trim_start().first()
      return next is not some('+' | '-' | '*' | '/' | '<' | '>' | '=' | '!')
    }
  }

  true
}
