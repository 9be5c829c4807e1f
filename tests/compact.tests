// A formula's compact text, as another program sees it.

import piecewise { Branch, Formula, Fraction, parse }

test "the spaces beside operators and after commas are taken out" {
  (text, compact) = each(
    (
      "min(max(0.03 * x, 1), 25) - (if x >= 500 then 2 else 0)",
      "min(max(0.03*x,1),25)-(if x>=500 then 2 else 0)",
    ),
    (
      "x - 0.2 * max(x - 12570, 0) - 0.2 * max(x - 50270, 0)",
      "x-0.2*max(x-12570,0)-0.2*max(x-50270,0)",
    ),
    (
      "if not (x < 0 or x > 10) and x != 5 then 1/3 * x else -abs(x)",
      "if not (x<0 or x>10) and x!=5 then 1/3*x else -abs(x)",
    ),
    ("if x <= -2 then x * -3 else (x + 1) * 2 - -1", "if x<=-2 then x*-3 else (x+1)*2--1"),
    ("x", "x"),
    ("-7/3", "-7/3"),
  )

  formula = parse(text)
  expect formula.compact_text() == compact
  expect "{formula}" == text
  expect parse(compact) == formula
}

test "a formula that's written back from a table has a compact text" {
  (text, compact) = each(
    (
      "min(max(0.03 * x, 1), 25) - (if x >= 500 then 2 else 0)",
      "if x<100/3 then 1 else if x<500 then 0.03*x else if x<2500/3 then 0.03*x-2 else 23",
    ),
    ("x - 0.2 * max(x - 12570, 0) - 0.2 * max(x - 50270, 0)", "min(x,0.8*x+2514,0.6*x+12568)"),
  )

  expect piecewise.flatten(parse(text)).to_formula().compact_text() == compact
}

test "how a formula was typed makes no difference" {
  formula = parse("min(  25,max(x*0.030 ,1))")
  expect formula.compact_text() == "min(25,max(x*0.03,1))"
  expect "{formula}" == "min(25, max(x * 0.03, 1))"
}

test "a tree with empty lists has a compact text" {
  expect Formula.sum([]).compact_text() == "0"
  expect Formula.product([]).compact_text() == "1"
  branches: List<Branch> = [
    Branch { condition: :any_of([]), value: :x },
    Branch { condition: :all_of([]), value: :number(Fraction(2)) },
  ]

  expect Formula.cases(branches, :x).compact_text() == "if 0!=0 then x else if 0==0 then 2 else x"
}

test "a space before if stays, even after a comma" {
  expect parse("min(if x < 0 then 1 else x, if x < 1 then 2 else 3, abs(x))").compact_text()
    == "min(if x<0 then 1 else x, if x<1 then 2 else 3,abs(x))"
}

test "a comma keeps its space only where it could be taken for one between thousands" {
  (text, compact) = each(
    ("min(x, 2, 500)", "min(x,2, 500)"),
    ("max(0, 100 - x)", "max(0, 100-x)"),
    ("max(x - 12, 570.5, 100/3, 250 * x, 100)", "max(x-12, 570.5, 100/3, 250*x,100)"),
    ("min(1, 50, 5000, -500, 0.125, abs(2), 500)", "min(1,50,5000,-500,0.125,abs(2),500)"),
  )

  expect parse(text).compact_text() == compact
  expect parse(compact) == parse(text)
}

test "a cap that's written back from a table is read from its compact text" {
  capped = piecewise.flatten(parse("if x < 99 then x + 1 else 100"))
  compact = capped.to_formula().compact_text()
  expect compact == "min(x+1, 100)"
  expect piecewise.flatten(parse(compact)) == capped
}
