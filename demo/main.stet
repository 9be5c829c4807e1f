// A program that uses the package. It looks at a payment fee: 3% with a floor and a cap, and a
// discount that large payments get.

import piecewise { Fraction }

const fee_rule = "min(max(0.03 * x, 1), 25) - (if x >= 500 then 2 else 0)"

fn main() {
  fee = piecewise.flatten(piecewise.parse(fee_rule))
  Console.print("The fee is {fee_rule}\n\n{fee}\n")

  for jump in fee.jumps() { Console.print("It jumps {jump}.") }
  for stretch in fee.flat_stretches() { Console.print("It's flat for {stretch}.") }
  for stretch in fee.falling_stretches() { Console.print("It falls for {stretch}.") }
  if not fee.never_falls() { Console.print("A larger payment can have a smaller fee.") }
  for solution in fee.solve(Fraction(14)) { Console.print("It's 14 for {solution}.") }
  Console.print("Written out, it's {fee.to_formula()}\n")

  _ = piecewise.flatten(
    piecewise.parse("1 + x * min(x / 1000, 0.03)")
  ) catch piecewise.Curved(curved) {
    Console.print("A sliding rate is refused: {curved}.")
  }
}
