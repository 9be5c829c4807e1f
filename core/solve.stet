// Finds the inputs that give a value.

part of tables

// Returns all the inputs at which the function equals the target, from left to right. They come as
// single points and whole stretches, and no two of those could be joined into one.
pub fn Table.solve(self, target: Fraction) -> List<Interval> {
  claim terminates
  claim never panics except ["deep recursion"]
  claim every x: Rational {
    covering(result, x) == if @meaning(x) == target.exact() { 1 } else { 0 }
  }

  claim are_separate(result)

  Region.comparing(self, :equal, Table.constant(target)).intervals()
}
