import ./shorthand { corners, straight }

test "a minimum or a maximum bends exactly where its lines cross" {
  lines = [straight(3, 0), straight(0, 1), straight(-1, 5)]
  expect corners(join_all(:min, lines)) == "(1/3, 1) (4, 1)"
  expect corners(join_all(:max, lines)) == "(1.25, 3.75)"
  expect join_all(:sum, lines) == straight(2, 6)
}

test "lines that never cross give no breakpoint" {
  expect join(straight(2, 1), :min, straight(2, each(1, 9))) == straight(2, 1)
}
