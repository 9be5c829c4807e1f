import system { FakeLog, FakeStdout }

test "the demo shows the fee's shape" {
  var stdout = FakeStdout.new()
  code = with Console = edit stdout, Log = FakeLog.new() { main() }
  expect code == 0
  expect stdout.out.utf8_lossy() == """
    The fee is min(max(0.03 * x, 1), 25) - (if x >= 500 then 2 else 0)

    x < 100/3: 1
    100/3 <= x < 500: 0.03 * x
    500 <= x < 2500/3: 0.03 * x - 2
    x >= 2500/3: 23

    It jumps at 500: 15 just below, 13 there, 13 just above.
    It's flat for x <= 100/3.
    It's flat for x >= 2500/3.
    A larger payment can have a smaller fee.
    It's 14 for x == 1400/3.
    It's 14 for x == 1600/3.
    Written out, it's if x < 100/3 then 1 else if x < 500 then 0.03 * x else if x < 2500/3 then 0.03 * x - 2 else 23

    A sliding rate is refused: the product x * min(x * 0.001, 0.03) at operand(1) is curved for x < 30.

    """
}
