import system { FakeLog, FakeStdout }

test "the demo prints the textbook's answer and its runners-up" {
  var stdout = FakeStdout.new()
  code = with Console = edit stdout, Log = FakeLog.new() { main() }
  expect code == 0
  expect stdout.out.utf8_lossy() == """
    There are 42 orders. The cheapest are:
      ((A (B C)) ((D E) F)) costs 15125
      ((A (B C)) (D (E F))) costs 17875
      (((A (B C)) D) (E F)) costs 21875
    The best that multiplies C by D is ((A (B (C D))) (E F)), which costs 29000.
    The extra cost of each last step:
      A by BCDEF: 21625
      AB by CDEF: 17250
      ABC by DEF: 0
      ABCD by EF: 6750
      ABCDE by F: 11750

    """
}
