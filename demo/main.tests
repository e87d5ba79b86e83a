import system { FakeLog, FakeStdout }

test "a protected pair books the right slot, or says that it gave up" {
  var stdout = FakeStdout.new()
  with Console = edit stdout, Log = FakeLog.new() { main() }
  expect stdout.out.utf8_lossy().trim_end() == """
    With 0 flips in 1000 bits
      unprotected: Ann books slot 800, Bo books slot 800
      protected:   Ann books slot 800, Bo books slot 800 (1602 bits of talk, 1278 of checking, 0 repeated)
    With 2 flips in 1000 bits
      unprotected: Ann books no slot, Bo books slot 307
      protected:   Ann books slot 800, Bo books slot 800 (1602 bits of talk, 2154 of checking, 420 repeated)
    With 10 flips in 1000 bits
      unprotected: Ann books slot 286, Bo books slot 327
      protected:   Ann books slot 800, Bo books slot 800 (1602 bits of talk, 3592 of checking, 1142 repeated)
    With 100 flips in 1000 bits
      unprotected: Ann books slot 12, Bo books slot 3
      protected:   Ann gives up: the budget ended after 10000 bits in all, before the long checks agreed
    """
}
