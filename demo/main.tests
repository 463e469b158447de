import system { FakeLog, FakeStdout }

test "the last line keeps its id through every edit" {
  var stdout = FakeStdout.new()
  code = with Console = edit stdout, Log = FakeLog.new() { main() }
  expect code == 0
  expect stdout.out.utf8_lossy().trim() == """
    lines: setting#5 at 0, setting#12 at 10, setting#18 at 27

    type "0" at 9
      lines:   setting#24 at 0, setting#12 at 11, setting#18 at 28
      removed: file setting value number
      added:   file setting value number
      changed: 0
      work:    10 nodes reused, 5 rules run

    type "(" at 26
      lines:   setting#24 at 0, mistake#30 at 11, setting#18 at 29
      removed: file setting name value name number
      added:   file mistake
      changed: area = width * (3
      work:    8 nodes reused, 9 rules run

    type " + 1)" at 28
      lines:   setting#24 at 0, setting#42 at 11, setting#18 at 34
      removed: file mistake
      added:   file setting name value name group value number number
      changed: area = width * (3 + 1)
      work:    8 nodes reused, 8 rules run
    """
}
