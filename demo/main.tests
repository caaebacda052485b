import system { FakeLog, FakeStdout }

test "the demo prints each exchange" {
  var stdout = FakeStdout.new()
  with Console = edit stdout, Log = FakeLog.new() { expect main() == 0 }
  expect stdout.out.utf8_lossy() == """
    An old host starts a new plugin:
      running at 44100 Hz with gain 1
    A new host asks an old plugin for silence and a sidechain:
      refused: record kind 1 sets an unknown field
    It reduces the request, and tries again:
      going without setup.gain
      going without sidechain (optional extension)
      running at 96000 Hz with gain 1
    A new plugin reports to an old host, and then to a new one:
      trimmed reply: latency 64, tail unknown
      whole reply: latency 64, tail 2.5 s

    """
}

test "a host whose reply is refused is told so, and reports no latency" {
  var answer = Message(status_v2), stdout = FakeStdout.new()
  answer.set(latency, 64)
  answer.add(sidechain, :required)
  with Console = edit stdout { ask_status(old_host, answer) }
  expect stdout.out.utf8_lossy()
    == "  refused reply: record kind 3 is required but wasn't offered\n"
}
