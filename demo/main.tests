import system { FakeLog, FakeStdout }

test "the script ends with both clicks counted, the slider moved and the same section open" {
  var stdout = FakeStdout.new()
  with Console = edit stdout, Log = FakeLog.new() { main() }
  last_picture = """
    |2 spawned               |
    |[ spawn ]               |
    |========O-- volume 8    |
    |[ sort ]                |  <- hovered
    |> lights                |
    |v physics               |
    |    all is well         |
    """

  expect stdout.out.utf8_lossy().ends_with("{last_picture}\n\n")
}
