import system { FakeLog, FakeStdout }

test "the demo wraps two pastes and refuses the third" {
  var stdout = FakeStdout.new()
  code = with Console = edit stdout, Log = FakeLog.new() { main() }
  expect code == 0
  expect stdout.out.utf8_lossy().lines()
    == """
      A new page: section(heading)
      Allowed after the heading: [paragraph, list, figure]
      With wrappers and fillers: [paragraph, list, item, figure, image, text]
      Paste image 'heron.png' at [1]
        section(heading, figure(image 'heron.png', caption))
      Paste text 'Bring:', item(paragraph), item(paragraph) at [2]
        section(heading, figure(image 'heron.png', caption), paragraph(text 'Bring:'), list(item(paragraph), item(paragraph)))
      Paste caption at [1]
        Refused: the paste doesn't fit at [1]: at its node 0, expected paragraph or list or figure but found caption
      """.lines()
}
