import system { FakeLog, FakeStdout }

fn picture() -> Text {
  var stdout = FakeStdout.new()
  code = with Console = edit stdout, Log = FakeLog.new() { main() }
  expect code == 0
  stdout.out.utf8_lossy()
}

test "the demo draws all twelve kept links in all three ways" {
  expect picture().count("<polygon") == 36
}

test "the long note is cut after its fourth line, and every line is on one of the two pages" {
  drawn = picture()
  [_, first, second] = drawn.split_text(">Page ").list() else panic("there are two pages")
  expect first.contains("made by sound too") and second.contains("on the short word lux")
  for passage in poem.passages().flatten() {
    for line in passage.lines {
      shown: Html = "{line}"
      expect first.count(">{shown.text()}<") + second.count(">{shown.text()}<") == 1
    }
  }
}
