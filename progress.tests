import ./tests/helpers { shown }

const watched = Watchlist(["a", "b"]) catch _ { panic("these are valid keys") }

fn Progress.findings_in(edit self, bytes: [u8]) -> List<Text> {
  shown(@examine(bytes, watched, (_, value) => value != "bad"))
}

test "a rejected value of a watched key raises an alert" {
  var progress = Progress()
  expect progress.findings_in("a=1\nother=bad\n\nb=bad\n") == [`line 4: b = "bad" was rejected`]
  expect progress.offset == 21 and progress.line_count == 4
}

test "the registry is asked about the key as well as the value" {
  var progress = Progress()
  found = progress.examine("a=1\nb=1\n", watched, (key, _) => key == "a")
  expect found == [:alert(Alert { line_number: 2, key: "b", value: "1", reason: :rejected })]
}

test "a half-written record waits for its line feed" {
  var progress = Progress()
  expect progress.findings_in(each("", "a=bad", "a=bad\r")).is_empty() and progress.offset == 0
  expect progress.findings_in("a=1\na=bad").is_empty() and progress.offset == 4
  expect progress.findings_in("a=bad idea\nb=bad\n") == [`line 3: b = "bad" was rejected`]
}

test "an unreadable line is reported, and the scan goes on" {
  var progress = Progress()
  expect progress.findings_in("oops\na=bad\n")
    == ["line 1: not a readable key=value record", `line 2: a = "bad" was rejected`]
}

test "going back to an old value is a repeat, but restating the current one isn't" {
  var progress = Progress()
  expect progress.findings_in("a=1\na=2\n").is_empty()
  expect progress.findings_in("a=1\na=1\n") == [`line 3: a = "1" was repeated`]
  expect progress.findings_in("b=2\na=2\u{0}\nexport a=2\n").size == 2
  expect progress.findings_in("a=1\na=2\n") == [`line 9: a = "2" was repeated`]
}

test "another key's value, or one that's only similar, isn't a repeat" {
  var progress = Progress()
  expect progress.findings_in("a=on\nb=on\na=On\na=o\na=on2\nother=1\nother=1\na=1\n").is_empty()
}

test "a value that's rejected and repeated raises both alerts" {
  var progress = Progress()
  expect progress.findings_in("a=bad\na=1\na=bad\n") == [
    `line 1: a = "bad" was rejected`,
    `line 3: a = "bad" was rejected`,
    `line 3: a = "bad" was repeated`,
  ]
}

test "a key's history is from the times when it was watched" {
  var progress = Progress()
  _ = progress.findings_in("a=1\n")
  expect progress.examine("a=1\na=2\n", Watchlist([]), (_, _) => false).is_empty()
  expect progress.findings_in("a=2\na=1\n") == [`line 5: a = "1" was repeated`]
}
