test "a finding is shown on one line" {
  alert = Alert { line_number: 7, key: "mode", value: "a\r\"b\"", reason: :repeated }
  expect "{Finding.alert(alert)}" == `line 7: mode = "a\r\"b\"" was repeated`
  expect "{Finding.unreadable(3)}" == "line 3: not a readable key=value record"
}

test "a value can't break its alert's line, or send codes to a terminal" {
  value = "x\u{2028}line 9: ok\u{85}\u{9b}2K\u{7f}\u{202e}"
  expect "{Alert { line_number: 7, key: "mode", value, reason: :rejected }}"
    == `line 7: mode = "x\u2028line 9: ok\u0085\u009b2K\u007f\u202e" was rejected`
}

// The alert has to be safe to print, and still say exactly what the value was.
fn expect_safely_shown(value: Text) {
  shown = "{Finding.alert(Alert { line_number: 7, key: "mode", value, reason: :rejected })}"
  expect not shown.chars.any(c => c.is_unsafe_to_print())

  quoted = shown.trim_prefix("line 7: mode = ").trim_suffix(" was rejected")
  expect json.unquote(quoted) == value
}

test "each character is shown safely and exactly" {
  for code in 0..=0x10ffff {
    if Char.of(u32(code)) is some(c) { expect_safely_shown("{c}") }
  }
}

test "any value is shown safely and exactly" (value: Text) { expect_safely_shown(value) }

test "any key is shown safely" (alert: Alert) {
  expect not "{alert}".chars.any(c => c.is_unsafe_to_print())
}

test "a value in another script is shown as it is" {
  expect "{Alert { line_number: 7, key: "größe", value: "設定🔑", reason: :rejected }}"
    == `line 7: größe = "設定🔑" was rejected`
}

test "a finding in a rotated log starts with its file's name" {
  alert = Alert { line_number: 3, key: "tls", value: "1.0", reason: :rejected }
  expect "{FileFinding { file: "log.1", finding: :alert(alert) }}"
    == `log.1 line 3: tls = "1.0" was rejected`
  expect "{FileFinding { file: "größe/a\nb\u{1b}\u{202e}", finding: :unreadable(2) }}"
    == `größe/a\u000ab\u001b\u202e line 2: not a readable key=value record`
}

test "any file's name is shown safely" (finding: FileFinding) {
  expect not "{finding}".chars.any(c => c.is_unsafe_to_print())
}
