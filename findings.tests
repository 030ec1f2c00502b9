test "a finding is shown on one line" {
  alert = Alert { line_number: 7, key: "mode", value: "a\r\"b\"", reason: :repeated }
  expect "{Finding.alert(alert)}" == `line 7: mode = "a\r\"b\"" was repeated`
  expect "{Finding.unreadable(3)}" == "line 3: not a readable key=value record"
}

test "a value can't break its alert's line, or send codes to a terminal" {
  value = "x\u{2028}line 9: ok\u{85}\u{9b}2K\u{7f}\u{202e}"
  expect "{Alert { line_number: 7, key: "mode", value, reason: :rejected }}"
    == `line 7: mode = "x\u2028line 9: ok\u0085\u009b2K\u007f\u202e" was rejected`
}
