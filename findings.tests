test "a finding is shown on one line" {
  alert = Alert { line_number: 7, key: "mode", value: "a\r\"b\"", reason: :repeated }
  expect "{Finding.alert(alert)}" == `line 7: mode = "a\r\"b\"" was repeated`
  expect "{Finding.unreadable(3)}" == "line 3: not a readable key=value record"
}
