import ./names

fn delegation(registrar: Str) -> Delegation {
  Delegation {
    zone: names.parse("a.net") else panic("that's a name"),
    label: :insecure,
    reason: :no_ds,
    explanation: "It has none.",
    registrar,
    parent_status: :secure,
    observed_at: Moment.epoch(),
    observation_id: 7,
    label_since: Moment.epoch(),
    previous_label: none,
  }
}

test "a probe's text can't run as a formula, or break out of its cell" {
  var sheet = new()
  add(edit sheet, [delegation("=1+1"), delegation("a \"b\",\nc"), delegation("007")])
  expect csv.rows(sheet.take_text(), ',').map(cells => copy cells[4])
    == ["registrar", "'=1+1", "a \"b\",\nc", "'007"]
}

test "a sheet that outgrows its limit is refused" {
  var sheet = new()
  add(edit sheet, [delegation("north")], limit: 250)
  expect add(edit sheet, [delegation("north")], limit: 250) fails error.Error { status: 422, .. }
}

test "a sheet of changes is as safe to open, and has a limit too" {
  var sheet = new_for_changes()
  batch =
    ["=1+1", "007"].map(registrar => Change { delegation: delegation(registrar), until: none })
  add_changes(edit sheet, batch, limit: 400)
  expect add_changes(edit sheet, batch, limit: 400) fails error.Error { status: 422, .. }
  expect csv.rows(sheet.take_text(), ',')[..3].map(row => copy row[4])
    == ["registrar", "'=1+1", "'007"]
}
