fn selects(filter: Str, name: Str, registrar: Str = "north") -> Bool {
  zone = names.parse(name) else panic("the test's name is invalid")
  record: filters.Record = Map.of_pairs([
    ("zone", Value.text("{zone}")),
    ("dotted_zone", Value.text("{zone}.")),
    ("suffix", Value.text(zone.tree_key())),
    ("registrar", Value.text(registrar)),
  ])
  parse(filter).matches(record) else panic("the filter names another field")
}

test "the filter in SPEC.md" {
  filter = "suffix = 'example.net' and registrar = 'north'"
  expect selects(filter, "shop.example.net")
  expect not selects(filter, "shop.example.net", "south")
  expect not selects(filter, "shop.example.org")
}

test "a suffix is matched by whole labels, at any depth, however it's written" {
  filter = each(
    "suffix = 'example.net'",
    "suffix = 'Example.NET.'",
    "'example.net' = suffix",
    "suffix in ('org', 'example.net')",
    "not (suffix != 'example.net' or false)",
  )
  for name in ["example.net", "a.example.net", "a.b.example.net"] { expect selects(filter, name) }
  for name in ["net", "badexample.net", "example-a.net", "example.net.uk"] {
    expect not selects(filter, name)
  }
}

test "a suffix can be left out" {
  filter = "suffix = 'net' and suffix not in ('lab.net')"
  expect selects(filter, "a.net") and not selects(filter, "a.lab.net")
}

test "a zone is matched however it's written" {
  filter = each("zone = 'A.net.'", "zone in ('A.net.', 'b.net')", "zone like 'A.%'")
  expect selects(filter, "a.net") and not selects(filter, "c.a.net")
}

test "a pattern for zones may end with a dot" {
  expect selects("zone like '%.example.net.'", "shop.example.net")
}

test "no comparison of whole names depends on their case or a final dot" {
  comparison = each("=", "!=", "<", "<=", ">", ">=", "like", "not like")
  (plain, spelled) = ("b.net", each("b.net.", "B.net", "B.NET."))
  for name in ["a.net", "b.net", "b.net-a", "b.net.a", "c.net"] {
    expect selects("zone {comparison} '{spelled}'", name)
      == selects("zone {comparison} '{plain}'", name)
    expect selects("'{spelled}' {comparison} zone", name)
      == selects("'{plain}' {comparison} zone", name)
  }
}

test "a dot at the end of a part of a name marks the end of a label" {
  filter = each("zone starts_with 'Shop.'", "zone contains 'Shop.'")
  expect selects(filter, "shop.net") and not selects(filter, "shopping.net")
}

test "a filter that can't mean what its author wanted is refused" {
  filter = each(
    "",
    "suffix =",
    "suffix = '*.net'",
    "suffix = 5",
    "suffix = null",
    "suffix = zone",
    "suffix like '%.net'",
    "'net' < suffix",
    "zone in ('a.net', 'a..net')",
    "label = 'bogos'",
    "parent_status != 'Secure'",
    "reason = 'orphan'",
    "label = null",
  )
  expect parse(filter) fails error.Error { status: 400, .. }
}

test "no way of testing for equality takes a value that can't exist" {
  field = each("zone", "suffix", "label", "parent_status", "reason")
  value = each("'no such'", "''", "5", "true", "2026-12-01", "null")
  for filter in [
    "{field} = {value}",
    "{field} != {value}",
    "{value} = {field}",
    "{field} in ({value})",
    "{field} not in ({value})",
  ] {
    expect parse(filter) fails error.Error { status: 400, .. }
  }
}

test "a previous label is compared with labels, and no other words" {
  shape = each(
    "previous_label = ?",
    "previous_label != ?",
    "? = previous_label",
    "previous_label in ('secure', ?)",
    "previous_label not in (?)",
  )
  for value in ["'secure'", "'insecure'", "'bogus'"] { _ = parse(shape.replace("?", value)) }

  for value in ["'broken'", "'Secure'", "'null'", "''", "5", "true", "2026-12-01"] {
    expect parse(shape.replace("?", value)) fails error.Error { status: 400, .. }
  }
}

expect parse("{"not (".repeat(600)}true{")".repeat(600)}") fails error.Error { status: 400, .. }
