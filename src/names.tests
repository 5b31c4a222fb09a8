pub fn zone(text: Str) -> ZoneName { parse(text) else panic("the test's zone name is invalid") }

test "a name has one spelling" {
  expect zone(each("shop.example.net", "Shop.EXAMPLE.net", "shop.example.net.")).text
    == "shop.example.net"
}

test "what isn't a name is refused" {
  expect parse(each("", ".", "..", "a..b", ".a", "a..", "a b", "*.a", "é.net", "a\\.b", "=1"))
    is none
}

test "a name may be as long as DNS allows" {
  label = "a".repeat(63)
  expect zone("{label}.{label}.{label}.{"b".repeat(61)}.").wire_form().size == 255
  expect parse("{label}.{label}.{label}.{"b".repeat(62)}") is none
  expect parse("{label}a.net") is none
}

expect zone("A.bc.").wire_form() == [1, 'a', 2, 'b', 'c', 0]
expect zone("0/25.2.0.192.in-addr.arpa").tree_key() == "arpa.in-addr.192.0.2.0/25."

// These differ by the bytes on either side of '.'.
const near_labels: List<Text> = ["a", "a-", "a/", "a0", "aa"]

type Pick = Int where 0 <= it < 5
type Picks = List<Pick> where 1 <= it.size <= 3

fn name_of(picks: Picks) -> Text { picks.map(pick => near_labels[pick]).join(".") }

test "a subtree's range has just the zones at or below its top" (top: Picks, other: Picks) {
  (first, after) = zone(name_of(top)).subtree_range()
  for name in [name_of(other), "{name_of(other)}.{name_of(top)}", "a{name_of(top)}"] {
    is_under = name == name_of(top) or name.ends_with(".{name_of(top)}")
    expect (first <= zone(name).tree_key() < after) == is_under
  }
}
