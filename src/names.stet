// Zone names. There's one spelling of each, so that two probes can't make two zones out of one.
part proofs/names

// In lower case, and without a final dot. The root isn't anyone's child, so it has no ZoneName.
pub type ZoneName { text: Text }

pub ZoneName is Shown {
  fn text(self) -> Text { @text }
}

pub ZoneName is FromText {
  misfit = "must be a domain name in ASCII, such as shop.example.net"

  fn read(text: Str) -> ZoneName? { parse(text) }
}

// These are RFC 1035's limits. 253 characters take 255 bytes on the wire.
const max_name_size = 253
const max_label_size = 63

// Delegations aren't limited to host names: consider _tcp.example.net, or RFC 2317's
// 0/25.2.0.192.in-addr.arpa.
const label_bytes = ascii_set("abcdefghijklmnopqrstuvwxyz0123456789-_/")

fn is_label(label: Str) -> Bool {
  1 <= label.size <= max_label_size and label.bytes.all(byte => label_bytes.has(byte))
}

// A name, or a pattern for names, as a ZoneName would be spelled.
pub fn respelled(written: Str) -> Text { written.trim_suffix(".").lower_ascii() }

// Accepts any case, with or without a final dot.
pub fn parse(written: Str) -> ZoneName? {
  text = respelled(written)
  if text.size > max_name_size or not text.split('.').all(is_label) { return none }
  ZoneName { text }
}

// The canonical form of RFC 4034, 6.2, which is what a DS record's digest covers.
pub fn ZoneName.wire_form(self) -> List<u8> {
  var wire = List<u8>()
  for label in @text.split('.') {
    wire.push(u8(label.size))
    wire.extend(label)
  }

  wire.push(0)
  wire
}

// The labels from the top down, each followed by a dot, as in "net.example.shop.". Sorted by their
// bytes, the keys of a zone and of everything below it are next to each other.
pub fn ZoneName.tree_key(self) -> Text {
  claim result.bytes == flipped(@text) + ['.']

  "{@text.split('.').list().reversed().join(".")}."
}

// The name with its labels in the opposite order.
spec fn flipped(name: [u8]) -> [u8] { name.parts('.').reversed().join(".") }

// A zone is this one, or is below it, exactly when its tree key is at least the first of these and
// less than the second. That's because '/' is the byte after '.'.
pub fn ZoneName.subtree_range(self) -> (Text, Text) {
  claim result.0.bytes == flipped(@text) + ['.'] and result.1.bytes == flipped(@text) + ['/']

  first = @tree_key()
  (copy first, "{first.trim_suffix(".")}/")
}

// README.md's meaning of a suffix.
pub spec fn ZoneName.is_at_or_below(self, top: ZoneName) -> Bool {
  @text == top.text or @text.bytes.ends_with(['.'] + top.text.bytes)
}

// Two zones with one key would share a row, and one would hide the other.
pub proof fn tree_keys_are_unique(a: ZoneName, b: ZoneName) {
  claim (a.tree_key() == b.tree_key()) == (a == b)

  flipping_twice(a.text)  // A name can be read back from its key,
  flipping_twice(b.text)  // and so can the other.
}

pub proof fn range_has_just_the_subtree(top: ZoneName, zone: ZoneName) {
  claim (top.subtree_range().0 <= zone.tree_key() < top.subtree_range().1)
    == zone.is_at_or_below(top)

  range_is_a_prefix(flipped(top.text), flipped(zone.text) + ['.'])
  prefix_is_a_suffix(top.text, zone.text)
}
