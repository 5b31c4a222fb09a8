// The lemmas behind the claims about tree keys.
part of names

proof fn flipping_swaps_halves(a: [u8], b: [u8]) {
  claim flipped(a + ['.'] + b) == flipped(b) + ['.'] + flipped(a)

  reversed_join(a.parts('.'), b.parts('.'))
}

proof fn flipping_one_label(label: [u8]) {
  require not label.has('.')
  claim flipped(label) == label
}

proof fn flipping_twice(name: [u8]) {
  claim flipped(flipped(name)) == name
  decreases name.size

  (label, after) = name.cut('.')
  cut_is(name, '.')
  flipping_one_label(label)
  if after is some(rest) {
    flipping_swaps_halves(label, rest)
    flipping_swaps_halves(flipped(rest), label)
    flipping_twice(rest)
  }
}

// No byte lies between '.' and '/', and a key that differs from the stem is outside both bounds.
proof fn range_is_a_prefix(stem: [u8], key: [u8]) {
  claim (not key.less(stem + ['.']) and key.less(stem + ['/'])) == key.starts_with(stem + ['.'])

  n = min(stem.size, key.size)
  if key[..n] != stem[..n] { less_before(key, stem + ['/'], n) }
}

// One key starts with another exactly when its name ends with the other's labels.
proof fn prefix_is_a_suffix(top: [u8], name: [u8]) {
  claim (flipped(name) + ['.']).starts_with(flipped(top) + ['.'])
    == (name == top or name.ends_with(['.'] + top))

  flipping_twice(top)
  if name.ends_with(['.'] + top) {
    lower = name[..name.size - top.size - 1]
    flipping_swaps_halves(lower, top)
  } else if (flipped(name) + ['.']).starts_with(flipped(top) + ['.']) {
    if flipped(name).size > flipped(top).size {
      lower = flipped(name)[flipped(top).size + 1..]
      flipping_swaps_halves(flipped(top), lower)
    }
  }
}
