// The lemmas behind the claims about tree keys.
part of names

proof fn joining_two_lists(a: [[u8]], b: [[u8]]) {
  require a.size > 0, b.size > 0
  claim (a + b).join(".") == a.join(".") + ['.'] + b.join(".")
}

proof fn flipping_swaps_halves(a: [u8], b: [u8]) {
  claim flipped(a + ['.'] + b) == flipped(b) + ['.'] + flipped(a)

  parts_join(a, '.', b)
  reversed_join(a.parts('.'), b.parts('.'))
  joining_two_lists(b.parts('.').reversed(), a.parts('.').reversed())
}

proof fn flipping_one_label(label: [u8]) {
  require not label.has('.')
  claim flipped(label) == label

  parts_one(label, '.')
}

proof fn flipping_twice(name: [u8]) {
  claim flipped(flipped(name)) == name
  decreases name.size

  (label, after) = name.cut('.')
  cut_is(name, '.')
  flipping_one_label(label)
  if after is some(rest) {
    flipping_swaps_halves(label, rest)
    flipping_swaps_halves(flipped(rest), label)
    flipping_twice(rest)
  }
}

proof fn range_is_a_prefix(stem: [u8], key: [u8]) {
  claim (not key.less(stem + ['.']) and key.less(stem + ['/'])) == key.starts_with(stem + ['.'])

  n = min(stem.size, key.size)
  if key[..n] == stem[..n] {
    less_past(key, stem + ['.'], n)
    less_past(key, stem + ['/'], n)
    if key.starts_with(stem + ['.']) { less_past(key, stem + ['.'], n + 1) }
  } else {
    less_before(key, stem + ['.'], n)
    less_before(key, stem + ['/'], n)
  }
}

proof fn prefix_is_a_suffix(top: [u8], name: [u8]) {
  claim (flipped(name) + ['.']).starts_with(flipped(top) + ['.'])
    == (name == top or name.ends_with(['.'] + top))

  flipping_twice(top)
  flipping_twice(name)
  if name.ends_with(['.'] + top) {
    lower = name[..name.size - top.size - 1]
    prove name == lower + ['.'] + top
    flipping_swaps_halves(lower, top)
  } else if (flipped(name) + ['.']).starts_with(flipped(top) + ['.']) {
    if flipped(name).size > flipped(top).size {
      lower = flipped(name)[flipped(top).size + 1..]
      prove flipped(name) == flipped(top) + ['.'] + lower
      flipping_swaps_halves(flipped(top), lower)
    } else {
      prove flipped(name) == flipped(top)
    }
  }
}
