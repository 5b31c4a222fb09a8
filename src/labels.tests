// A stand-in for the DS record of key number `tag`.
fn ds(tag: u16, digest_type: u8 = 2) -> Ds {
  Ds { key_tag: tag, algorithm: 13, digest_type, digest: dnssec.Digest { bytes: [] } }
}

fn link(parent: Label, ds_tags: [u16], keys: [(u16, Signature)]) -> Link {
  Link {
    parent,
    ds_records: ds_tags.map(tag => ds(tag)),
    keys: keys.map(((tag, signature)) => ChildKey { matching_ds: [ds(tag)], signature, flaws: [] }),
  }
}

test "a DS record that matches a verified key makes the child secure" {
  expect link(:secure, [1, 2], [(3, :failed), (2, :verified), (1, :unchecked)]).verdict()
    == Verdict {
      label: :secure,
      reason: :validated,
      explanation: "The parent is secure, and DS 2 (algorithm 13, digest type 2) matches a key "
        + "whose signature verified.",
    }
}

test "an orphaned DS record makes the child bogus, even if another matches" {
  expect link(:secure, [1, 2], [(1, :verified)]).verdict() == Verdict {
    label: :bogus,
    reason: :orphaned_ds,
    explanation: "The parent's DS 2 (algorithm 13, digest type 2) matches none of the child's keys. "
      + "Resolvers may still validate the child by DS 1 (algorithm 13, digest type 2).",
  }
}

test "a child with no keys orphans every DS record" {
  expect link(:secure, [1, 2], []).verdict().explanation
    == "The parent's DS 1 (algorithm 13, digest type 2) matches none of the child's keys. "
      + "In all, 2 DS records are orphaned."
}

test "an unknown digest type is named as the cause" {
  expect Link {
    ..link(:secure, [], [(1, :verified)]),
    ds_records: [ds(1, 6)],
  }.verdict().explanation
    == "The parent's DS 1 (algorithm 13, digest type 6) matches none of the child's keys, "
      + "as that digest type can't be checked."
}

test "a verified key that no DS record matches doesn't help" {
  expect link(:secure, [1, 2], [(1, :unchecked), (2, :failed), (3, :verified)]).verdict()
    == Verdict {
      label: :bogus,
      reason: :signature_failed,
      explanation: "No matching key's signature verified: DS 2 (algorithm 13, digest type 2) matches "
        + "a key whose signature failed.",
    }

  expect link(:secure, [1], [(1, :unchecked), (2, :failed), (3, :verified)]).verdict() == Verdict {
    label: :bogus,
    reason: :signature_unchecked,
    explanation: "No matching key's signature verified: DS 1 (algorithm 13, digest type 2) matches "
      + "a key whose signature wasn't checked.",
  }
}

fn Link.with_flaws(take self, at: Int, flaws: [Flaw]) -> Link {
  var changed = self
  changed.keys[at].flaws = flaws
  changed
}

test "if every matched key is unusable, the explanation says all that's wrong with one" {
  expect link(:secure, [1], [(2, :verified), (1, each(Signature.all))])
      .with_flaws(1, Flaw.all)
      .verdict()
    == Verdict {
      label: :bogus,
      reason: :key_unusable,
      explanation: "No matching key is usable: DS 1 (algorithm 13, digest type 2) matches a key "
        + "that lacks the zone key flag and is revoked and has a protocol other than 3 and has an "
        + "empty public key.",
    }
}

test "beside a usable key, an unusable one's signature doesn't count and isn't denied" {
  for (signature, reason, ending) in [
    (Signature.failed, Reason.signature_failed, "failed"),
    (:unchecked, :signature_unchecked, "wasn't checked"),
  ] {
    for ignored in Signature.all {
      verdict =
        link(:secure, [1, 2], [(1, ignored), (2, signature)]).with_flaws(0, [:revoked]).verdict()
      which = if ignored == :verified { "usable matching" } else { "matching" }
      expect verdict.reason == reason
      expect verdict.explanation
        == "No {which} key's signature verified: "
          + "DS 2 (algorithm 13, digest type 2) matches a key whose signature {ending}."
    }
  }
}

test "an orphan's explanation passes over an unusable key for a good one" {
  expect link(:secure, [1, 2, 3], [(1, :verified), (2, :verified)])
    .with_flaws(0, [:revoked])
    .verdict().explanation
    .ends_with("Resolvers may still validate the child by DS 2 (algorithm 13, digest type 2).")
}

test "without DS records, or a secure parent, the keys don't matter" {
  keys: List<(u16, Signature)> = [(1, each(Signature.all))]
  expect link(:secure, [], keys).reason() == :no_ds
  expect link(:insecure, [each(1, 2)], keys).reason() == :parent_insecure
  expect link(:bogus, [each(1, 2)], keys).reason() == :parent_bogus
  expect link(:bogus, [], keys).reason() == :parent_bogus
}

type FewTags = u16 where it < 3

test "the order of the records doesn't change the reason" (
  parent: Label,
  ds_tags: List<FewTags>,
  keys: List<(FewTags, Signature)>,
) {
  (tags, pairs) = (ds_tags.map(tag => u16(tag)), keys.map(((tag, state)) => (u16(tag), state)))
  expect link(parent, tags, pairs).verdict().reason
    == link(parent, tags.reversed(), pairs.reversed()).verdict().reason
}

test "a link is made from a zone's real keys" (key: Key) {
  zone = names.parse("a.net") else panic("that's a name")
  records = key.matching_ds(zone)
  expect (Link(zone, :secure, records, [key]).reason() == :validated)
    == (key.signature == :verified and key.flaws().is_empty())
  other = Key { ..key, public_key: key.public_key + [0] }
  expect Link(zone, :secure, records, [other]).reason() == :orphaned_ds
}

// Whether the operator is told that the zone validates, or that it may despite its orphans.
fn is_vouched_for(key: Key, orphans: [Ds]) -> Bool {
  zone = names.parse("a.net") else panic("that's a name")
  verdict = judge(zone, :secure, key.matching_ds(zone) + orphans, [key])
  verdict.label == :secure or verdict.explanation.contains("may still validate")
}

test "a key vouches for its zone only if resolvers will use it, whatever its other flags" (
  drawn: Key,
) {
  usable = Key {
    ..drawn,
    flags: (drawn.flags | 256) & ~128,
    protocol: 3,
    public_key: drawn.public_key + [0],
    signature: :verified,
  }

  unusable = each(
    Key { ..usable, flags: usable.flags - 256 },
    Key { ..usable, flags: usable.flags + 128 },
    Key { ..usable, protocol: if drawn.protocol == 3 { 2 } else { drawn.protocol } },
    Key { ..usable, public_key: [] },
  )
  orphans: List<Ds> = if each(false, true) { [ds(1)] } else { [] }
  expect is_vouched_for(usable, orphans) and not is_vouched_for(unusable, orphans)
}
