// The rule that labels a child from a single observation, and the words that explain it.
import json { Json }
import sql { Row }
import ./dnssec { Ds, Flaw, Key, Signature }
import ./names { ZoneName }

// A parent's own status is one of these too.
pub type Label = secure | insecure | bogus
pub Label is Json
pub Label is Row

pub table Reason      | label: Label {
  validated           | :secure
  parent_insecure     | :insecure
  no_ds               | :insecure
  parent_bogus        | :bogus
  orphaned_ds         | :bogus
  signature_failed    | :bogus
  signature_unchecked | :bogus
  key_unusable        | :bogus
}

pub Reason is Json
pub Reason is Row

pub data Verdict { label: Label, reason: Reason, explanation: Text }

// The verdict on the records that a probe posted.
pub fn judge(zone: ZoneName, parent: Label, ds_records: [Ds], keys: [Key]) -> Verdict {
  spec has_orphan = any ds in ds_records {
    every key in keys { not dnssec.matches(ds, key, zone) }
  }

  spec has_good_ds = any ds in ds_records {
    any key in keys {
      dnssec.matches(ds, key, zone) and dnssec.is_usable(key) and key.signature == :verified
    }
  }

  claim (result.label == :secure) == (parent == :secure and has_good_ds and not has_orphan)
  claim (result.label == :insecure)
    == (parent == :insecure or (parent == :secure and ds_records.is_empty()))
  claim (result.reason == :orphaned_ds) == (parent == :secure and has_orphan)
  claim result.label == result.reason.label

  // The harm: a zone passes the audit on the strength of a key that resolvers won't use.
  claim if result.label == :secure {
    any key in keys {
      dnssec.is_usable(key)
        and key.signature == :verified
        and any ds in ds_records { dnssec.matches(ds, key, zone) }
    }
  }

  // So the claims about a link's reason are about this one too.
  claim result == Link(zone, parent, ds_records, keys).verdict()

  Link(zone, parent, ds_records, keys).verdict()
}

// All that the rule needs to know of a key. Hashing each key once, up front, keeps the work small
// even if many keys share a tag.
data ChildKey { matching_ds: List<Ds>, signature: Signature, flaws: List<Flaw> }

// The link in the chain of trust from a parent to its child.
type Link { parent: Label, ds_records: List<Ds>, keys: List<ChildKey> }

fn Link.new(zone: ZoneName, parent: Label, ds_records: [Ds], keys: [Key]) -> Link {
  claim result.parent == parent and result.ds_records == ds_records
  claim result.keys.size == keys.size
  claim every at, key in keys {
    result.keys[at].signature == key.signature
      and result.keys[at].matching_ds == key.matching_ds(zone)
      and result.keys[at].flaws.is_empty() == dnssec.is_usable(key)
  }

  Link {
    parent,
    ds_records,
    keys: keys.map(key => ChildKey {
      matching_ds: key.matching_ds(zone),
      signature: key.signature,
      flaws: key.flaws(),
    }),
  }
}

// ## The rule
// The claims' terms are SPEC.md's and README.md's, and share no code with what they check.

// A good key is usable, and its signature verified.
spec fn some_ds_matches_a_good_key(link: Link) -> Bool {
  any ds in link.ds_records {
    any key in link.keys {
      key.matching_ds.has(ds) and key.flaws.size == 0 and key.signature == :verified
    }
  }
}

spec fn some_ds_matches_no_key(link: Link) -> Bool {
  any ds in link.ds_records {
    every key in link.keys { not key.matching_ds.has(ds) }
  }
}

// What a reason tells an operator. Only one of these is true of any link.
spec fn is_true_of(reason: Reason, link: Link) -> Bool {
  is_signed = link.parent == :secure and link.ds_records.size > 0
  every_ds_matches = is_signed and not some_ds_matches_no_key(link)
  match reason {
    :parent_insecure => link.parent == :insecure
    :parent_bogus => link.parent == :bogus
    :no_ds => link.parent == :secure and link.ds_records.size == 0
    :orphaned_ds => is_signed and some_ds_matches_no_key(link)
    :key_unusable => every_ds_matches and every key in link.keys { not counts(key, link) }
    :validated => every_ds_matches and some_ds_matches_a_good_key(link)
    :signature_failed => every_ds_matches
      and not some_ds_matches_a_good_key(link)
      and any key in link.keys { counts(key, link) and key.signature == :failed }
    :signature_unchecked => every_ds_matches
      and (any key in link.keys { counts(key, link) })
      and every key in link.keys {
        if counts(key, link) { key.signature == :unchecked }
      }
  }
}

// A key's signature counts if the key is usable, and a DS record matches it.
spec fn counts(key: ChildKey, link: Link) -> Bool {
  key.flaws.size == 0 and any ds in link.ds_records { key.matching_ds.has(ds) }
}

fn Link.verdict(self) -> Verdict {
  claim (result.label == :secure)
    == (@parent == :secure
      and some_ds_matches_a_good_key(self)
      and not some_ds_matches_no_key(self))
  claim (result.label == :insecure)
    == (@parent == :insecure or (@parent == :secure and @ds_records.is_empty()))
  claim if @parent == :secure and some_ds_matches_no_key(self) {
    result.label == :bogus and result.reason == :orphaned_ds
  }

  claim every reason: Reason { (result.reason == reason) == is_true_of(reason, self) }

  // The harm: a zone that resolvers would reject is left out of the bogus ones. They reject a zone
  // below a bogus parent, and one whose secure parent says it's signed when nothing verifies.
  claim if @parent == :bogus { result.label == :bogus }
  claim if @parent == :secure
      and @ds_records.size > 0
      and @keys.all(key => key.signature != :verified) {
    result.label == :bogus
  }

  // The harm: an operator is sent to mend a signature, when the probe saw none fail.
  claim if @keys.all(key => key.signature != :failed) { result.reason != :signature_failed }

  // A panic would refuse the observation, and leave its zone with an old label.
  claim never panics

  reason = @reason()
  Verdict { label: reason.label, reason, explanation: @explain(reason) }
}

fn Link.reason(self) -> Reason {
  match @parent {
    :insecure => return :parent_insecure
    :bogus => return :parent_bogus
    :secure => {}
  }

  if @ds_records.is_empty() { return :no_ds }
  if @ds_records.any(ds => @is_orphaned(ds)) { return :orphaned_ds }
  if @first_ds_with(:verified) is not none { return :validated }
  if @first_ds_with(:failed) is not none { return :signature_failed }
  if @first_ds_with(:unchecked) is not none { :signature_unchecked } else { :key_unusable }
}

fn Link.is_orphaned(self, ds: Ds) -> Bool { not @keys.any(key => key.matching_ds.has(ds)) }

// The first DS record that matches a usable key whose signature is in this state.
fn Link.first_ds_with(self, signature: Signature) -> Ds? {
  @ds_records.first_where(
    ds => @keys.any(
      key => key.flaws.is_empty() and key.signature == signature and key.matching_ds.has(ds)
    )
  )
}

// ## Explanations

fn Link.explain(self, reason: Reason) -> Text {
  proved require is_true_of(reason, self)

  match reason {
    :validated => "The parent is secure, and {@describe_match(:verified)} whose signature verified."
    :parent_insecure => "The parent is insecure, so no chain of trust reaches the child."
    :no_ds => "The parent is secure, but has no DS records for the child."
    :parent_bogus => "The parent is bogus, so nothing below it can validate."
    :orphaned_ds => @explain_orphans()
    :key_unusable => @explain_unusable()
    :signature_failed => "{@none_verified()}: {@describe_match(:failed)} whose signature failed."
    :signature_unchecked =>
      "{@none_verified()}: {@describe_match(:unchecked)} whose signature wasn't checked."
  }
}

fn describe(ds: Ds) -> Text {
  "DS {ds.key_tag} (algorithm {ds.algorithm}, digest type {ds.digest_type})"
}

fn Link.describe_match(self, signature: Signature) -> Text {
  ds = @first_ds_with(signature) else panic("the reason says that there's such a record")
  "{describe(ds)} matches a key"
}

// The signature of an unusable key may have verified, though it doesn't count.
fn Link.none_verified(self) -> Str {
  if @keys.any(
    key => key.signature == :verified and @ds_records.any(ds => key.matching_ds.has(ds))
  ) {
    return "No usable matching key's signature verified"
  }

  "No matching key's signature verified"
}

table describe_flaw(flaw: Flaw) -> Str {
  :not_a_zone_key => "lacks the zone key flag"
  :revoked        => "is revoked"
  :wrong_protocol => "has a protocol other than 3"
  :empty          => "has an empty public key"
}

fn Link.explain_unusable(self) -> Text {
  ds = @ds_records.first() else panic("the reason says that there's a DS record")
  key = @keys.first_where(key => key.matching_ds.has(ds)) else panic("it isn't orphaned")
  flaws = key.flaws.map(describe_flaw).join(" and ")
  "No matching key is usable: {describe(ds)} matches a key that {flaws}."
}

fn Link.explain_orphans(self) -> Text {
  orphans = @ds_records.filter(ds => @is_orphaned(ds))
  first = orphans.first() else panic("the reason says that there's an orphan")
  var text = "The parent's {describe(first)} matches none of the child's keys"
  if not first.has_known_digest_type() { text.add(", as that digest type can't be checked") }
  text.add(".")
  if orphans.size > 1 { text.add(" In all, {orphans.size} DS records are orphaned.") }
  if @first_ds_with(:verified) is some(good) {
    text.add(" Resolvers may still validate the child by {describe(good)}.")
  }

  text
}
