// DS records and keys, and which DS records match a key (RFC 4034).
import codec
import json { Json }
import sha256
import ./digests
import ./names { ZoneName }

// Written in hex, as in a zone file. It may have any size, because a parent that publishes a digest
// of the wrong size is just what an audit should report.
pub data Digest { bytes: List<u8> }

pub Digest is Shown {
  fn text(self) -> Text { codec.hex(@bytes) }
}

pub Digest is FromText {
  misfit = "must be hex"

  fn read(text: Str) -> Digest? { Digest { bytes: try codec.from_hex(text) } }
}

pub data Ds is Json { key_tag: u16, algorithm: u8, digest_type: u8, digest: Digest }

// What the probe found when it checked the key's signature over the child's DNSKEY records.
pub type Signature = verified | failed | unchecked
pub Signature is Json

// A DNSKEY record. Its public key is written in base64.
pub data Key is Json {
  flags: u16,
  protocol: u8 = 3,
  algorithm: u8,
  public_key: List<u8>,
  signature: Signature,
}

// README.md's definition of a key that resolvers will use.
pub spec fn is_usable(key: Key) -> Bool {
  (key.flags & 256) != 0
    and (key.flags & 128) == 0
    and key.protocol == 3
    and key.public_key.size > 0
}

// What keeps resolvers from using a key (RFC 4034, 2.1, and RFC 5011, 2.1).
pub type Flaw = not_a_zone_key | revoked | wrong_protocol | empty

const zone_key_flag: u16 = 256
const revoke_flag: u16 = 128

pub fn Key.flaws(self) -> List<Flaw> {
  claim result.is_empty() == is_usable(self)

  Flaw.all.filter(flaw => match flaw {
    :not_a_zone_key => (@flags & zone_key_flag) == 0
    :revoked => (@flags & revoke_flag) != 0
    :wrong_protocol => @protocol != 3
    :empty => @public_key.is_empty()
  })
}

// The digest types that can be computed here, with IANA's numbers.
table DigestType | number: u8 {
  sha1           | 1
  sha256         | 2
  sha384         | 4
}

fn DigestType.digest(self, message: [u8]) -> Digest {
  Digest {
    bytes: match self {
      :sha1 => digests.sha1(message)
      :sha256 => copy sha256.sha256(message)[..]
      :sha384 => digests.sha384(message)
    },
  }
}

pub fn Ds.has_known_digest_type(self) -> Bool {
  DigestType.all.any(known => known.number == @digest_type)
}

fn Key.record_data(self) -> List<u8> {
  concat([@flags.be_bytes(), [@protocol, @algorithm], @public_key])
}

const rsa_md5: u8 = 1

// RFC 4034, appendix B.
fn Key.tag(self) -> u16 {
  bytes = @record_data()
  if @algorithm == rsa_md5 {
    return bytes.be16(bytes.size - 3) else panic("it has a header")
  }

  var sum = 0
  for at, byte in bytes {
    sum += if at % 2 == 0 { Int(byte) << 8 } else { Int(byte) }
  }

  u16.wrap(sum + (sum >> 16))
}

// What a DS record's digest covers (RFC 4034, 5.1.4).
fn Key.digested(self, zone: ZoneName) -> List<u8> { zone.wire_form() + @record_data() }

// NOTES.md's definition. The tag and the hashes themselves are only tested.
pub spec fn matches(ds: Ds, key: Key, zone: ZoneName) -> Bool {
  ds.key_tag == key.tag() and ds.algorithm == key.algorithm and match ds.digest_type {
    1 => ds.digest.bytes == digests.sha1(key.digested(zone))
    2 => ds.digest.bytes == sha256.sha256(key.digested(zone))[..]
    4 => ds.digest.bytes == digests.sha384(key.digested(zone))
    else => false
  }
}

// Every DS record that matches this key of `zone`'s: one for each known digest type.
pub fn Key.matching_ds(self, zone: ZoneName) -> List<Ds> {
  claim every ds: Ds { result.has(ds) == matches(ds, self, zone) }

  (key_tag, message) = (@tag(), @digested(zone))
  DigestType.all.map(kind => Ds {
    key_tag,
    algorithm: @algorithm,
    digest_type: kind.number,
    digest: kind.digest(message),
  })
}
