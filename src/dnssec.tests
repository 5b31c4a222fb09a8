fn zone(text: Str) -> ZoneName {
  names.parse(text) else panic("the test's zone name is invalid")
}

fn key(flags: u16, algorithm: u8, base64: Str) -> Key {
  public_key = codec.from_base64(base64) else panic("the test's key is invalid")
  Key { flags, algorithm, public_key, signature: :verified }
}

fn ds(key_tag: u16, algorithm: u8, digest_type: u8, hex: Str) -> Ds {
  Ds { key_tag, algorithm, digest_type, digest: Digest.read(hex) else panic("it isn't hex") }
}

fn rfc_4034_key() -> Key {
  key(
    256,
    5,
    "AQOeiiR0GOMYkDshWoSKz9XzfwJr1AYtsmx3TGkJaNXVbfi/2pHm822aJ5iI9BMzNXxeYCmZDRD99WYwYqUSdjMm"
      + "mAphXdvxegXd/M5+X7OrzKBaMbCVdFLUUh6DhweJBjEVv5f2wwjM9XzcnOf+EPbtG9DMBmADjFDc2w/rljwvFw==",
  )
}

const rfc_4034_digest: Str = "2BB183AF5F22588179A53B0A98631FAD1A292118"

test "the SHA-1 example of RFC 4034 and the SHA-256 example of RFC 4509 match" {
  records = rfc_4034_key().matching_ds(zone("DSKEY.example.com."))
  expect records.has(ds(60485, 5, 1, rfc_4034_digest))
  expect records.has(
    ds(60485, 5, 2, "D4B7D520E7BB5F0F67674A0CCEB1E3E0614B93C4F9E99B8383F6A1E4469DA50A")
  )
}

test "the SHA-384 example of RFC 6605 matches" {
  public_key = "xKYaNhWdGOfJ+nPrL8/arkwf2EY3MDJ+SErKivBVSum1w/egsXvSADtNJhyem5RC"
    + "OpgQ6K8X1DRSEkrbYQ+OB+v8/uX45NBwY8rp65F6Glur8I/mlVNgF6W/qTI37m40"
  digest = "72d7b62976ce06438e9c0bf319013cf801f09ecc84b8d7e9"
    + "495f27e305c6a9b0563a9b5f4d288405c3008a946df983d6"
  expect key(257, 14, public_key).matching_ds(zone("example.net")).has(ds(10771, 14, 4, digest))
}

test "a DS record that's wrong in any one part doesn't match" {
  wrong = each(
    ds(60486, 5, 1, rfc_4034_digest),
    ds(60485, 8, 1, rfc_4034_digest),
    ds(60485, 5, 3, rfc_4034_digest),
    ds(60485, 5, 1, rfc_4034_digest.replace("2118", "2119")),
    ds(60485, 5, 1, rfc_4034_digest.replace("2118", "")),
    ds(60485, 5, 1, ""),
  )
  expect not rfc_4034_key().matching_ds(zone("dskey.example.com")).has(wrong)
}

test "a DS record doesn't match its key in another zone, or once the key is revoked" {
  record = ds(60485, 5, 1, rfc_4034_digest)
  expect not rfc_4034_key().matching_ds(zone("other.example.com")).has(record)
  expect not Key { ..rfc_4034_key(), flags: 384 }.matching_ds(zone("dskey.example.com")).has(record)
}

test "an RSA/MD5 key's tag is taken from the end of its modulus" {
  expect key(257, 1, codec.base64([1, 3, 0xaa, 0x12, 0x34, 0x56])).tag() == 0x1234
}

test "any key has a DS record of each known type" (any_key: Key) {
  expect any_key.matching_ds(zone("a.net")).map(record => record.digest.bytes.size) == [20, 32, 48]
}
