import codec
import sha256

test "the examples of FIPS 180" {
  expect codec.hex(sha1("abc")) == "a9993e364706816aba3e25717850c26c9cd0d89d"
  expect codec.hex(sha384("abc"))
    == "cb00753f45a35e8bb5a03d699ac65007272c32ab0eded163"
      + "1a8b605a43ff5bed8086072ba1e7cc2358baeca134c825a7"
}

// The SHA-256 of the digests of a message of each size, which covers each way of padding.
fn over_all_sizes(digest: fn([u8]) -> List<u8>) -> Text {
  var digests = List<u8>()
  for size in 0..400 {
    digests.extend(digest(List.filled_by(size, i => u8(i % 251))))
  }

  codec.hex(sha256.sha256(digests))
}

test "messages of 0 to 399 bytes get the digests that Python's hashlib gives" {
  expect over_all_sizes(sha1) == "32042e800c49d3736efea04992829b7ce855971e0d0cc4961da370e781acf78b"
  expect over_all_sizes(sha384)
    == "0a558e66eeb3c5f877088dc8ea2b8bbac7815647c7ecba2ddc4ff2e4c06ee590"
}
