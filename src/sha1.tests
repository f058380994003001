fn hex_digest(message: [u8]) -> Text { digest(message).map(word => word.hex(8)).join("") }

test "the examples of RFC 3174" {
  expect hex_digest("abc") == "a9993e364706816aba3e25717850c26c9cd0d89d"
  expect hex_digest("abcdbcdecdefdefgefghfghighijhijkijkljklmklmnlmnomnopnopq")
    == "84983e441c3bd26ebaae4aa1f95129e5e54670f1"
  expect hex_digest("a".repeat(1_000_000)) == "34aa973cd4c4daa4f61eeb2bdbad27316534016f"
  expect hex_digest("01234567".repeat(80)) == "dea356a2cddd90c7a7ecedc5ebb563934f460452"
}

// The answer is from Python's hashlib.
test "every size up to four blocks is padded rightly" {
  digests = List.filled_by(257, size => hex_digest(List.filled_by(size, n => u8(n))))
  expect hex_digest(digests.join("")) == "5ce35ea72ed54003a24296b502e870fe93755522"
}
