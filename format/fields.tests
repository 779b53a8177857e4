test "fields read back as they were written" (n: Size, bytes: List<u8>) {
  var out = List<u8>()
  put_size(edit out, n)
  put_bytes(edit out, bytes)

  var reader = Reader.new(out)
  expect reader.size() == n and reader.bytes() == bytes and not reader.has_more()
}

test "a byte string that's cut short is malformed" {
  var reader = Reader.new([5, 1, 2])
  expect reader.bytes() fails Malformed {}
}
