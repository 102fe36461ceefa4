test "a write request has a name and a mode, and its options are ignored" {
  options = each("", "blksize\01428\0tsize\09\0")
  expect parse(concat([[0, 2], "shop.svg\0octet\0", options]))
    == :write_request("shop.svg", "octet")
}

test "a write request that's cut short is malformed" {
  expect parse(concat([[0, 2], each("", "a", "a\0", "a\0octet")])) == :malformed
}

test "a block has up to 512 bytes" {
  body = "x".repeat(each(0, 1, 511, 512))
  expect parse(concat([[0, 3, 1, 2], body])) == :block(258, body)
  expect parse(concat([[0, 3, 1, 2], "x".repeat(513)])) == :malformed
  expect parse([0, 3, 1]) == :malformed
}

test "other packets are known by their opcodes" {
  expect parse([0, 1, 'a', 0]) == :read_request
  expect parse([0, 4, 0, 1]) == :ack
  expect parse([0, 5, 0, 0, 0]) == :error
  expect parse(each("", "\0", "\0\0", "GET /")) == :not_tftp
}

test "an error has its code, and a message that ends with a zero byte" {
  expect error_bytes(:unknown_sender) == concat([[0, 5, 0, 5], "unknown transfer ID\0"])
}
