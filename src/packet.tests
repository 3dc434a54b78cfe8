// Long division by the polynomial, one bit at a time.
fn plain_checksum(payload: u32) -> u32 {
  var rest = payload << 8
  for bit in reverse 8..24 {
    if (rest >> bit) & 1 == 1 { rest ^= u32(0x107) << (bit - 8) }
  }

  rest ^ 0x55
}

test "the checksum is the CRC of every payload" {
  for payload in 0..1 << 16 {
    expect checksum(u32(payload)) == plain_checksum(u32(payload))
  }
}

test "the fields are where the format says" {
  expect encode(0, Command {}) == 0x55
  expect encode(0b100001, Command { throttle: 3, is_changing_lane: true }) >> 8
    == 0b100001_1_000000011
}

test "rails that are stuck low or high command no car" {
  for address in 0..address_count {
    var decoder = Decoder(address)
    expect not decoder.hear(0) and not decoder.hear(0xffffff)
  }
}

test "a car keeps its command until its next intact packet" (command: Command, spark: Spark) {
  var decoder = Decoder(5)
  expect decoder.hear(encode(5, command))
  expect not decoder.hear(encode(4, Command {}))
  expect not decoder.hear(spark.garble(encode(5, Command {})))
  expect decoder.command == command
}
