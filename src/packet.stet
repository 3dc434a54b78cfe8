// The packets that the controller puts on the rails, one in each tick. A packet has 24 bits:
//
//   23 to 18  the car's address
//   17        the lane change button
//   16 to 8   the throttle
//   7 to 0    a CRC-8 of the other two bytes, with the polynomial x^8 + x^2 + x + 1, XOR 0x55
//
// The XOR keeps silent rails, which read as all zeros, from being a packet for car 0.

pub const address_count = 64
pub const full_throttle = 511

pub type Address = Int where 0 <= it < address_count
pub type Throttle = Int where 0 <= it <= full_throttle
pub type Packet = u32 where it < 1 << 24

pub data Command { throttle: Throttle = 0, is_changing_lane: Bool = false }

pub fn encode(address: Address, command: Command) -> Packet {
  claim is_intact(result)

  payload = u32(address) << 10 | u32(Int(command.is_changing_lane)) << 9 | u32(command.throttle)
  payload << 8 | checksum(payload)
}

fn is_intact(packet: Packet) -> Bool { packet & 0xff == checksum(packet >> 8) }

fn checksum(payload: u32) -> u32 {
  crc_step(crc_step(payload >> 8 & 0xff) ^ (payload & 0xff)) ^ 0x55
}

// Multiplies a byte by x^8. That's the same as multiplying it by x^2 + x + 1, which carries at most
// two bits out of the byte, and those are folded back in the same way.
fn crc_step(byte: u32) -> u32 {
  product = byte ^ byte <<% 1 ^ byte <<% 2
  carry = product >> 8
  (product ^ carry ^ carry <<% 1 ^ carry <<% 2) & 0xff
}

// A spark on dirty rails, which flips some of 8 neighboring bits.
pub data Spark { flips: u8, first_bit: Int } where flips != 0 and 0 <= first_bit <= 16

pub fn Spark.garble(self, packet: Packet) -> Packet {
  claim if is_intact(packet) { not is_intact(result) } by bits

  packet ^ u32(@flips) << @first_bit
}

// The chip in a car. It holds its last command until it gets another.
pub type Decoder { pub readonly address: Address, pub readonly command: Command = Command {} }

pub fn Decoder.new(address: Address) -> Decoder { Decoder { address } }

// Returns whether the packet was obeyed.
pub fn Decoder.hear(edit self, packet: Packet) -> Bool {
  claim @address == old @address

  // What's obeyed is, bit for bit, the packet that gives this car that command.
  claim if result { packet == encode(@address, @command) } else { @command == old @command }

  payload = packet >> 8
  if not is_intact(packet) or payload >> 10 != u32(@address) { return false }
  @command = Command { throttle: Int(payload & 0x1ff), is_changing_lane: payload & 0x200 != 0 }
  true
}

// Hears a packet that was sent to this car on clean rails, without going through its bits.
pub fn Decoder.hear_clearly(edit self, command: Command) {
  claim @address == old @address
  claim @command == command_after(old self, encode(@address, command))

  @command = command
}

// What a decoder's command is after it has heard a packet.
fn command_after(decoder: Decoder, packet: Packet) -> Command {
  var after = decoder
  _ = after.hear(packet)
  after.command
}

pub proof fn only_the_addressed_car_obeys(decoder: Decoder, address: Address, command: Command) {
  claim command_after(decoder, encode(address, command))
    == if address == decoder.address { command } else { decoder.command }
}

// No spark can turn a packet into another command, or into one for another car.
pub proof fn no_car_obeys_a_garbled_packet(
  decoder: Decoder,
  address: Address,
  command: Command,
  spark: Spark,
) {
  claim command_after(decoder, spark.garble(encode(address, command))) == decoder.command
}
