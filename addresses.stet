// The two kinds of address that the package maps between.
import addr

// An IPv4 address, whose first byte is the number's highest.
pub type Ip = distinct u32

// An Ethernet address, whose first byte is the highest of the number's six.
pub type Mac = distinct u64 where u64(it) < 1 << 48

pub fn Ip.of_bytes(a: u8, b: u8, c: u8, d: u8) -> Ip {
  Ip((u32(a) << 24) | (u32(b) << 16) | (u32(c) << 8) | u32(d))
}

// Reads an address such as "10.0.0.1".
pub fn Ip.parse(text: Str) -> Ip? {
  :v4(number) = try addr.parse(text) else return none
  Ip(number)
}

Ip is Shown {
  fn text(self) -> Text { "{addr.Addr.v4(u32(self))}" }
}

// Whether one host could own this address. None can own 0.0.0.0, or a group's address.
pub fn Ip.is_unicast(self) -> Bool {
  claim result == @is_for_one_host()

  self != 0 and @group_mac() is none
}

internal spec fn Ip.is_for_one_host(self) -> Bool {
  0 < u32(self) < 0xe000_0000 or 0xf000_0000 <= u32(self) < 0xffff_ffff
}

// Returns where packets go for the broadcast address or a multicast one (RFC 1112, section 6.4).
pub fn Ip.group_mac(self) -> Mac? {
  claim (result is none) == (self == 0 or @is_for_one_host())

  if self == 0xffff_ffff { return Mac.broadcast() }
  if (u32(self) >> 28) != 0xe { return none }
  Mac(0x0100_5e00_0000 + u64(u32(self) & 0x7f_ffff))
}

// A subnet's consecutive addresses get hashes whose high bits are spread evenly. Of all odd u32s,
// this one's multiples keep furthest apart at their worst. The usual 0x9e3779b9 clumps at a
// million.
internal inline fn Ip.spread(self) -> u32 { u32(self) *% 0x93f8_769b }

pub fn Mac.broadcast() -> Mac { Mac(0xffff_ffff_ffff) }

// Reads six bytes in network order.
internal fn Mac.load(bytes: [u8], at: Size) -> Mac {
  require at + 6 <= bytes.size

  Mac(u64(bytes.load_be16(at)) * (1 << 32) + u64(bytes.load_be32(at + 2)))
}

// Reads an address such as "02:00:5e:10:00:01".
pub fn Mac.parse(text: Str) -> Mac? {
  if text.size != 17 { return none }
  var bytes = [u8(0); 6]
  for index in 0..6 {
    if index > 0 and text[3 * index - 1] != ':' { return none }
    bytes[index] = try u8.of(try text.bytes[3 * index..3 * index + 2].parse_digits(16))
  }

  Mac.load(bytes, 0)
}

Mac is Shown {
  fn text(self) -> Text {
    u64(self).be_bytes()[2..].map(byte => Int(byte).hex(2)).join(":")
  }
}

// Whether one host could have this address. The low bit of the first byte marks a group's.
pub fn Mac.is_unicast(self) -> Bool { self != 0 and ((u64(self) >> 40) & 1) == 0 }
