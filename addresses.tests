test "addresses are written in the usual way" {
  expect Ip.parse("192.168.0.1") == Ip.of_bytes(192, 168, 0, 1)
  expect "{Ip(0xc0a8_0001)}" == "192.168.0.1"
  expect Mac.parse("02:00:5E:10:00:ff") == Mac(0x0200_5e10_00ff)
  expect "{Mac(0x0200_5e10_00ff)}" == "02:00:5e:10:00:ff"
}

test "an address reads back from its text" (ip: Ip, mac: Mac) {
  expect Ip.parse("{ip}") == ip
  expect Mac.parse("{mac}") == mac
}

test "text that isn't an address is refused" {
  expect Ip.parse(each("", "10.0.0", "10.0.0.256", "::1")) is none
  expect Mac.parse(each("", "02:00:5e:10:00", "02:00:5e:10:00:fg", "2:000:5e:10:00:01")) is none
}

test "a group's address has a fixed hardware address" {
  expect Ip.of_bytes(255, 255, 255, 255).group_mac() == Mac.broadcast()
  expect Ip.of_bytes(224, 0, 0, 251).group_mac() == Mac(0x0100_5e00_00fb)
  expect Ip.of_bytes(239, 255, 255, 250).group_mac() == Mac(0x0100_5e7f_fffa)
  expect Ip.of_bytes(each(223, 240), 0, 0, 1).is_unicast()
}

test "no host has a zero address or a group's" {
  expect not Ip(each(0, 0xe000_0001, 0xffff_ffff)).is_unicast()
  expect not Mac(each(0, 0x0100_5e00_00fb, 0xffff_ffff_ffff)).is_unicast()
  expect Mac(0x0200_0000_0001).is_unicast()
}
