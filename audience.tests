import ./helpers { probe, request }
import ./test/common { ip, mac }

fn audience_of(host_count: Size) -> Audience {
  var audience = Audience.new()
  for host in 0..host_count {
    audience.add(host)
    audience.note_owner(host, ip(host))
  }

  audience
}

fn Audience.exceptions(self, from: Size, message: Message?) -> List<Size> {
  var hosts = List<Size>()
  @list_exceptions(from, message, edit hosts)
  hosts
}

test "a broadcast reaches the other hosts that are plugged in" {
  var audience = audience_of(67)
  audience.set_plugged(66, false)
  expect audience.is_plugged(2) and not audience.is_plugged(66)
  expect audience.exceptions(64, none) == [64, 66]
  audience.set_plugged(66, true)
  expect audience.exceptions(0, none) == [0]
}

test "a message concerns the owners of its addresses, and those with an entry for its sender" {
  var audience = audience_of(70)
  audience.note_entry(3, ip(1))
  audience.note_entry(4, ip(65))
  expect audience.exceptions(9, request(mac(9), ip(1), ip(65))) == [1, 3, 9, 65]
  expect audience.exceptions(9, probe(mac(9), ip(1))) == [1, 9]
}
