import ./helpers { ip, mac, probe, request }

fn audience_of(host_count: Size) -> Audience {
  var audience = Audience.new()
  for host in 0..host_count {
    audience.add(host)
    audience.note_owner(host, ip(host))
  }

  audience
}

test "a broadcast reaches the other hosts that are plugged in" {
  var audience = audience_of(67)
  audience.set_plugged(66, false)
  expect audience.block_count() == 2 and audience.is_plugged(2) and not audience.is_plugged(66)
  expect audience.listeners(0, 64) == u64.max_value() and audience.listeners(1, 64) == 0b010
  audience.set_plugged(66, true)
  expect audience.listeners(1, 0) == 0b111
}

test "a message concerns the owners of its addresses, and those who know its sender" {
  var audience = audience_of(70)
  audience.note_knower(3, ip(1))
  audience.note_knower(4, ip(65))
  question = request(mac(1), ip(1), ip(65))
  expect audience.concerned(0, question) == 0b1010 and audience.concerned(1, question) == 0b10
  expect audience.concerned(0, probe(mac(9), ip(1))) == 0b10
}
