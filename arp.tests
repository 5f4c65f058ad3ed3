import codec

// "Who has 10.0.0.2? Tell 10.0.0.1", laid out by hand from RFC 826.
fn sample() -> List<u8> {
  fields = [
    "0001", "0800", "06", "04", "0001", "02005e100001", "0a000001", "000000000000", "0a000002",
  ]
  codec.from_hex(fields.join("")) else panic("the sample is hex")
}

const request = Message {
  operation: :request,
  sender_mac: Mac(0x0200_5e10_0001),
  sender_ip: Ip(0x0a00_0001),
  target_ip: Ip(0x0a00_0002),
}

fn sample_with(at: Size, byte: u8) -> List<u8> {
  var bytes = sample()
  bytes[at] = byte
  bytes
}

test "a message has the standard layout" {
  expect request.encode()[..] == sample()
  expect decode(sample()) == request
  expect decode(sample_with(7, 2)) == Message { ..request, operation: :reply }
}

test "padding and the IEEE 802 hardware type are accepted" {
  expect decode(sample() + List.filled(18, u8(0))) == request
  expect decode(sample_with(1, 6)) == request
}

test "a message that can't be read says why" {
  expect decode(sample()[..each(0..message_size)]) fails :too_short
  expect decode(sample_with(each(0..6), 9)) fails :other_protocol
  expect decode(sample_with(7, 3)) fails :unknown_operation
}

test "a group can't be a message's sender" {
  expect decode(sample_with(8, 0x01)) fails :impossible_sender
  expect decode(sample_with(14, 224)) fails :impossible_sender
}
