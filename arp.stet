// ARP messages for IPv4 on Ethernet (RFC 826), without the Ethernet header.
import ./addresses { Ip, Mac }

must not panic

pub const message_size = 28

const ethernet = 1
const ieee_802 = 6  // Some hosts give this hardware type for the same addresses.
const ipv4 = 0x0800
const address_sizes = 0x0604

pub type Operation = request | reply

pub data Message {
  operation: Operation,
  sender_mac: Mac,
  sender_ip: Ip,  // This is 0.0.0.0 in a probe, whose sender has no address yet.
  target_mac: Mac = Mac(0),
  target_ip: Ip,
}

// Why a message can't be read.
pub type BadMessage = too_short | other_protocol | unknown_operation | impossible_sender

BadMessage is Shown {
  fn text(self) -> Text {
    match self {
      :too_short => "the ARP message has fewer than {message_size} bytes"
      :other_protocol => "the ARP message isn't for IPv4 on Ethernet"
      :unknown_operation => "the ARP message is neither a request nor a reply"
      :impossible_sender => "the ARP message's sender has an address that no host could have"
    }
  }
}

// To believe any other sender would turn one neighbor's packets into everyone's.
pub fn Message.has_possible_sender(self) -> Bool {
  @sender_mac.is_unicast() and (@sender_ip == 0 or @sender_ip.is_unicast())
}

pub fn Message.request(sender_mac: Mac, sender_ip: Ip, target_ip: Ip) -> Message {
  Message { operation: :request, sender_mac, sender_ip, target_ip }
}

// Asks whether anyone has an address that the sender wants, without claiming it (RFC 5227).
pub fn Message.probe(sender: Mac, address: Ip) -> Message {
  Message.request(sender, Ip(0), address)
}

// Tells everyone that the sender is using an address (RFC 5227).
pub fn Message.announcement(sender: Mac, address: Ip) -> Message {
  Message.request(sender, address, address)
}

pub fn Message.is_probe_for(self, address: Ip) -> Bool {
  @operation is :request and @sender_ip == 0 and @target_ip == address
}

// The reply to this request, from the owner of the address that it asks for.
pub fn Message.answer(self, owner: Mac) -> Message {
  Message {
    operation: :reply,
    sender_mac: owner,
    sender_ip: @target_ip,
    target_mac: @sender_mac,
    target_ip: @sender_ip,
  }
}

pub fn Message.encode(self) -> [u8; message_size] {
  var bytes = [u8(0); message_size]
  bytes.store_be16(0, ethernet)
  bytes.store_be16(2, ipv4)
  bytes.store_be16(4, address_sizes)
  bytes.store_be16(6, if @operation is :request { 1 } else { 2 })
  store_mac(edit bytes, 8, @sender_mac)
  bytes.store_be32(14, u32(@sender_ip))
  store_mac(edit bytes, 18, @target_mac)
  bytes.store_be32(24, u32(@target_ip))
  bytes
}

// These say what a message means by RFC 826's layout, and share no code with the decoder.
pub spec fn number_at(bytes: [u8], at: Int, size: Int) -> Int {
  opaque

  if 0 <= at <= at + size <= bytes.size { big_endian(bytes[at..at + size]) } else { 0 }
}

pub spec fn sender_mac_in(bytes: [u8]) -> Int { number_at(bytes, 8, 6) }
pub spec fn sender_ip_in(bytes: [u8]) -> Int { number_at(bytes, 14, 4) }
pub spec fn target_ip_in(bytes: [u8]) -> Int { number_at(bytes, 24, 4) }

// Whether this is a request or a reply for IPv4 on Ethernet, from a sender that could be one host.
pub spec fn is_readable(bytes: [u8]) -> Bool {
  opaque

  bytes.size >= 28
    and number_at(bytes, 0, 2) is 1 | 6
    and number_at(bytes, 2, 2) == 0x0800
    and number_at(bytes, 4, 2) == 0x0604
    and number_at(bytes, 6, 2) is 1 | 2
    and sender_mac_in(bytes) != 0
    and bytes[8] % 2 == 0
    and sender_ip_in(bytes) != 0xffff_ffff
    and not (224 <= bytes[14] < 240)
}

// Bytes after the message are ignored, since Ethernet pads short frames.
pub fn decode(bytes: [u8]) -> Message fails BadMessage {
  claim succeeds == is_readable(bytes)
  claim if succeeds {
    result.has_possible_sender()
      and (result.operation is :request) == (number_at(bytes, 6, 2) == 1)
      and u64(result.sender_mac) == sender_mac_in(bytes)
      and u32(result.sender_ip) == sender_ip_in(bytes)
      and u32(result.target_ip) == target_ip_in(bytes)
  }

  if bytes.size < message_size { fail :too_short }
  hardware = bytes.load_be16(0)
  if hardware != ethernet and hardware != ieee_802 { fail :other_protocol }
  if bytes.load_be16(2) != ipv4 or bytes.load_be16(4) != address_sizes { fail :other_protocol }

  message = Message {
    operation: match bytes.load_be16(6) {
      1 => :request
      2 => :reply
      else => fail :unknown_operation
    },
    sender_mac: Mac.load(bytes, 8),
    sender_ip: Ip(bytes.load_be32(14)),
    target_mac: Mac.load(bytes, 18),
    target_ip: Ip(bytes.load_be32(24)),
  }

  if not message.has_possible_sender() { fail :impossible_sender }
  message
}

fn store_mac(edit bytes: [u8], at: Size, mac: Mac) {
  require at + 6 <= bytes.size

  bytes.store_be16(at, u16(u64(mac) / (1 << 32)))
  bytes.store_be32(at + 2, u32(u64(mac) % (1 << 32)))
}

// This is only here for its claim, that what one host writes is what another reads.
pub fn round_trip(message: Message) -> Message fails BadMessage {
  claim succeeds == message.has_possible_sender()
  claim if succeeds { result == message }

  decode(message.encode())
}
