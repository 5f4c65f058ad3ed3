// Which of a wire's hosts are plugged in, and which of them a broadcast may concern.
//
// A message can only change a host, or make it speak, if the host's address is the message's sender
// or target, or if it has an entry for the sender. This keeps a Bloom filter for each of those. A
// bit is never cleared, since a host that's wrongly included only costs the time to ask it.
import ./addresses { Ip }
import ./arp { Message }

// A block has this many hosts, so that a set of them is a u64.
const block_size = 64

const row_bits = 10

// For one hash of an address, the hosts that may have such an address, or an entry for one.
type Row { owners: u64 = 0, knowers: u64 = 0 }

pub type Audience {
  unplugged: List<u64> = [],
  rows: List<Row> = [],  // Each block has 2^row_bits of these.
}

pub fn Audience.new() -> Audience { Audience {} }

// The hosts are added in order, and start out plugged in.
pub fn Audience.add(edit self, host: Size) {
  if host / block_size == @unplugged.size {
    @unplugged.push(0)
    @rows.grow_by(1 << row_bits, Row {})
  }
}

pub fn Audience.set_plugged(edit self, host: Size, is_plugged: Bool) {
  edit unplugged = @unplugged[host / block_size]
  unplugged = if is_plugged { unplugged & ~bit(host) } else { unplugged | bit(host) }
}

pub fn Audience.is_plugged(self, host: Size) -> Bool {
  (@unplugged[host / block_size] & bit(host)) == 0
}

pub fn Audience.note_owner(edit self, host: Size, address: Ip) {
  @rows[row(host / block_size, address)].owners |= bit(host)
}

pub fn Audience.note_knower(edit self, host: Size, neighbor: Ip) {
  @rows[row(host / block_size, neighbor)].knowers |= bit(host)
}

// Visits, in order, the hosts that aren't mere bystanders to a broadcast: the one that it's from,
// those that are unplugged, and those that may react to its message, if it has one.
pub fn Audience.each_exception(self, from: Size, message: Message?, visit: fn(Size)) {
  for block, unplugged in @unplugged {
    var hosts = unplugged | if from / block_size == block { bit(from) } else { 0 }
    if message is some(known) { hosts |= @concerned(block, known) }
    while hosts != 0 {
      visit(block * block_size + hosts.trailing_zeros())
      hosts &= hosts - 1
    }
  }
}

inline fn Audience.concerned(self, block: Size, message: Message) -> u64 {
  // A probe's sender is 0.0.0.0, which is nobody's address and has no entry.
  sender = if message.sender_ip == 0 { Row {} } else { @rows[row(block, message.sender_ip)] }
  sender.owners | sender.knowers | @rows[row(block, message.target_ip)].owners
}

fn bit(host: Size) -> u64 { u64(1) << (host % block_size) }

fn row(block: Size, address: Ip) -> Int {
  (block << row_bits) + Int(address.spread() >> (32 - row_bits))
}
