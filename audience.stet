// Which of a wire's hosts are plugged in, and which of them a broadcast may concern.
//
// A message can only change a host, or make it speak, if the host's address is the message's sender
// or target, or if it has an entry for the sender. This keeps a Bloom filter for each of those. A
// bit is never cleared, since a host that's wrongly included only costs the time to ask it.
import ./addresses { Ip }
import ./arp { Message }

// A block has this many hosts, so that a set of them is a u64.
const block_size = 64

const row_bits = 10

// For one hash of an address, the hosts that may have such an address, or an entry for one.
type Row { owners: u64 = 0, entry_holders: u64 = 0 }

pub type Audience {
  unplugged: List<u64> = [],
  rows: List<Row> = [],  // Each block has 2^row_bits of these.
}
  claim @rows.size == @unplugged.size << row_bits
  // Nothing that has been noted is forgotten.
  claim every method {
    every host: Size {
      every ip: Ip {
        (@may_own(host, ip) or not (old self).may_own(host, ip))
          and (@may_have_entry(host, ip) or not (old self).may_have_entry(host, ip))
      }
    }
  }

pub spec fn Audience.may_own(self, host: Int, address: Ip) -> Bool {
  has_bit(@row_for(host / block_size, address).owners, host % block_size)
}

pub spec fn Audience.may_have_entry(self, host: Int, neighbor: Ip) -> Bool {
  has_bit(@row_for(host / block_size, neighbor).entry_holders, host % block_size)
}

pub spec fn Audience.may_concern(self, host: Int, message: Message) -> Bool {
  @may_own(host, message.target_ip)
    or (message.sender_ip != 0
      and (@may_own(host, message.sender_ip) or @may_have_entry(host, message.sender_ip)))
}

spec fn Audience.row_for(self, block: Int, address: Ip) -> Row {
  @rows.get((block << row_bits) + hash_of(address)) else Row {}
}

// The proofs hold for any hash.
spec fn hash_of(address: Ip) -> Int {
  opaque

  claim 0 <= result < 1 << row_bits

  Int(address.spread() >> (32 - row_bits))
}

spec fn has_bit(hosts: u64, n: Int) -> Bool {
  opaque

  0 <= n < block_size and ((hosts >> n) & 1) == 1
}

proof fn zero_has_no_bits(n: Int) {
  about has_bit(0, n)

  claim not has_bit(0, n)
}

inline fn union(a: u64, b: u64) -> u64 {
  claim every n in 0..block_size { has_bit(result, n) == (has_bit(a, n) or has_bit(b, n)) }

  a | b
}

inline fn take_lowest(edit hosts: u64) -> Int {
  require hosts != 0

  claim 0 <= result < block_size
  claim every n in 0..block_size { has_bit(old hosts, n) == (n == result or has_bit(hosts, n)) }

  lowest = hosts.trailing_zeros()
  hosts &= hosts - 1
  lowest
}

pub fn Audience.new() -> Audience { Audience {} }

// The hosts are added in order, and start out plugged in.
pub fn Audience.add(edit self, host: Size) {
  if host / block_size == @unplugged.size {
    @unplugged.push(0)
    @rows.grow_by(1 << row_bits, Row {})
  }
}

pub fn Audience.set_plugged(edit self, host: Size, is_plugged: Bool) {
  edit unplugged = @unplugged[host / block_size]
  unplugged = if is_plugged { unplugged & ~bit(host) } else { unplugged | bit(host) }
}

pub fn Audience.is_plugged(self, host: Size) -> Bool {
  (@unplugged[host / block_size] & bit(host)) == 0
}

pub fn Audience.note_owner(edit self, host: Size, address: Ip) {
  claim @may_own(host, address)

  edit owners = @rows[row(host / block_size, address)].owners
  owners = union(owners, bit(host))
}

pub fn Audience.note_entry(edit self, host: Size, neighbor: Ip) {
  claim @may_have_entry(host, neighbor)

  edit entry_holders = @rows[row(host / block_size, neighbor)].entry_holders
  entry_holders = union(entry_holders, bit(host))
}

// Lists, in order, the hosts that aren't mere bystanders to a broadcast: the one that it's from,
// those that are unplugged, and those that may react to its message, if it has one.
pub fn Audience.list_exceptions(self, from: Size, message: Message?, edit list: List<Size>) {
  claim every host: Size {
    if message is some(heard) and @may_concern(host, heard) { list.has(host) }
  }

  list.clear()
  for block, unplugged in @unplugged {
    var hosts = unplugged | if from / block_size == block { bit(from) } else { 0 }
    if message is some(heard) { hosts = union(hosts, @concerned(block, heard)) }
    while hosts != 0 {
      invariant every host: Size {
        if host / block_size <= block and message is some(heard) and @may_concern(host, heard) {
          list.has(host) or (host / block_size == block and has_bit(hosts, host % block_size))
        }
      }

      lowest = take_lowest(edit hosts)
      list.push(block * block_size + lowest)
    }
  }
}

inline fn Audience.concerned(self, block: Size, message: Message) -> u64 {
  claim every host: Size {
    if host / block_size == block and @may_concern(host, message) {
      has_bit(result, host % block_size)
    }
  }

  // A probe's sender is 0.0.0.0, which is nobody's address and has no entry.
  sender = if message.sender_ip == 0 { Row {} } else { @rows[row(block, message.sender_ip)] }
  union(union(sender.owners, sender.entry_holders), @rows[row(block, message.target_ip)].owners)
}

fn bit(host: Size) -> u64 {
  claim has_bit(result, host % block_size)

  u64(1) << (host % block_size)
}

fn row(block: Size, address: Ip) -> Int {
  claim result == (block << row_bits) + hash_of(address)

  (block << row_bits) + Int(address.spread() >> (32 - row_bits))
}
