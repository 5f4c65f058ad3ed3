// What the programs in this folder share with each other, and with the tests.
import neighbors { Host, Ip, Mac, Settings }

// Host n has the addresses ip(n) and mac(n).
pub fn ip(n: Int) -> Ip { Ip(u32(0x0a00_0000 + n)) }
pub fn mac(n: Int) -> Mac { Mac(u64(0x0200_0000_0000 + n)) }

// Makes a host with mac(1), and ticks it until it has won and announced the address. That moves
// `now` on.
pub fn host_using(address: Ip, settings: Settings, edit now: MonotonicTime) -> Host<Int> {
  var host = Host<Int>.new(mac(1), settings)
  host.claim_address(address, now, _ => {})
  while host.next_deadline() is some(due) {
    now = due
    host.tick(now, _ => {})
  }

  host
}

pub type Operation = request | reply

// An ARP payload from a neighbor whose hardware address ends with its network address. It's written
// by hand, since the package doesn't give its encoder to importers.
pub fn payload(operation: Operation, sender: Ip, target: Ip) -> [u8; 28] {
  var bytes = [u8(0); 28]
  code: u64 = if operation is :request { 1 } else { 2 }
  bytes.store_be64(0, 0x0001_0800_0604_0000 + code)
  bytes.store_be16(8, 0x0200)
  bytes.store_be32(10, u32(sender))
  bytes.store_be32(14, u32(sender))
  bytes.store_be32(24, u32(target))
  bytes
}
