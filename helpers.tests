// Times and messages that the tests share.
import ./addresses { Ip, Mac }
import ./arp { Message }
import ./test/common { ip, mac }

pub fn at(elapsed: Duration) -> MonotonicTime { MonotonicTime.distant_past() + 24h + elapsed }

// These are written apart from the package's own, since tests expect them of it.
pub fn request(sender_mac: Mac, sender_ip: Ip, target_ip: Ip) -> Message {
  Message { operation: :request, sender_mac, sender_ip, target_ip }
}

pub fn probe(sender: Mac, address: Ip) -> Message { request(sender, Ip(0), address) }
pub fn announcement(sender: Mac, address: Ip) -> Message { request(sender, address, address) }

// A reply to host 1.
pub fn reply(sender_mac: Mac, sender_ip: Ip) -> Message {
  Message { operation: :reply, sender_mac, sender_ip, target_mac: mac(1), target_ip: ip(1) }
}
