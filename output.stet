// What a host hands back to its caller.
import ./addresses { Ip, Mac }
import ./arp { Message, message_size }

pub type Output<Packet: Any + Owned> =
  | arp(Mac, [u8; message_size])  // Send these bytes to this address, with the EtherType 0x0806.
  | notice(Notice)

// News that the caller may want to act on or log.
pub type Notice =
  | address_won(Ip)            // Nobody objected to the probe, so the host can now send.
  | address_refused(Ip, Mac)   // This rival has or wants the address that was being probed.
  | address_defended(Ip, Mac)  // This rival used the host's address, and was told so.
  | address_lost(Ip, Mac)      // A rival used it again within ten seconds, so the host gave it up.

Notice is Shown {
  fn text(self) -> Text {
    match self {
      :address_won(ip) => "now using {ip}"
      :address_refused(ip, rival) => "can't use {ip}, which {rival} claims"
      :address_defended(ip, rival) => "defended {ip} against {rival}"
      :address_lost(ip, rival) => "gave {ip} up to {rival}"
    }
  }
}

pub fn request<Packet: Any + Owned>(
  to: Mac,
  sender_mac: Mac,
  sender_ip: Ip,
  target_ip: Ip,
) -> Output<Packet> {
  :arp(to, Message { operation: :request, sender_mac, sender_ip, target_ip }.encode())
}

pub fn reply<Packet: Any + Owned>(sender_mac: Mac, question: Message) -> Output<Packet> {
  answer = Message {
    operation: :reply,
    sender_mac,
    sender_ip: question.target_ip,
    target_mac: question.sender_mac,
    target_ip: question.sender_ip,
  }

  :arp(question.sender_mac, answer.encode())
}
