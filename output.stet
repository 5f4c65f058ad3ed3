// What a host hands back to its caller.
import ./addresses { Ip, Mac }
import ./arp { message_size }

pub type Output<Packet: Any + Owned> =
  | packet(Mac, Packet)           // Send the caller's packet to this address.
  | arp(Mac, [u8; message_size])  // Send these bytes to this address, with the EtherType 0x0806.
  | dropped(Ip, Packet, DropReason)
  | notice(Notice)

pub type DropReason =
  | unreachable         // The neighbor didn't answer.
  | store_full          // A newer packet pushed it out. See `max_parked`.
  | too_many_inquiries  // Every entry is waiting for an answer. See `max_neighbors`.
  | no_address          // The host has no address, or gave it up while the packet waited.
  | not_a_neighbor      // It was for 0.0.0.0, or for the host itself.
  | rate_limited        // The host couldn't pay for another search. See `search_limit`.
  | crowded_out         // Its search gave way to a newer one. See `search_limit`.
  | forgotten           // `forget_neighbor` was called for its address while it waited.

// News that the caller may want to act on or log.
pub type Notice =
  | address_won(Ip)  // Nobody objected to the probe, so the host can now send.
  | address_refused(Ip, Mac)  // This rival has or wants the address that was being probed.
  | address_defended(Ip, Mac)  // This rival used the host's address, and was told so.
  | address_lost(Ip, Mac)  // A rival used it again within ten seconds, so the host gave it up.
  | neighbor_failed(Ip)  // An inquiry went unanswered.
  | neighbor_moved(Ip, Mac, Mac)  // A stale entry changed from the first owner to the second.
  // The second claimed an address that the host has as the first's. The first is kept.
  | duplicate_claim(Ip, Mac, Mac)

Notice is Shown {
  fn text(self) -> Text {
    match self {
      :address_won(ip) => "now using {ip}"
      :address_refused(ip, rival) => "can't use {ip}, which {rival} claims"
      :address_defended(ip, rival) => "defended {ip} against {rival}"
      :address_lost(ip, rival) => "gave {ip} up to {rival}"
      :neighbor_failed(ip) => "nobody answers for {ip}"
      :neighbor_moved(ip, before, after) => "{ip} moved from {before} to {after}"
      :duplicate_claim(ip, owner, rival) => "{ip} is claimed by both {owner} and {rival}"
    }
  }
}
