// The terms that a host's claims are written in. None of this is compiled.
part of neighbors

// All that has gone into the host and come out of it.
internal spec fn Host.record<Packet: Any + Owned>(self) -> Ledger { @resolver.ledger }

internal spec fn Host.has_entry_for<Packet: Any + Owned>(self, ip: Ip) -> Bool {
  @resolver.directory.entries.has(ip)
}

internal spec fn Host.wants<Packet: Any + Owned>(self, ip: Ip) -> Bool {
  @standing() is :probing(address) | :using(address) and address == ip
}

// Whether a message names the host's own address, or comes from a neighbor that has an entry.
internal spec fn Host.is_concerned_by<Packet: Any + Owned>(self, payload: [u8]) -> Bool {
  any ip: Ip {
    (u32(ip) == arp.sender_ip_in(payload) and (@wants(ip) or @has_entry_for(ip)))
      or (u32(ip) == arp.target_ip_in(payload) and @wants(ip))
  }
}

// Whether nothing has changed, and nothing has been put out.
spec fn Host.is_same_as<Packet: Any + Owned>(self, before: Host<Packet>) -> Bool {
  identical(@ownership, before.ownership)
    and @deadline == before.deadline
    and @resolver.is_same_as(before.resolver)
}

// Whether the host uses the address that it was probing for, and an owner had its chance to object.
spec fn Host.has_won_fairly<Packet: Any + Owned>(
  self,
  before: Host<Packet>,
  now: MonotonicTime,
) -> Bool {
  before.standing() is :probing(address)
    and @standing() == :using(address)
    and before.record().probe_times.size == @ownership.probes
    and before.record().probe_times.last() is some(last)
    and now >= last + @ownership.defense_wait
}

// Whether a packet has been taken in, and dealt with as it should be.
spec fn Host.has_taken<Packet: Any + Owned>(
  self,
  to: Ip,
  now: MonotonicTime,
  before: Host<Packet>,
) -> Bool {
  (ticket, earlier) = (before.record().next_ticket(to), before.record().lines)
  @record().issued == before.record().issued + [ticket]
    and if before.standing() is :using(own) {
      if to.is_for_one_host() and to != own { @resolver.has_handled(ticket, now, before.resolver) }
    } else {
      @record().lines == earlier + [Line.dropped(ticket)]
    }
}

// Whether these bytes are a readable message whose sender gives the address as its own.
internal spec fn is_claim_on(address: Ip, payload: [u8]) -> Bool {
  arp.is_readable(payload) and arp.sender_ip_in(payload) == u32(address)
}

spec fn is_request_for(address: Ip, payload: [u8]) -> Bool {
  arp.number_at(payload, 6, 2) == 1 and arp.target_ip_in(payload) == u32(address)
}

spec fn is_reply_to(address: Ip, payload: [u8]) -> Bool {
  arp.number_at(payload, 6, 2) == 2 and arp.target_ip_in(payload) == u32(address)
}

// Whether the host has an address, and this is a readable message that's from neither of its own.
spec fn Host.is_from_another<Packet: Any + Owned>(self, payload: [u8]) -> Bool {
  @standing() is :using(own)
    and arp.is_readable(payload)
    and arp.sender_mac_in(payload) != u64(@mac)
    and arp.sender_ip_in(payload) != u32(own)
}
