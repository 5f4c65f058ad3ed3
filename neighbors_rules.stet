// The terms that a host's claims are written in. None of this is compiled.
part of neighbors

// All that has gone into the host and come out of it.
internal spec fn Host.record<Packet: Any + Owned>(self) -> Ledger { @resolver.ledger }

internal spec fn Host.has_entry_for<Packet: Any + Owned>(self, ip: Ip) -> Bool {
  @resolver.directory.entries.has(ip)
}

internal spec fn Host.wants<Packet: Any + Owned>(self, ip: Ip) -> Bool {
  @standing() is :probing(address) | :using(address) and address == ip
}

// Whether a message names the host's own address, or comes from a neighbor that has an entry.
internal spec fn Host.is_concerned_by<Packet: Any + Owned>(self, payload: [u8]) -> Bool {
  any ip: Ip {
    (u32(ip) == arp.sender_ip_in(payload) and (@wants(ip) or @has_entry_for(ip)))
      or (u32(ip) == arp.target_ip_in(payload) and @wants(ip))
  }
}

// Whether nothing has changed, and nothing has been put out.
spec fn Host.is_same_as<Packet: Any + Owned>(self, before: Host<Packet>) -> Bool {
  identical(@ownership, before.ownership)
    and @deadline == before.deadline
    and @resolver.is_same_as(before.resolver)
}

// Whether the host uses the address that it was probing for, and an owner had its chance to object.
spec fn Host.has_won_fairly<Packet: Any + Owned>(
  self,
  before: Host<Packet>,
  now: MonotonicTime,
) -> Bool {
  before.standing() is :probing(address)
    and @standing() == :using(address)
    and before.record().probe_times.size == @ownership.probes
    and before.record().probe_times.last() is some(last)
    and now >= last + @ownership.defense_wait
}

// Whether a packet has been taken in, and dealt with as it should be.
spec fn Host.has_taken<Packet: Any + Owned>(
  self,
  to: Ip,
  now: MonotonicTime,
  before: Host<Packet>,
) -> Bool {
  (ticket, earlier) = (before.record().next_ticket(to), before.record().lines)
  @record().issued == before.record().issued + [ticket]
    and if before.standing() is :using(own) {
      if to.is_for_one_host() and to != own { @resolver.has_handled(ticket, now, before.resolver) }
    } else {
      @record().lines == earlier + [Line.dropped(ticket)]
    }
}

// The rest are the terms of `receive`.

// Whether these bytes are a readable message whose sender gives the address as its own.
internal spec fn is_claim_on(address: Ip, payload: [u8]) -> Bool {
  arp.is_readable(payload) and arp.sender_ip_in(payload) == u32(address)
}

spec fn is_request_for(address: Ip, payload: [u8]) -> Bool {
  arp.number_at(payload, 6, 2) == 1 and arp.target_ip_in(payload) == u32(address)
}

// The addresses that a readable message gives as its sender's.
spec fn sender_in(payload: [u8]) -> Station? {
  if not arp.is_readable(payload) { return none }
  (mac, ip) = (arp.sender_mac_in(payload), arp.sender_ip_in(payload))
  if 0 <= mac < 1 << 48 and 0 <= ip < 1 << 32 {
    Station { mac: Mac(u64(mac)), ip: Ip(u32(ip)) }
  } else {
    none
  }
}

// The sender, if the host has an address and the message is from neither of its own.
spec fn Host.neighbor_in<Packet: Any + Owned>(self, payload: [u8]) -> Station? {
  sender = try sender_in(payload)
  if @standing() is :using(own) and sender.mac != @mac and sender.ip != own { sender } else { none }
}

// The sender's address, if this is a request for the one that the host is using.
spec fn Host.asker_in<Packet: Any + Owned>(self, payload: [u8]) -> Ip? {
  if @standing() is :using(own) and is_request_for(own, payload) {
    sender_in(payload)?.ip
  } else {
    none
  }
}

// Whether this is a reply to the address that the host is using.
spec fn Host.is_answered_by<Packet: Any + Owned>(self, payload: [u8]) -> Bool {
  @standing() is :using(own)
    and arp.number_at(payload, 6, 2) == 2
    and arp.target_ip_in(payload) == u32(own)
}

// Any word from a host that it has the address ends the probe.
spec fn Host.is_refused_by<Packet: Any + Owned>(self, payload: [u8]) -> Bool {
  @standing() is :probing(address) and is_claim_on(address, payload)
}

// A neighbor's request for the host's address is answered. A probe is, whoever it's from.
spec fn Host.owes_answer_to<Packet: Any + Owned>(self, payload: [u8]) -> Bool {
  @asker_in(payload) is some(asker) and (asker == 0 or @neighbor_in(payload) is not none)
}

// Whether the host has kept its address, and the first thing that it put out is a reply to the
// sender.
spec fn Host.has_answered<Packet: Any + Owned>(self, payload: [u8], before: Host<Packet>) -> Bool {
  before.standing() is :using(own)
    and @standing() == :using(own)
    and @record().lines.get(before.record().lines.size) is some(:arp(to, answer))
    and answer.operation is :reply
    and (answer.sender_mac, answer.sender_ip) == (@mac, own)
    and sender_in(payload) == Station { mac: to, ip: answer.target_ip }
}

// Whether no packet is still waiting for this neighbor, and none has been dropped.
spec fn Host.has_sent_all_for<Packet: Any + Owned>(
  self,
  neighbor: Ip,
  before: Host<Packet>,
) -> Bool {
  @record().drop_count() == before.record().drop_count()
    and every ticket in @record().owed { ticket.to != neighbor }
}

// Whether the only new claim to an address on record is the one that the payload really makes.
spec fn Host.has_only_heard<Packet: Any + Owned>(
  self,
  payload: [u8],
  before: Host<Packet>,
) -> Bool {
  every ip: Ip {
    every mac: Mac {
      if @record().heard.has((ip, mac)) and not before.record().heard.has((ip, mac)) {
        sender_in(payload) == Station { mac, ip }
      }
    }
  }
}
