// Everything that a host puts out goes through its ledger, which keeps a record for the proofs.
// The record is proof-only, so it takes no memory and no time.
//
// No other module calls `emit`, which test/one_way_out.sh checks.
import ./addresses { Ip, Mac }
import ./arp { Message }
import ./output { DropReason, Notice, Output }

// A proof can't keep a packet, which may be one that can't be copied. So each gets a ticket, whose
// number is how many packets were handed over before it.
pub spec data Ticket { number: Int, to: Ip }

// Only this module can make a parcel or open one, so a packet can't be parted from its ticket.
pub type Parcel<Packet: Any + Owned> {
  pub readonly packet: Packet,
  pub readonly ticket: ProofOnly<Ticket>,
}

// One call of `emit`.
pub spec type Line = sent(Ticket, Mac) | dropped(Ticket) | arp(Mac, Message) | notice(Notice)

pub type Ledger {
  pub readonly issued: ProofOnly<List<Ticket>> = proof_only([]),
  pub readonly lines: ProofOnly<List<Line>> = proof_only([]),
}

pub fn Ledger.new() -> Ledger { Ledger {} }

pub spec fn Ledger.next_ticket(self, to: Ip) -> Ticket { Ticket { number: @issued.size, to } }

// Takes in a packet from the host's caller.
pub inline fn Ledger.accept<Packet: Any + Owned>(
  edit self,
  to: Ip,
  take packet: Packet,
) -> Parcel<Packet> {
  parcel = Parcel { packet, ticket: proof_only(@next_ticket(to)) }
  @issued = proof_only(@issued + [parcel.ticket])
  parcel
}

pub inline fn Ledger.send<Packet: Any + Owned>(
  edit self,
  mac: Mac,
  take parcel: Parcel<Packet>,
  emit: fn(take Output<Packet>),
) {
  @lines = proof_only(@lines + [Line.sent(parcel.ticket, mac)])
  emit(:packet(mac, take parcel.packet))
}

pub inline fn Ledger.drop<Packet: Any + Owned>(
  edit self,
  to: Ip,
  take parcel: Parcel<Packet>,
  reason: DropReason,
  emit: fn(take Output<Packet>),
) {
  @lines = proof_only(@lines + [Line.dropped(parcel.ticket)])
  emit(:dropped(to, take parcel.packet, reason))
}

pub inline fn Ledger.speak<Packet: Any + Owned>(
  edit self,
  to: Mac,
  message: Message,
  emit: fn(take Output<Packet>),
) {
  @lines = proof_only(@lines + [Line.arp(to, message)])
  emit(:arp(to, message.encode()))
}

pub inline fn Ledger.notify<Packet: Any + Owned>(
  edit self,
  notice: Notice,
  emit: fn(take Output<Packet>),
) {
  @lines = proof_only(@lines + [Line.notice(notice)])
  emit(:notice(notice))
}
