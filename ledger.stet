// Everything that a host puts out goes through its ledger, which keeps a record for the proofs.
// The record is proof-only, so it takes no memory and no time. Each `proved require` here is a rule
// that every output is proved to keep.
//
// No other module calls `emit`, which test/one_way_out.sh checks.
import ./addresses { Ip, Mac }
import ./arp { Message }
import ./output { DropReason, Notice, Output }
import ./ownership { Standing }

// A proof can't keep a packet, which may be one that can't be copied. So each gets a ticket, whose
// number is how many packets were handed over before it.
pub spec data Ticket { number: Int, to: Ip }

// Only this module can make a parcel or open one, so a packet can't be parted from its ticket.
pub type Parcel<Packet: Any + Owned> {
  pub readonly packet: Packet,
  pub readonly ticket: ProofOnly<Ticket>,
}

// One call of `emit`.
pub spec type Line = sent(Ticket, Mac) | dropped(Ticket) | arp(Mac, Message) | notice(Notice)

pub type Ledger {
  pub readonly issued: ProofOnly<List<Ticket>> = proof_only([]),
  pub readonly owed: ProofOnly<List<Ticket>> = proof_only([]),
  pub readonly returned: ProofOnly<List<Ticket>> = proof_only([]),
  pub readonly lines: ProofOnly<List<Line>> = proof_only([]),

  // This follows the host's own.
  pub readonly standing: ProofOnly<Standing> = proof_only(:no_address),

  // When each probe was broadcast, since the host last claimed an address.
  pub readonly probe_times: ProofOnly<List<MonotonicTime>> = proof_only([]),

  // The addresses that each message which was received gave as its sender's.
  pub readonly heard: ProofOnly<SpecSet<(Ip, Mac)>> = proof_only(SpecSet<(Ip, Mac)>()),

  // Each neighbor that has been asked for and not heard from, and when that question runs out.
  pub readonly questions: ProofOnly<SpecMap<Ip, MonotonicTime>> =
    proof_only(SpecMap<Ip, MonotonicTime>()),

  // When the last question was asked, and whether one was ever asked at an earlier time than the
  // one before it. Only a caller whose clock isn't monotonic can cause that.
  pub readonly last_asked: ProofOnly<MonotonicTime> = proof_only(MonotonicTime.distant_past()),
  pub readonly has_clock_stepped_back: ProofOnly<Bool> = proof_only(false),
}
  claim every number, ticket in @issued { ticket.number == number }
  // Each packet has either come back once, or is still owed.
  claim is_permutation(@returned + @owed, @issued)
  // The packets for one address come back in the order that they were handed over.
  claim every later in 0..@returned.size {
    every earlier in 0..later { is_in_order(@returned[earlier], @returned[later]) }
  }
  claim every back in @returned {
    back.number < @issued.size and every ticket in @owed { is_in_order(back, ticket) }
  }
  claim every later, ticket in @owed {
    ticket.number < @issued.size
      and every earlier in 0..later { @owed[earlier].number < ticket.number }
  }

spec fn is_in_order(first: Ticket, second: Ticket) -> Bool {
  first.to != second.to or first.number < second.number
}

// The position of the first ticket for an address, or the list's size if there's none.
pub spec fn first_for(tickets: [Ticket], to: Ip) -> Int {
  opaque

  claim 0 <= result <= tickets.size
  claim result == tickets.size or tickets[result].to == to
  claim every at in 0..result { tickets[at].to != to }

  tickets.find_where(ticket => ticket.to == to) else tickets.size
}

pub fn Ledger.new() -> Ledger { Ledger {} }

pub spec fn Ledger.next_ticket(self, to: Ip) -> Ticket { Ticket { number: @issued.size, to } }

// A packet is only given back if it's owed, and no older one for its address is.
pub spec fn Ledger.is_next(self, ticket: Ticket) -> Bool {
  @owed.get(first_for(@owed, ticket.to)) == ticket
}

// A packet only goes to a hardware address that claimed its destination, or to its group's.
pub spec fn Ledger.may_send(self, to: Ip, mac: Mac) -> Bool {
  @standing is :using(_) and (@heard.has((to, mac)) or to.group_mac() == mac)
}

// A message is in the name of the address that the host is using, or else is a probe. Its sender is
// a possible one, so `arp.round_trip` shows that its bytes say the same.
pub spec fn Ledger.may_say(self, message: Message) -> Bool {
  message.has_possible_sender()
    and if message.sender_ip == 0 {
      @standing == :probing(message.target_ip)
    } else {
      @standing == :using(message.sender_ip)
    }
}

pub spec fn Ledger.frame_count(self) -> Int {
  @lines.count(line => line is :sent(_, _) | :arp(_, _))
}

pub spec fn Ledger.drop_count(self) -> Int { @lines.count(line => line is :dropped(_)) }

// Whether this packet has been kept, and all that has been put out since there were so many lines
// is an older one that it pushed out, if any.
pub spec fn Ledger.has_kept(self, ticket: Ticket, line_count: Int) -> Bool {
  @owed.last() == ticket
    and (@lines.size == line_count
      or (@lines.size == line_count + 1 and @lines.get(line_count) is some(:dropped(_))))
}

pub spec fn Ledger.has_only_dropped(self, start: Int, end: Int) -> Bool {
  start <= end and every at in start..end { @lines.get(at) is some(:dropped(_)) }
}

// Whether a message asks for a neighbor, as probes, announcements and replies don't.
pub spec fn is_question(message: Message) -> Bool {
  message.operation is :request
    and message.sender_ip != 0
    and message.target_ip != message.sender_ip
}

pub spec fn Ledger.is_awaiting(self, neighbor: Ip, now: MonotonicTime) -> Bool {
  @questions.get(neighbor) is some(until) and now < until
}

pub inline fn Ledger.note_standing(edit self, standing: Standing) {
  @standing = proof_only(standing)
  @questions =
    proof_only(if standing is :using(_) { @questions } else { SpecMap<Ip, MonotonicTime>() })
}

pub inline fn Ledger.note_claim(edit self, address: Ip) {
  @note_standing(:probing(address))
  @probe_times = proof_only([])
}

pub inline fn Ledger.note_message(edit self, message: Message) {
  @heard = proof_only(@heard.with_key((message.sender_ip, message.sender_mac)))
  @questions = proof_only(@questions.without(message.sender_ip))
}

internal inline fn Ledger.note_silence(edit self, neighbor: Ip, _now: MonotonicTime) {
  // A neighbor is only given up once its question has run out.
  proved require not @is_awaiting(neighbor, _now)

  @questions = proof_only(@questions.without(neighbor))
}

internal inline fn Ledger.note_withdrawal(edit self, neighbor: Ip) {
  // A question is only withdrawn early once no packet waits for its answer.
  proved require every ticket in @owed { ticket.to != neighbor }

  @questions = proof_only(@questions.without(neighbor))
}

// Takes in a packet from the host's caller.
pub inline fn Ledger.accept<Packet: Any + Owned>(
  edit self,
  to: Ip,
  take packet: Packet,
) -> Parcel<Packet> {
  parcel = Parcel { packet, ticket: proof_only(@next_ticket(to)) }
  @issued = proof_only(@issued + [parcel.ticket])
  @owed = proof_only(@owed + [parcel.ticket])
  parcel
}

inline fn Ledger.settle(edit self, ticket: ProofOnly<Ticket>) {
  proved require @is_next(ticket)

  @owed = proof_only(@owed.without(first_for(@owed, ticket.to)))
  @returned = proof_only(@returned + [ticket])
}

internal inline fn Ledger.send<Packet: Any + Owned>(
  edit self,
  mac: Mac,
  take parcel: Parcel<Packet>,
  emit: fn(take Output<Packet>),
) {
  proved require @is_next(parcel.ticket) and @may_send(parcel.ticket.to, mac)

  @settle(parcel.ticket)
  @lines = proof_only(@lines + [Line.sent(parcel.ticket, mac)])
  emit(:packet(mac, take parcel.packet))
}

internal inline fn Ledger.drop<Packet: Any + Owned>(
  edit self,
  to: Ip,
  take parcel: Parcel<Packet>,
  reason: DropReason,
  emit: fn(take Output<Packet>),
) {
  proved require @is_next(parcel.ticket) and to == parcel.ticket.to

  @settle(parcel.ticket)
  @lines = proof_only(@lines + [Line.dropped(parcel.ticket)])
  emit(:dropped(to, take parcel.packet, reason))
}

internal inline fn Ledger.ask<Packet: Any + Owned>(
  edit self,
  to: Mac,
  question: Message,
  now: MonotonicTime,
  patience: Duration,
  emit: fn(take Output<Packet>),
) {
  // However many packets wait, a neighbor is only asked for again once the last question runs out.
  proved require @may_say(question) and not @is_awaiting(question.target_ip, now)

  @questions = proof_only(@questions.with_entry(question.target_ip, now + patience))
  @has_clock_stepped_back = proof_only(@has_clock_stepped_back or now < @last_asked)
  @last_asked = proof_only(now)
  @lines = proof_only(@lines + [Line.arp(to, question)])
  emit(:arp(to, question.encode()))
}

internal inline fn Ledger.speak<Packet: Any + Owned>(
  edit self,
  to: Mac,
  message: Message,
  emit: fn(take Output<Packet>),
) {
  proved require @may_say(message) and not is_question(message)

  @lines = proof_only(@lines + [Line.arp(to, message)])
  emit(:arp(to, message.encode()))
}

internal inline fn Ledger.broadcast<Packet: Any + Owned>(
  edit self,
  message: Message,
  emit: fn(take Output<Packet>),
) {
  proved require @may_say(message) and not is_question(message)

  @speak(Mac.broadcast(), message, emit)
}

internal inline fn Ledger.probe<Packet: Any + Owned>(
  edit self,
  message: Message,
  now: MonotonicTime,
  emit: fn(take Output<Packet>),
) {
  proved require @may_say(message) and message.operation is :request and message.sender_ip == 0

  @probe_times = proof_only(@probe_times + [now])
  @broadcast(message, emit)
}

internal inline fn Ledger.notify<Packet: Any + Owned>(
  edit self,
  notice: Notice,
  emit: fn(take Output<Packet>),
) {
  proved require if notice is :address_won(address) { @standing == :using(address) }

  @lines = proof_only(@lines + [Line.notice(notice)])
  emit(:notice(notice))
}
