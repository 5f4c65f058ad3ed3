// Finds which hardware address owns a network address, parks packets while it asks, and detects
// stale answers and duplicate claims. It speaks ARP for IPv4 on Ethernet (RFC 826 and RFC 5227).
//
// A Host does no input or output, and reads no clock. Each call takes the time, and hands whatever
// has to be sent or reported to the closure `emit`, in order.

pub module

part neighbors_rules

import ./addresses
import ./allowance
import ./arp { Message }
import ./belief
import ./buckets
import ./chains
import ./directory { Directory }
import ./ledger { Ledger, Line }
import ./output
import ./ownership { Ownership }
import ./resolver { Resolver, Station }

pub type Ip = addresses.Ip
pub type Mac = addresses.Mac
pub type BadMessage = arp.BadMessage
pub type Capacity = chains.Capacity
pub type DropReason = output.DropReason
pub type Notice = output.Notice
pub type Output<Packet: Any + Owned> = output.Output<Packet>
pub type Period = resolver.Period
pub type SearchLimit = allowance.SearchLimit
pub type Settings = resolver.Settings
pub type Standing = ownership.Standing
pub type Status = belief.Status

// A zero address, or a group's, was given as the host's own.
pub data NotUnicast {}

NotUnicast is Shown {
  fn text(self) -> Text {
    "a host can't have a zero, broadcast or multicast address as its own"
  }
}

// One network interface. A Packet is any type of the caller's, which the host never looks inside.
pub unique type Host<Packet: Any + Owned> {
  pub readonly mac: Mac,
  ownership: Ownership,
  resolver: Resolver<Packet>,

  // Callers ask for this after every packet, so each call that may change it works it out again.
  deadline: MonotonicTime? = none,
}
  // A host that isn't using an address has no entries, which the quick path of `send` relies on.
  claim if @ownership.standing is :using(ip) {
    @resolver.is_valid(Station { mac: @mac, ip })
  } else {
    @resolver.is_empty() and @resolver.ledger.questions.is_empty()
  }
  claim @mac.is_unicast() and if @ownership.standing is :probing(address) { address.is_unicast() }
  claim @resolver.ledger.standing == @ownership.standing
  // Each probe that's counted was broadcast, and the wait for a defense runs from the last.
  claim if @ownership.standing is :probing(_) {
    @resolver.ledger.probe_times.size == @ownership.probes_sent
      and if @resolver.ledger.probe_times.get(@ownership.probes - 1) is some(last) {
        @ownership.deadline == last + @ownership.defense_wait
      }
  }
  // Every claim to an address gets the probes and the wait that the host was made with.
  claim every method {
    @ownership.probes == old @ownership.probes
      and @ownership.defense_wait == old @ownership.defense_wait
  }
  // The exceptions that a search limit needs never apply to a host that was made without one.
  claim every method { @resolver.search_limit() == (old @resolver).search_limit() }
  // The stored deadline, which `tick` trusts, is never out of date.
  claim @deadline == earliest_deadline(@ownership, @resolver)
  claim every method except [receive] {
    identical(@resolver.ledger.heard, old @resolver.ledger.heard)
  }
  // A host with no address puts nothing on the wire, apart from the probes that `tick` sends.
  claim every method except [tick, catch_up] {
    if (old self).standing() is not :using(_) {
      @record().frame_count() == (old self).record().frame_count()
    }
  }

// The host starts with no network address. This allocates all the memory that it will ever use.
pub fn Host.new<Packet: Any + Owned>(mac: Mac, settings: Settings = Settings {}) -> Host<Packet>
    fails NotUnicast {
  claim fails == not mac.is_unicast()
  claim if succeeds { result.standing() is :no_address }
  claim if succeeds {
    result.ownership.probes == settings.probes
      and result.ownership.defense_wait == settings.defense_wait
      and result.resolver.search_limit() == settings.search_limit
  }

  if not mac.is_unicast() { fail NotUnicast {} }
  ownership = Ownership.new(mac, settings.probes, settings.defense_wait)
  Host { mac, ownership, resolver: Resolver<Packet>.new(settings) }
}

// Says whether the host has an address, or is probing for one.
pub fn Host.standing<Packet: Any + Owned>(self) -> Standing { @ownership.standing }

// Gives up any address that the host has, and starts to probe for this one. By default that takes
// 4 to 7 seconds of ticks. After ten conflicts in a row, no probe is sent within a minute of the
// latest. It ends with the notice `address_won` or `address_refused`.
pub fn Host.claim_address<Packet: Any + Owned>(
  edit self,
  address: Ip,
  now: MonotonicTime,
  emit: fn(take Output<Packet>),
) fails NotUnicast {
  claim fails == not address.is_unicast()
  claim @standing() == if succeeds { :probing(address) } else { (old self).standing() }
  claim if fails { identical(self, old self) } else { @record().probe_times.is_empty() }

  if not address.is_unicast() { fail NotUnicast {} }
  @resolver.reset(emit)
  @ownership.start_probing(address, now)
  @resolver.ledger.note_claim(address)
  @deadline = earliest_deadline(@ownership, @resolver)
}

// Stops using or probing for an address, forgets every neighbor and drops the parked packets.
pub fn Host.release_address<Packet: Any + Owned>(edit self, emit: fn(take Output<Packet>)) {
  claim @standing() is :no_address

  @resolver.reset(emit)
  @ownership.release()
  @resolver.ledger.note_standing(@ownership.standing)
  @deadline = earliest_deadline(@ownership, @resolver)
}

// Leaves a neighbor with no status, so that the next packet for it opens a search. Any packets that
// were parked for it are dropped as `forgotten`, and nothing else comes out. Whoever claims the
// address first then gets its traffic, even a liar.
pub fn Host.forget_neighbor<Packet: Any + Owned>(
  edit self,
  neighbor: Ip,
  emit: fn(take Output<Packet>),
) {
  claim identical(@ownership, old @ownership) and @resolver.has_forgotten(neighbor, old @resolver)

  station = station_of(@mac, @ownership) else return
  @resolver.forget(station, neighbor, emit)
  @deadline = earliest_deadline(@ownership, @resolver)
}

// Ends the host, and reports the packets that were still parked as dropped.
pub fn Host.close<Packet: Any + Owned>(take self, emit: fn(take Output<Packet>)) {
  var remaining = take @resolver
  remaining.reset(emit)
  remaining.close()
}

// Sends a packet to a neighbor, or parks it while the host asks who that is. The packet comes back
// through `emit` exactly once, in this call or a later one, as `:packet` or as `:dropped`.
pub inline fn Host.send<Packet: Any + Owned>(
  edit self,
  to: Ip,
  take packet: Packet,
  now: MonotonicTime,
  emit: fn(take Output<Packet>),
) {
  claim @standing() == (old self).standing()
  claim @has_taken(to, now, old self) and @resolver.has_no_new_entry_except(to, old @resolver)

  // A send to a confirmed neighbor is one lookup, and never enters the code that parks and asks.
  claim Directory.start_lookup.calls.size == 1 and Directory.finish_lookup.calls.size <= 1
  claim if (old @resolver).is_confirmed(to, now) { Resolver.send_to_unconfirmed never called }
  claim never uses buckets.home except [Directory.start_lookup, Resolver.send_to_unconfirmed, emit]
  claim never uses buckets.Buckets.search_from except [
    Directory.finish_lookup,
    Resolver.send_to_unconfirmed,
    emit,
  ]

  lookup = @resolver.directory.start_lookup(to)
  mac = @resolver.directory.confirmed_at_home(lookup, now)
    else return @finish_send(lookup, packet, now, emit)
  parcel = @resolver.ledger.accept(to, packet)
  @resolver.ledger.send(mac, parcel, emit)
}

// This is apart from `send`, so that a caller's loop has only the few instructions above.
fn Host.finish_send<Packet: Any + Owned>(
  edit self,
  lookup: buckets.Lookup,
  take packet: Packet,
  now: MonotonicTime,
  emit: fn(take Output<Packet>),
) {
  proved require @resolver.directory.can_finish(lookup)

  claim @standing() == (old self).standing()
  claim if (old @resolver).is_confirmed(lookup.ip, now) {
    Resolver.send_to_unconfirmed never called
  }

  claim Directory.finish_lookup.calls.size <= 1
  claim @has_taken(lookup.ip, now, old self)
    and @resolver.has_no_new_entry_except(lookup.ip, old @resolver)

  parcel = @resolver.ledger.accept(lookup.ip, packet)
  station = station_of(@mac, @ownership)
    else return @resolver.ledger.drop(lookup.ip, parcel, :no_address, emit)
  if @resolver.send(station, lookup, parcel, now, emit) {
    @deadline = earliest_deadline(@ownership, @resolver)
  }
}

// Returns none for an address that has no entry, or whose failure has lapsed. A known neighbor is
// still known in the second case.
pub fn Host.status<Packet: Any + Owned>(self, neighbor: Ip, now: MonotonicTime) -> Status? {
  claim result == @resolver.status_of(neighbor, now)

  @resolver.status(neighbor, now)
}

pub fn Host.parked_count<Packet: Any + Owned>(self) -> Size { @resolver.parked_count() }

// Says how many searches are open. A search is an inquiry that a packet opened for an address with
// no status, unless that's a known neighbor whose failure has lapsed.
pub fn Host.search_count<Packet: Any + Owned>(self) -> Size { @resolver.directory.search_count() }

// Handles the payload of a frame whose EtherType is 0x0806. A failure changes nothing.
pub fn Host.receive<Packet: Any + Owned>(
  edit self,
  payload: [u8],
  now: MonotonicTime,
  emit: fn(take Output<Packet>),
) fails BadMessage {
  spec before = old self
  claim fails == not arp.is_readable(payload)
  claim fails == (sender_in(payload) is none)
  claim @standing() == before.standing() or @standing() is :no_address
  claim @has_only_heard(payload, before)

  // A defense ends the host's probe, and a request for its address is answered.
  claim if before.is_refused_by(payload) { @standing() is :no_address }
  claim if before.owes_answer_to(payload) { @has_answered(payload, before) }

  // A neighbor gets the packets that were waiting for it. It displaces no confirmed owner, and is
  // only confirmed by an answer.
  spec is_answer = before.is_answered_by(payload)
  claim if before.neighbor_in(payload) is some(Station { mac, ip }) {
    @has_sent_all_for(ip, before)
      and @resolver.has_upheld(ip, mac, now, before.resolver)
      and @resolver.has_weighed(ip, mac, is_answer, now, before.resolver)
  }

  // Strangers can't take up the room that the caller's packets need, and only one that asks for
  // this host gets a status.
  claim @resolver.has_no_new_confirmation_or_inquiry(before.resolver, now)
  claim @resolver.has_no_new_status_except(@asker_in(payload), now, before.resolver)

  // The wire relies on these two, when it skips the hosts that a message doesn't concern.
  claim if fails or not before.is_concerned_by(payload) { @is_same_as(before) }
  claim @resolver.has_no_new_entry_except(sender_in(payload)?.ip, before.resolver)

  message = arp.decode(payload)
  sender = message.sender_mac
  prove @is_concerned_by(payload)
    == (@wants(message.sender_ip) or @has_entry_for(message.sender_ip) or @wants(message.target_ip))

  // Some wires echo a host's own broadcasts.
  if sender == @mac and not suggests_clone(message, @standing()) { return }

  reaction = @ownership.hear(message, now)
  @resolver.ledger.note_standing(@ownership.standing)
  @resolver.ledger.note_message(message)
  match reaction {
    some(:abandon_probe(address)) =>
      @resolver.ledger.notify(:address_refused(address, sender), emit)
    some(:defend(address)) => {
      @resolver.ledger.broadcast(Message.announcement(@mac, address), emit)
      @resolver.ledger.notify(:address_defended(address, sender), emit)
    }
    some(:give_up(address)) => {
      @resolver.reset(emit)
      @resolver.ledger.notify(:address_lost(address, sender), emit)
    }
    none => {
      station = station_of(@mac, @ownership) else return
      if message.operation is :request and message.target_ip == station.ip {
        @resolver.ledger.speak(sender, message.answer(@mac), emit)
      }

      @resolver.hear(station, message, now, emit)
      prove every ticket in @resolver.ledger.owed { ticket.to != message.sender_ip }
    }
  }

  @deadline = earliest_deadline(@ownership, @resolver)
}

// Whether a message from a host's own hardware address is likely to be another host's. A host
// doesn't use an address while it probes for it, or probe for one that it uses.
fn suggests_clone(message: Message, standing: Standing) -> Bool {
  match standing {
    :no_address => false
    :probing(address) => message.sender_ip == address
    :using(address) => message.is_probe_for(address)
  }
}

// Does whatever has come due. Pass every frame that has arrived to `receive` first, since a defense
// that's still in the caller's queue can't stop a probe.
pub inline fn Host.tick<Packet: Any + Owned>(
  edit self,
  now: MonotonicTime,
  emit: fn(take Output<Packet>),
) {
  claim @standing() == (old self).standing() or @has_won_fairly(old self, now)
  claim @resolver.has_no_new_entry_except(none, old @resolver)
  claim if @resolver.next_deadline() is some(due) { now < due }
  claim if @standing() is :no_address {
    @record().frame_count() == (old self).record().frame_count()
  }

  claim if @standing() is :probing(_) { @record().lines.size <= (old self).record().lines.size + 1 }

  if @deadline is some(due) and due <= now { @catch_up(now, emit) }
}

fn Host.catch_up<Packet: Any + Owned>(
  edit self,
  now: MonotonicTime,
  emit: fn(take Output<Packet>),
) {
  claim @standing() == (old self).standing() or @has_won_fairly(old self, now)
  claim @resolver.has_no_new_entry_except(none, old @resolver)
  claim if @resolver.next_deadline() is some(due) { now < due }
  claim if @standing() is :no_address {
    @record().frame_count() == (old self).record().frame_count()
  }

  claim if @standing() is :probing(_) { @record().lines.size <= (old self).record().lines.size + 1 }

  duty = @ownership.tick(now)
  @resolver.ledger.note_standing(@ownership.standing)
  match duty {
    some(:probe(address)) => @resolver.ledger.probe(Message.probe(@mac, address), now, emit)
    some(:start_using(address)) => {
      @resolver.ledger.broadcast(Message.announcement(@mac, address), emit)
      @resolver.ledger.notify(:address_won(address), emit)
    }
    some(:announce(address)) =>
      @resolver.ledger.broadcast(Message.announcement(@mac, address), emit)
    none => {}
  }

  if station_of(@mac, @ownership) is some(station) { @resolver.tick(station, now, emit) }
  @deadline = earliest_deadline(@ownership, @resolver)
}

// Returns when `tick` next has work to do. Any other call may bring that forward.
pub fn Host.next_deadline<Packet: Any + Owned>(self) -> MonotonicTime? {
  // No parked packet is forgotten, and a caller who ticks at this time is late for nothing.
  claim result is not none or @parked_count() == 0
  claim @resolver.can_wait_until(result)
  claim if @ownership.deadline is some(due) { result is some(tick) and tick <= due }

  @deadline
}

// These two take a host's parts, since they're called while its claims are being restored.
fn earliest_deadline<Packet: Any + Owned>(
  ownership: Ownership,
  resolver: Resolver<Packet>,
) -> MonotonicTime? {
  match (ownership.deadline, resolver.next_deadline()) {
    (some(own), some(inquiry)) => min(own, inquiry)
    (own, inquiry) => own else inquiry
  }
}

fn station_of(mac: Mac, ownership: Ownership) -> Station? {
  if ownership.standing is :using(ip) { Station { mac, ip } } else { none }
}

// Starts to fetch a neighbor's entry from memory, for a call that's about to need it.
internal inline fn Host.prefetch<Packet: Any + Owned>(self, neighbor: Ip) {
  @resolver.directory.prefetch(neighbor)
}
