// Sends packets to neighbors, and asks for the hardware addresses that it lacks.
//
// Packets are only parked for a neighbor whose belief is `asking`, and every way out of that belief
// empties its queue. So a new packet can never overtake a parked one.
import ./addresses { Ip, Mac }
import ./arp { Message }
import ./belief { Belief, Status }
import ./buckets { Lookup }
import ./chains { Capacity }
import ./directory { Directory, Entry, Inquiry }
import ./ledger { Ledger, Parcel }
import ./output { DropReason, Output }
import ./parking { Parked, Parking }

pub type Period = Duration where it > 0s

pub data Settings {
  max_neighbors: Capacity = 256,
  max_parked: Capacity = 64,     // All of the neighbors share these slots.
  tries: Int where it >= 1 = 3,  // The questions in an inquiry.
  retry_interval: Period = 1s,   // How long each question is given.
  confirmed_for: Period = 30s,   // How long an answer is trusted.
  failed_for: Period = 5s,       // How long a neighbor that didn't answer is left alone.
}

// The host's own addresses.
pub data Station { mac: Mac, ip: Ip }

pub type Resolver<Packet: Any + Owned> {
  settings: Settings,
  pub readonly directory: Directory,
  parking: Parking<Packet>,  // An entry's id picks its queue.
  pub ledger: Ledger,        // The host's own messages and notices go through this too.
}

pub fn Resolver.new<Packet: Any + Owned>(settings: Settings) -> Resolver<Packet> {
  Resolver {
    settings,
    directory: Directory.new(settings.max_neighbors),
    parking: Parking<Packet>.new(settings.max_parked, settings.max_neighbors),
    ledger: Ledger.new(),
  }
}

pub fn Resolver.status<Packet: Any + Owned>(self, ip: Ip, now: MonotonicTime) -> Status? {
  (try @directory.get(ip)).belief.status(now)
}

pub fn Resolver.parked_count<Packet: Any + Owned>(self) -> Size { @parking.size }

// Returns whether it opened an inquiry.
pub inline fn Resolver.send<Packet: Any + Owned>(
  edit self,
  station: Station,
  lookup: Lookup,
  take parcel: Parcel<Packet>,
  now: MonotonicTime,
  emit: fn(take Output<Packet>),
) -> Bool {
  to = lookup.ip
  if to.group_mac() is some(group) {
    @ledger.send(group, parcel, emit)
    return false
  }

  if to == 0 or to == station.ip {
    @ledger.drop(to, parcel, :not_a_neighbor, emit)
    return false
  }

  entry: Entry = @directory.finish_lookup(lookup) else {
    id = @directory.add(to, :asking, now) else {
      @ledger.drop(to, parcel, :too_many_inquiries, emit)
      return false
    }

    @ask_and_park(station, Entry { ip: to, id, belief: :asking }, parcel, now, emit)
    return true
  }

  match entry.belief {
    :asking => @park(entry, parcel, emit)
    :rechecking(mac) => @ledger.send(mac, parcel, emit)
    :answered(mac, _) | :overheard(mac) => {
      @ledger.send(mac, parcel, emit)
      if entry.belief.is_confirmed(now) { return false }
      @recheck(station, entry, mac, now, emit)
      return true
    }
    :silent(until) if now < until => @ledger.drop(to, parcel, :unreachable, emit)
    :silent(_) => {
      @ask_and_park(station, Entry { ..entry, belief: :asking }, parcel, now, emit)
      return true
    }
  }

  false
}

fn Resolver.ask_and_park<Packet: Any + Owned>(
  edit self,
  station: Station,
  entry: Entry,
  take parcel: Parcel<Packet>,
  now: MonotonicTime,
  emit: fn(take Output<Packet>),
) {
  @ask(station, entry, 1, now, emit)
  @park(entry, parcel, emit)
}

// Learns from another host's message.
pub fn Resolver.hear<Packet: Any + Owned>(
  edit self,
  station: Station,
  message: Message,
  now: MonotonicTime,
  emit: fn(take Output<Packet>),
) {
  (ip, mac) = (message.sender_ip, message.sender_mac)
  if ip == 0 { return }  // A probe claims nothing.
  is_for_us = message.target_ip == station.ip

  entry: Entry = @directory.get(ip) else {
    // A host that asks for this one is about to talk to it. Other strangers aren't worth an entry.
    if is_for_us and message.operation is :request { _ = @directory.add(ip, :overheard(mac), now) }
    return
  }

  match entry.belief.judge(mac, is_for_us and message.operation is :reply, now) {
    :ignore => {}
    :confirm => {
      @directory.set(ip, :answered(mac, now + @settings.confirmed_for))
      @send_parked(entry, mac, emit)
    }
    :note => {
      @directory.set(ip, :overheard(mac))
      @send_parked(entry, mac, emit)
    }
    :replace(owner) => {
      @directory.set(ip, :overheard(mac))
      @ledger.notify(:neighbor_moved(ip, owner, mac), emit)
    }
    :dispute(owner) => {
      @ledger.notify(:duplicate_claim(ip, owner, mac), emit)
      if entry.belief is not :rechecking(_) { @recheck(station, entry, owner, now, emit) }
    }
  }
}

// Every question waits equally long, so the oldest is always the next to come due.
pub fn Resolver.next_deadline<Packet: Any + Owned>(self) -> MonotonicTime? {
  @directory.inquiry(try @directory.oldest_inquiry()).deadline
}

// Repeats or ends each inquiry whose last question has gone unanswered.
pub fn Resolver.tick<Packet: Any + Owned>(
  edit self,
  station: Station,
  now: MonotonicTime,
  emit: fn(take Output<Packet>),
) {
  while @directory.oldest_inquiry() is some(id) and @directory.inquiry(id).deadline <= now {
    entry = @directory.entry_with_id(id)
    tries = @directory.inquiry(id).tries
    if tries < @settings.tries {
      @ask(station, entry, tries + 1, now, emit)
    } else if entry.belief is :rechecking(_) {
      // The old owner is gone, but the address may have a new one.
      @ask(station, Entry { ..entry, belief: :asking }, 1, now, emit)
    } else {
      @give_up(entry, now, emit)
    }
  }
}

// Forgets every neighbor, and drops every parked packet.
pub fn Resolver.reset<Packet: Any + Owned>(edit self, emit: fn(take Output<Packet>)) {
  while @parking.pop_oldest() is some(parked) { @report(parked, :no_address, emit) }
  @directory.clear()
}

pub fn Resolver.close<Packet: Any + Owned>(take self) {
  Resolver { parking, .. } = take self
  parking.close()
}

// Stores the entry's belief, and sends its inquiry's question for the nth time.
fn Resolver.ask<Packet: Any + Owned>(
  edit self,
  station: Station,
  entry: Entry,
  nth: Int,
  now: MonotonicTime,
  emit: fn(take Output<Packet>),
) {
  @directory.set(entry.ip, entry.belief)
  @directory.set_inquiry(entry.id, Inquiry { tries: nth, deadline: now + @settings.retry_interval })
  to = if entry.belief is :rechecking(owner) { owner } else { Mac.broadcast() }
  @ledger.speak(to, Message.request(station.mac, station.ip, entry.ip), emit)
}

fn Resolver.recheck<Packet: Any + Owned>(
  edit self,
  station: Station,
  entry: Entry,
  owner: Mac,
  now: MonotonicTime,
  emit: fn(take Output<Packet>),
) {
  @ask(station, Entry { ..entry, belief: :rechecking(owner) }, 1, now, emit)
}

fn Resolver.give_up<Packet: Any + Owned>(
  edit self,
  entry: Entry,
  now: MonotonicTime,
  emit: fn(take Output<Packet>),
) {
  @directory.set(entry.ip, :silent(now + @settings.failed_for))
  while @parking.pop(entry.id) is some(parked) { @report(parked, :unreachable, emit) }
  @ledger.notify(:neighbor_failed(entry.ip), emit)
}

fn Resolver.park<Packet: Any + Owned>(
  edit self,
  entry: Entry,
  take parcel: Parcel<Packet>,
  emit: fn(take Output<Packet>),
) {
  if @parking.park(Parked { to: entry.ip, queue: entry.id, parcel }) is some(pushed_out) {
    @report(pushed_out, :store_full, emit)
  }
}

fn Resolver.send_parked<Packet: Any + Owned>(
  edit self,
  entry: Entry,
  mac: Mac,
  emit: fn(take Output<Packet>),
) {
  if entry.belief is not :asking { return }  // This saves reading a queue that has to be empty.
  while @parking.pop(entry.id) is some(parked) { @ledger.send(mac, take parked.parcel, emit) }
}

fn Resolver.report<Packet: Any + Owned>(
  edit self,
  take parked: Parked<Packet>,
  reason: DropReason,
  emit: fn(take Output<Packet>),
) {
  @ledger.drop(parked.to, take parked.parcel, reason, emit)
}
