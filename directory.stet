// The neighbors that a host knows of, in a hash table of fixed size.
import ./addresses { Ip, Mac }
import ./belief { Belief }
import ./buckets { Bucket, Buckets, Lookup, empty, long_ago, no_owner }
import ./chains { Capacity, Chains }

// An entry moves about the table, but keeps its id, which is below the directory's capacity.
pub data Entry { ip: Ip, id: u32, belief: Belief }

// The questions that an open inquiry has asked, and when the last one runs out.
pub data Inquiry { tries: Int, deadline: MonotonicTime }

// What a bucket leaves out. `tries` is 0 unless an inquiry is open, and `until` is when that
// inquiry's question, or a silence, runs out.
type Detail { until: MonotonicTime, tries: Int }

// With this many, consecutive addresses hardly ever collide, and others seldom do.
const buckets_per_entry = 3

// Each id is in one of these lists, in the order that its belief was last set.
type Group = unused | inquiring | silent | overheard | answered

pub type Directory {
  buckets: Buckets,
  details: List<Detail>,  // An entry's id picks its detail.
  ip_by_id: List<Ip>,
  groups: Chains,
}

pub fn Directory.new(capacity: Capacity) -> Directory {
  Directory {
    buckets: Buckets.new(buckets_per_entry * capacity),
    details: List.filled(capacity, Detail { until: long_ago, tries: 0 }),
    ip_by_id: List.filled(capacity, empty.ip),
    groups: Chains.new(capacity, Group.all.size),
  }
}

pub inline fn Directory.start_lookup(self, ip: Ip) -> Lookup { @buckets.start_lookup(ip) }

// This is all that most packets need. It returns none if the lookup has to be finished.
pub inline fn Directory.confirmed_at_home(self, lookup: Lookup, now: MonotonicTime) -> Mac? {
  bucket = @buckets.at_home(lookup)
  if bucket.ip == lookup.ip and now < bucket.confirmed_until { bucket.owner } else { none }
}

pub inline fn Directory.finish_lookup(edit self, lookup: Lookup) -> Entry? {
  bucket = @buckets.finish_lookup(lookup)
  @entry_in(bucket)
}

pub inline fn Directory.prefetch(self, ip: Ip) { @buckets.prefetch(ip) }

pub inline fn Directory.get(self, ip: Ip) -> Entry? { @entry_in(@buckets.at(@buckets.find(ip))) }

inline fn Directory.entry_in(self, bucket: Bucket) -> Entry? {
  if bucket.ip == empty.ip { return none }
  Entry { ip: bucket.ip, id: bucket.id, belief: @belief_in(bucket) }
}

inline fn Directory.belief_in(self, bucket: Bucket) -> Belief {
  if bucket.confirmed_until > long_ago { return :answered(bucket.owner, bucket.confirmed_until) }
  detail = @details[bucket.id]
  if bucket.owner == no_owner {
    if detail.tries > 0 { :asking } else { :silent(detail.until) }
  } else {
    if detail.tries > 0 { :rechecking(bucket.owner) } else { :overheard(bucket.owner) }
  }
}

// Adds an address that isn't here, and returns its id. If need be, this forgets the least useful
// entry. It returns none if there's none to spare.
pub fn Directory.add(edit self, ip: Ip, belief: Belief, now: MonotonicTime) -> u32? {
  require ip != empty.ip

  if @groups.first(Int(Group.unused)) is none {
    victim = try @least_useful(now)

    // Otherwise anyone could empty the directory by asking questions from made-up addresses.
    if belief is :overheard(_) and victim.belief.is_confirmed(now) { return none }
    @remove(victim.ip)
  }

  id = @groups.first(Int(Group.unused)) else panic("room was just made")
  @ip_by_id[id] = ip
  @store(@buckets.find(ip), Entry { ip, id, belief })
  id
}

// An open inquiry is never forgotten, since packets may be waiting on it.
fn Directory.least_useful(self, now: MonotonicTime) -> Entry? {
  if @oldest(:silent) is some(entry) { return entry }
  answered = @oldest(:answered)
  if answered is some(entry) and not entry.belief.is_confirmed(now) { return entry }
  @oldest(:overheard) else answered
}

// Changes the belief about an address that's here, and makes it the newest of its group.
pub fn Directory.set(edit self, ip: Ip, belief: Belief) {
  place = @buckets.find(ip)
  bucket = @buckets.at(place)
  if bucket.ip != ip { panic("only a known neighbor is changed") }
  @store(place, Entry { ip, id: bucket.id, belief })
}

// The opposite of `belief_in`.
inline fn Directory.store(edit self, place: Int, entry: Entry) {
  Entry { ip, id, belief } = entry
  var confirmed_until = long_ago
  var owner = no_owner
  var until = MonotonicTime.distant_future()
  var tries = 0
  match belief {
    :asking => tries = 1
    :answered(mac, end) => (owner, confirmed_until) = (mac, end)
    :overheard(mac) => owner = mac
    :rechecking(mac) => (owner, tries) = (mac, 1)
    :silent(end) => until = end
  }

  @buckets.put(place, Bucket { confirmed_until, owner, ip, id })
  @details[id] = Detail { until, tries }
  @groups.move_to_back(id, Int(group_of(belief)))
}

// These two are for an entry whose belief is `asking` or `rechecking`.
pub fn Directory.inquiry(self, id: u32) -> Inquiry {
  Inquiry { tries: @details[id].tries, deadline: @details[id].until }
}

pub fn Directory.set_inquiry(edit self, id: u32, inquiry: Inquiry) {
  require inquiry.tries > 0

  edit detail = @details[id]
  (detail.tries, detail.until) = (inquiry.tries, inquiry.deadline)
}

// Returns the id of the open inquiry that was set longest ago.
pub fn Directory.oldest_inquiry(self) -> u32? { @groups.first(Int(Group.inquiring)) }

pub fn Directory.entry_with_id(self, id: u32) -> Entry {
  @get(@ip_by_id[id]) else panic("an id that's in use has an entry")
}

fn Directory.oldest(self, group: Group) -> Entry? { @entry_with_id(try @groups.first(Int(group))) }

pub fn Directory.clear(edit self) {
  for group in [Group.inquiring, :silent, :overheard, :answered] {
    while @oldest(group) is some(entry) { @remove(entry.ip) }
  }
}

fn Directory.remove(edit self, ip: Ip) {
  id = @buckets.remove(ip)
  @groups.move_to_back(id, Int(Group.unused))
}

table group_of(belief: Belief) -> Group {
  :asking or :rechecking(_) => :inquiring
  :silent(_)                => :silent
  :overheard(_)             => :overheard
  :answered(_, _)           => :answered
}
