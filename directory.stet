// The neighbors that a host knows of, in a hash table of fixed size.
import ./addresses { Ip, Mac }
import ./belief { Belief }
import ./chains { Capacity, Chains }

// An entry moves about the table, but keeps its id, which is below the directory's capacity.
pub data Entry { ip: Ip, id: u32, belief: Belief }

// The questions that an open inquiry has asked, and when the last one runs out.
pub data Inquiry { tries: Int, deadline: MonotonicTime }

// The part of an entry that a send needs. Unless the neighbor has answered, `confirmed_until` is
// `long_ago`, so that one comparison tests both the belief and the time.
type Bucket { confirmed_until: MonotonicTime, owner: Mac, ip: Ip, id: u32 }

// The rest of an entry. `tries` is 0 unless an inquiry is open, and `until` is when that inquiry's
// question, or a silence, runs out.
type Detail { until: MonotonicTime, tries: Int }

const long_ago = MonotonicTime.distant_past()

// No neighbor has either of the zero addresses.
const no_owner = Mac(0)
const empty = Bucket { confirmed_until: long_ago, owner: no_owner, ip: Ip(0), id: 0 }

// With this many, consecutive addresses hardly ever collide, and others seldom do.
const buckets_per_entry = 3

// Each id is in one of these lists, in the order that its belief was last set.
type Group = unused | inquiring | silent | overheard | answered

pub type Directory {
  buckets: List<Bucket>,  // This uses linear probing.
  details: List<Detail>,  // An entry's id picks its detail.
  ip_by_id: List<Ip>,
  groups: Chains,
} where 0 < buckets.size < 1 << 32

pub fn Directory.new(capacity: Capacity) -> Directory {
  Directory {
    buckets: List.filled(buckets_per_entry * capacity, empty),
    details: List.filled(capacity, Detail { until: long_ago, tries: 0 }),
    ip_by_id: List.filled(capacity, empty.ip),
    groups: Chains.new(capacity, Group.all.size),
  }
}

// A lookup that has been started. It's at the address's home, which is the first bucket to read.
pub type Lookup { pub readonly ip: Ip, home: Int }

pub inline fn Directory.start_lookup(self, ip: Ip) -> Lookup { Lookup { ip, home: @home(ip) } }

// This is all that most packets need. It returns none if the lookup has to be finished.
pub inline fn Directory.confirmed_at_home(self, lookup: Lookup, now: MonotonicTime) -> Mac? {
  bucket = @buckets[lookup.home]
  if bucket.ip == lookup.ip and now < bucket.confirmed_until { bucket.owner } else { none }
}

// An entry that's found further on is moved to its home, so a busy neighbor is nearly always there.
// The one that it displaces can still be found, since there's no gap between the two buckets.
pub inline fn Directory.finish_lookup(edit self, lookup: Lookup) -> Entry? {
  bucket = @search_from(lookup.home, lookup.ip)
  entry = try @entry_in(bucket)
  if bucket != lookup.home { @buckets.swap(lookup.home, bucket) }
  entry
}

pub inline fn Directory.prefetch(self, ip: Ip) { @buckets.prefetch(@home(ip)) }

pub inline fn Directory.get(self, ip: Ip) -> Entry? { @entry_in(@find_bucket(ip)) }

inline fn Directory.entry_in(self, index: Int) -> Entry? {
  bucket = @buckets[index]
  if bucket.ip == empty.ip { return none }
  Entry { ip: bucket.ip, id: bucket.id, belief: @belief_in(bucket) }
}

inline fn Directory.belief_in(self, bucket: Bucket) -> Belief {
  if bucket.confirmed_until > long_ago { return :answered(bucket.owner, bucket.confirmed_until) }
  detail = @details[bucket.id]
  if bucket.owner == no_owner {
    if detail.tries > 0 { :asking } else { :silent(detail.until) }
  } else {
    if detail.tries > 0 { :rechecking(bucket.owner) } else { :overheard(bucket.owner) }
  }
}

// Returns the bucket that has this address, or else the empty one where it belongs.
inline fn Directory.find_bucket(self, ip: Ip) -> Int { @search_from(@home(ip), ip) }

inline fn Directory.search_from(self, home: Int, ip: Ip) -> Int {
  var bucket = home
  while @buckets[bucket].ip != ip and @buckets[bucket].ip != empty.ip { bucket = @after(bucket) }
  bucket
}

inline fn Directory.home(self, ip: Ip) -> Int {
  Int(u64(ip.spread()) * u64(@buckets.size) / (1 << 32))
}

fn Directory.after(self, bucket: Int) -> Int {
  if bucket + 1 < @buckets.size { bucket + 1 } else { 0 }
}

// The steps that a search takes to get from one bucket to another.
fn Directory.distance(self, from: Int, to: Int) -> Int {
  if from <= to { to - from } else { to - from + @buckets.size }
}

// Adds an address that isn't here, and returns its id. If need be, this forgets the least useful
// entry. It returns none if there's none to spare.
pub fn Directory.add(edit self, ip: Ip, belief: Belief, now: MonotonicTime) -> u32? {
  require ip != empty.ip

  if @groups.first(Int(Group.unused)) is none {
    victim = try @least_useful(now)

    // Otherwise anyone could empty the directory by asking questions from made-up addresses.
    if belief is :overheard(_) and victim.belief.is_confirmed(now) { return none }
    @remove(victim.ip)
  }

  id = @groups.first(Int(Group.unused)) else panic("room was just made")
  @ip_by_id[id] = ip
  @store(@find_bucket(ip), Entry { ip, id, belief })
  id
}

// An open inquiry is never forgotten, since packets may be waiting on it.
fn Directory.least_useful(self, now: MonotonicTime) -> Entry? {
  if @oldest(:silent) is some(entry) { return entry }
  answered = @oldest(:answered)
  if answered is some(entry) and not entry.belief.is_confirmed(now) { return entry }
  @oldest(:overheard) else answered
}

// Changes the belief about an address that's here, and makes it the newest of its group.
pub fn Directory.set(edit self, ip: Ip, belief: Belief) {
  bucket = @find_bucket(ip)
  if @buckets[bucket].ip != ip { panic("only a known neighbor is changed") }
  @store(bucket, Entry { ip, id: @buckets[bucket].id, belief })
}

// The opposite of `belief_in`.
inline fn Directory.store(edit self, bucket: Int, entry: Entry) {
  Entry { ip, id, belief } = entry
  var confirmed_until = long_ago
  var owner = no_owner
  var until = MonotonicTime.distant_future()
  var tries = 0
  match belief {
    :asking => tries = 1
    :answered(mac, end) => (owner, confirmed_until) = (mac, end)
    :overheard(mac) => owner = mac
    :rechecking(mac) => (owner, tries) = (mac, 1)
    :silent(end) => until = end
  }

  @buckets[bucket] = Bucket { confirmed_until, owner, ip, id }
  @details[id] = Detail { until, tries }
  @groups.move_to_back(id, Int(group_of(belief)))
}

// These two are for an entry whose belief is `asking` or `rechecking`.
pub fn Directory.inquiry(self, id: u32) -> Inquiry {
  Inquiry { tries: @details[id].tries, deadline: @details[id].until }
}

pub fn Directory.set_inquiry(edit self, id: u32, inquiry: Inquiry) {
  require inquiry.tries > 0

  edit detail = @details[id]
  (detail.tries, detail.until) = (inquiry.tries, inquiry.deadline)
}

// Returns the id of the open inquiry that was set longest ago.
pub fn Directory.oldest_inquiry(self) -> u32? { @groups.first(Int(Group.inquiring)) }

pub fn Directory.entry_with_id(self, id: u32) -> Entry {
  @get(@ip_by_id[id]) else panic("an id that's in use has an entry")
}

fn Directory.oldest(self, group: Group) -> Entry? { @entry_with_id(try @groups.first(Int(group))) }

pub fn Directory.clear(edit self) {
  for group in [Group.inquiring, :silent, :overheard, :answered] {
    while @oldest(group) is some(entry) { @remove(entry.ip) }
  }
}

// Later entries move back to close the gap, so that searches don't slow down as neighbors come and
// go.
fn Directory.remove(edit self, ip: Ip) {
  var gap = @find_bucket(ip)
  @groups.move_to_back(@buckets[gap].id, Int(Group.unused))

  var bucket = @after(gap)
  while @buckets[bucket].ip != empty.ip {
    // An entry can't move to before its home, where a search for it starts.
    if @distance(@home(@buckets[bucket].ip), bucket) >= @distance(gap, bucket) {
      @buckets[gap] = @buckets[bucket]
      gap = bucket
    }

    bucket = @after(bucket)
  }

  @buckets[gap] = empty
}

table group_of(belief: Belief) -> Group {
  :asking or :rechecking(_) => :inquiring
  :silent(_)                => :silent
  :overheard(_)             => :overheard
  :answered(_, _)           => :answered
}
