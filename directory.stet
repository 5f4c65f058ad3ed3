// The neighbors that a host knows of, in a hash table of fixed size.
import ./addresses { Ip }
import ./belief { Belief }
import ./chains { Capacity, Chains }

// An entry moves about the table, but keeps its id, which is below the directory's capacity.
pub data Entry { ip: Ip, id: u32, belief: Belief }

// No neighbor has the address 0.0.0.0, so it marks a bucket that's empty.
const empty = Entry { ip: Ip(0), id: 0, belief: :asking }

// A table that's at most a quarter full is twice as fast to search as one that's half full.
const buckets_per_entry = 4

// Each id is in one of these lists, in the order that its belief was last set.
type Group = unused | inquiring | silent | overheard | answered

pub type Directory {
  // This uses linear probing, and its size is a power of two. The entries are inline, so that a
  // lookup usually reads one cache line.
  buckets: List<Entry>,
  hash_shift: Int where 0 < it < 64,
  ip_by_id: List<Ip>,
  groups: Chains,
}

pub fn Directory.new(capacity: Capacity) -> Directory {
  bits = (buckets_per_entry * capacity - 1).bit_width()
  Directory {
    buckets: List.filled(1 << bits, empty),
    hash_shift: 64 - bits,
    ip_by_id: List.filled(capacity, Ip(0)),
    groups: Chains.new(capacity, Group.all.size),
  }
}

pub inline fn Directory.get(self, ip: Ip) -> read Entry? {
  entry = @buckets[@find_bucket(ip)]
  if entry.ip == empty.ip { none } else { entry }
}

// Returns the bucket that has this address, or else the empty one where it belongs.
inline fn Directory.find_bucket(self, ip: Ip) -> Int {
  var bucket = @home(ip)
  while @buckets[bucket].ip != ip and @buckets[bucket].ip != empty.ip { bucket = @wrap(bucket + 1) }
  bucket
}

// Fibonacci hashing spreads a subnet's consecutive addresses evenly, so they seldom collide.
fn Directory.home(self, ip: Ip) -> Int { Int((u64(ip) *% 0x9e37_79b9_7f4a_7c15) >> @hash_shift) }

fn Directory.wrap(self, bucket: Int) -> Int { bucket & (@buckets.size - 1) }

// Adds an address that isn't here, and returns its id. If need be, this forgets the least useful
// entry. It returns none if there's none to spare.
pub fn Directory.add(edit self, ip: Ip, belief: Belief, now: MonotonicTime) -> u32? {
  require ip != empty.ip

  if @groups.first(Int(Group.unused)) is none {
    victim = try @least_useful(now)

    // Otherwise anyone could empty the directory by asking questions from made-up addresses.
    if belief is :overheard(_) and victim.belief.is_confirmed(now) { return none }
    @remove(victim.ip)
  }

  id = @groups.first(Int(Group.unused)) else panic("room was just made")
  @ip_by_id[id] = ip
  @buckets[@find_bucket(ip)] = Entry { ip, id, belief }
  @groups.move_to_back(id, Int(group_of(belief)))
  id
}

// An open inquiry is never forgotten, since packets may be waiting on it.
fn Directory.least_useful(self, now: MonotonicTime) -> Entry? {
  if @oldest(:silent) is some(entry) { return entry }
  answered = @oldest(:answered)
  if answered is some(entry) and not entry.belief.is_confirmed(now) { return entry }
  @oldest(:overheard) else answered
}

// Changes the belief about an address that's here, and makes it the newest of its group.
pub fn Directory.set(edit self, ip: Ip, belief: Belief) {
  edit entry = @buckets[@find_bucket(ip)]
  if entry.ip != ip { panic("only a known neighbor is changed") }
  entry.belief = belief
  @groups.move_to_back(entry.id, Int(group_of(belief)))
}

// Returns the id of the open inquiry that was set longest ago.
pub fn Directory.oldest_inquiry(self) -> u32? { @groups.first(Int(Group.inquiring)) }

pub fn Directory.entry_with_id(self, id: u32) -> Entry {
  @get(@ip_by_id[id]) else panic("an id that's in use has an entry")
}

fn Directory.oldest(self, group: Group) -> Entry? { @entry_with_id(try @groups.first(Int(group))) }

pub fn Directory.clear(edit self) {
  for group in [Group.inquiring, :silent, :overheard, :answered] {
    while @oldest(group) is some(entry) { @remove(entry.ip) }
  }
}

// Later entries move back to close the gap, so that searches don't slow down as neighbors come and
// go.
fn Directory.remove(edit self, ip: Ip) {
  var gap = @find_bucket(ip)
  @groups.move_to_back(@buckets[gap].id, Int(Group.unused))

  var bucket = @wrap(gap + 1)
  while @buckets[bucket].ip != empty.ip {
    // An entry can't move to before its home, where a search for it starts.
    if @wrap(bucket - @home(@buckets[bucket].ip)) >= @wrap(bucket - gap) {
      @buckets[gap] = @buckets[bucket]
      gap = bucket
    }

    bucket = @wrap(bucket + 1)
  }

  @buckets[gap] = empty
}

table group_of(belief: Belief) -> Group {
  :asking or :rechecking(_) => :inquiring
  :silent(_)                => :silent
  :overheard(_)             => :overheard
  :answered(_, _)           => :answered
}
