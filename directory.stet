// What a host believes about each address that it has an entry for, in a hash table of fixed size.
import ./addresses { Ip, Mac }
import ./belief { Belief, Purpose }
import ./buckets { Bucket, Buckets, Lookup, empty, long_ago, no_owner }
import ./chains { Capacity, Chains }
import ./roster { Roster }

// An entry moves about the table, but keeps its id, which is below the directory's capacity.
pub data Entry { ip: Ip, id: u32, belief: Belief }

// The questions that an open inquiry has asked, and when the last one runs out.
pub data Inquiry { tries: Int, deadline: MonotonicTime }

// The part of a belief that its bucket leaves out, which is all but the owner and the end of a
// confirmation.
type Detail {
  origin: Origin,
  tries: Int = 0,                   // The questions that an open inquiry has asked, or else 0.
  until: MonotonicTime = long_ago,  // When the last of those runs out, or a failure lapses.
}

// What led to a belief. It's one of the first three if an inquiry is open or has been answered.
// Those are spelled out, since a case that held a Purpose would cost every neighbor another byte.
table Origin     | purpose: Purpose? {
  search         | :search
  refresh        | :refresh
  challenge      | :challenge
  overheard      | none
  disputed       | none
  failed_unknown | none
  failed_known   | none
}

table origin_for(purpose: Purpose) -> Origin {
  :search    => :search
  :refresh   => :refresh
  :challenge => :challenge
}

// An unused id has this, which is never read.
const no_detail = Detail { origin: :overheard }

// It has no deadline until `set_inquiry` is called.
fn Detail.new_inquiry(purpose: Purpose) -> Detail {
  Detail { origin: origin_for(purpose), tries: 1, until: MonotonicTime.distant_future() }
}

// With this many, consecutive addresses hardly ever collide, and others seldom do.
const buckets_per_entry = 3

// Each id is in one of these lists, in the order that its belief was last set. A group's position
// is its list's number. `unused` has to come first, since Chains starts every id in list 0.
type Group = unused | inquiring | failed_unknown | failed_known | stale | answered

table group_of(belief: Belief) -> Group {
  :asking(_) or :rechecking(_, _) => :inquiring
  :failed_unknown(_)              => :failed_unknown
  :failed_known(_)                => :failed_known
  :overheard(_) or :disputed(_)   => :stale
  :answered(_, _, _)              => :answered  // It stays here when its confirmation runs out.
}

pub type Directory {
  buckets: Buckets,
  details: List<Detail>,  // An entry's id picks its detail.
  ip_by_id: List<Ip>,
  groups: Chains,
  searches: Roster,  // The ids of the open searches, in the order that they were opened.

  // All of that stands for this map.
  pub readonly entries: ProofOnly<SpecMap<Ip, Entry>> = proof_only(SpecMap<Ip, Entry>()),
}
  claim @details.size == @ip_by_id.size == @groups.item_count
  claim @groups.list_count() == Group.all.size
  claim @buckets.size() == buckets_per_entry * @capacity() and @searches.capacity() == @capacity()
  // Each entry has an id of its own.
  claim every ip, entry in @entries {
    entry.ip == ip and @ip_by_id.get(entry.id) == ip and entry.belief.owner() != no_owner
  }
  claim are_packed(@entries, @buckets.contents, @details)
    and are_grouped(@entries, @ip_by_id, @groups)
    and are_enrolled(@entries, @ip_by_id, @searches.members())
  claim every method { @capacity() == (old self).capacity() }

// Each entry is packed into a bucket and a detail, and so reads back as it was set.
spec fn are_packed(
  entries: SpecMap<Ip, Entry>,
  contents: SpecMap<Ip, Bucket>,
  details: [Detail],
) -> Bool {
  opaque

  (every ip, _ in contents { entries.has(ip) }) and every ip, entry in entries {
    contents.get(ip) is some(bucket)
      and bucket.id == entry.id
      and details.get(entry.id) is some(detail)
      and is_packed(entry.belief, bucket, detail)
  }
}

// Each entry's id is in its belief's group, and the other ids are unused.
spec fn are_grouped(entries: SpecMap<Ip, Entry>, ip_by_id: [Ip], groups: Chains) -> Bool {
  opaque

  (every _, entry in entries { groups.list_of(entry.id) == Int(group_of(entry.belief)) })
    and every id, ip in ip_by_id {
      groups.list_of(id) == Int(Group.unused) or (entries.get(ip) is some(entry) and entry.id == id)
    }
}

// The roster has the id of each search, and no other.
spec fn are_enrolled(entries: SpecMap<Ip, Entry>, ip_by_id: [Ip], members: [Bool]) -> Bool {
  opaque

  (every _, entry in entries { members.get(entry.id) == entry.belief.is_search() })
    and every id, ip in ip_by_id {
      members.get(id) == false or (entries.get(ip) is some(entry) and entry.id == id)
    }
}

spec fn is_packed(belief: Belief, bucket: Bucket, detail: Detail) -> Bool {
  opaque

  can_store(belief)
    and bucket.owner == (belief.owner() else no_owner)
    and bucket.confirmed_until == (if belief is :answered(_, until, _) { until } else { long_ago })
    and (detail.tries > 0) == belief.is_inquiring()
    and match belief {
      :asking(purpose) | :answered(_, _, purpose) | :rechecking(_, purpose) =>
        detail.origin.purpose == purpose
      :overheard(_) => detail.origin is :overheard
      :disputed(_) => detail.origin is :disputed
      :failed_unknown(until) => detail.origin is :failed_unknown and detail.until == until
      :failed_known(until) => detail.origin is :failed_known and detail.until == until
    }
}

// A bucket uses these two values to say that there's no owner, or no confirmation.
pub spec fn can_store(belief: Belief) -> Bool {
  belief.owner() != no_owner and if belief is :answered(_, until, _) { until > long_ago }
}

pub spec fn Directory.capacity(self) -> Int { @details.size }

pub spec fn Directory.inquiry_of(self, id: Int) -> Inquiry {
  detail = @details.get(id) else no_detail
  Inquiry { tries: detail.tries, deadline: detail.until }
}

// This is none unless an inquiry is open for the address.
pub spec fn Directory.deadline_for(self, ip: Ip) -> MonotonicTime? {
  entry = try @entries.get(ip)
  if entry.belief.is_inquiring() { @inquiry_of(entry.id).deadline } else { none }
}

// Of two entries, the one whose belief was set later has the higher turn.
pub spec fn Directory.turn_of(self, id: Int) -> Int { @groups.turn_of(id) }

pub spec fn Directory.turn_for(self, ip: Ip) -> Int {
  if @entries.get(ip) is some(entry) { @turn_of(entry.id) } else { -1 }
}

// Whether every id but this one has kept its inquiry and its turn, and this one's turn is the last.
pub spec fn Directory.has_renewed(self, id: Int, before: Directory) -> Bool {
  every other in 0..@capacity() {
    other == id
      or (@inquiry_of(other) == before.inquiry_of(other)
        and @turn_of(other) == before.turn_of(other) < @turn_of(id))
  }
}

// There are more buckets than ids, and each full bucket has a different id.
proof fn has_spare_buckets(directory: Directory) {
  claim directory.buckets.contents.size() + 1 < directory.buckets.size()

  pigeonhole_in_range(
    directory.buckets.contents.entry_list(),
    pair => Int(pair.value.id),
    0,
    directory.capacity(),
  )
}

pub fn Directory.new(capacity: Capacity) -> Directory {
  claim result.capacity() == capacity and result.entries.is_empty()

  Directory {
    buckets: Buckets.new(buckets_per_entry * capacity),
    details: List.filled(capacity, no_detail),
    ip_by_id: List.filled(capacity, empty.ip),
    groups: Chains.new(capacity, Group.all.size),
    searches: Roster.new(capacity),
  }
}

pub spec fn Directory.can_finish(self, lookup: Lookup) -> Bool { lookup.is_for(@buckets.size()) }

pub inline fn Directory.start_lookup(self, ip: Ip) -> Lookup {
  claim buckets.home.calls.size == 1
  claim result.ip == ip and @can_finish(result)

  @buckets.start_lookup(ip)
}

// This is all that most packets need. It returns none if the lookup has to be finished.
internal inline fn Directory.confirmed_at_home(self, lookup: Lookup, now: MonotonicTime) -> Mac? {
  proved require @can_finish(lookup)

  claim if result is some(mac) {
    @entries.get(lookup.ip) is some(entry) and entry.belief.status(now) == :confirmed(mac)
  }

  bucket = @buckets.at_home(lookup)
  if bucket.ip == lookup.ip and now < bucket.confirmed_until { bucket.owner } else { none }
}

// A send to a confirmed neighbor needs only the owner, which saves reading the entry's detail.
pub type Found = confirmed(Mac) | unconfirmed(Entry?)

internal inline fn Directory.finish_lookup(edit self, lookup: Lookup, now: MonotonicTime) -> Found {
  proved require @can_finish(lookup)

  claim never panics
  claim Buckets.search_from.calls.size == 1
  claim identical(@entries, old @entries)
  claim match @entries.get(lookup.ip)?.belief.status(now) {
    some(:confirmed(owner)) => result == :confirmed(owner)
    else => result == :unconfirmed(@entries.get(lookup.ip))
  }

  claim every id in 0..@capacity() {
    @inquiry_of(id) == (old self).inquiry_of(id) and @turn_of(id) == (old self).turn_of(id)
  }

  bucket = @buckets.finish_lookup(lookup)
  if now < bucket.confirmed_until { return :confirmed(bucket.owner) }
  :unconfirmed(@entry_in(bucket))
}

pub inline fn Directory.prefetch(self, ip: Ip) { @buckets.prefetch(ip) }

pub inline fn Directory.get(self, ip: Ip) -> Entry? {
  claim never panics
  claim result == @entries.get(ip)

  @entry_in(@buckets.at(@buckets.find(ip)))
}

inline fn Directory.entry_in(self, bucket: Bucket) -> Entry? {
  if bucket.ip == empty.ip { return none }
  Entry { ip: bucket.ip, id: bucket.id, belief: @belief_in(bucket) }
}

inline fn Directory.belief_in(self, bucket: Bucket) -> Belief {
  Detail { origin, until, .. } = @details[bucket.id]
  Bucket { owner, confirmed_until, .. } = bucket

  // A match on the origin would be a jump table, which made a mixed load 7% slower.
  if origin.purpose is some(purpose) {
    if confirmed_until > long_ago { return :answered(owner, confirmed_until, purpose) }
    if owner == no_owner { :asking(purpose) } else { :rechecking(owner, purpose) }
  } else if owner == no_owner {
    if origin is :failed_unknown { :failed_unknown(until) } else { :failed_known(until) }
  } else {
    if origin is :disputed { :disputed(owner) } else { :overheard(owner) }
  }
}

// Adds an address that isn't here, and returns its id. If need be, this forgets the least useful
// entry. It returns none if there's none to spare.
internal fn Directory.add(edit self, ip: Ip, belief: Belief, now: MonotonicTime) -> u32? {
  require ip != empty.ip
  proved require not @entries.has(ip) and can_store(belief)

  claim never panics
  claim if result is some(id) {
    @entries.get(ip) == Entry { ip, id, belief } and @has_renewed(id, old self)
  } else {
    identical(self, old self)
  }

  // Only open inquiries can leave no room for another, and none of them is ever forgotten.
  claim if result is none and belief is :asking(_) { @is_full_of_inquiries() }

  claim every other: Ip {
    other == ip
      or @entries.get(other) == (old @entries).get(other)
      or (not @entries.has(other) and not (old @entries)[other].belief.is_inquiring())
  }

  if @groups.first(Int(Group.unused)) is none {
    victim = try @least_useful(now)

    // Otherwise anyone could empty the directory by asking questions from made-up addresses.
    if belief is :overheard(_) and victim.belief.is_confirmed(now) { return none }
    @remove(victim.ip)
  }

  id = @groups.first(Int(Group.unused)) else panic("room was just made")
  @ip_by_id[id] = ip
  @store(@buckets.find(ip), Entry { ip, id, belief })
  id
}

// An open inquiry is never forgotten, since packets may be waiting on it.
fn Directory.least_useful(self, now: MonotonicTime) -> Entry? {
  claim never panics
  claim if result is some(entry) {
    @entries.get(entry.ip) == entry and not entry.belief.is_inquiring()
  } else {
    every _, entry in @entries { entry.belief.is_inquiring() }
  }

  if (@oldest(:failed_unknown) else @oldest(:failed_known)) is some(entry) { return entry }
  answered = @oldest(:answered)
  if answered is some(entry) and not entry.belief.is_confirmed(now) { return entry }
  @oldest(:stale) else answered
}

// Changes the belief about an address that's here, and makes it the newest of its group.
internal fn Directory.set(edit self, ip: Ip, belief: Belief) {
  proved require @entries.has(ip) and can_store(belief)

  spec id = (old @entries)[ip].id
  claim never panics
  claim identical(@entries, (old @entries).with_entry(ip, Entry { ip, id, belief }))
  claim @has_renewed(id, old self)

  place = @buckets.find(ip)
  bucket = @buckets.at(place)
  if bucket.ip != ip { panic("only an address that has an entry is changed") }
  @store(place, Entry { ip, id: bucket.id, belief })
}

// The opposite of `belief_in`.
inline fn Directory.store(edit self, place: Int, entry: Entry) {
  proved require entry.ip != 0
    and @buckets.is_place_for(entry.ip, place)
    and can_store(entry.belief)
  proved require @ip_by_id.get(entry.id) == entry.ip
  proved require if @entries.get(entry.ip) is some(earlier) {
    earlier.id == entry.id
  } else {
    @groups.list_of(entry.id) == Int(Group.unused)
  }

  claim never panics
  claim identical(@entries, (old @entries).with_entry(entry.ip, entry))
  claim @has_renewed(entry.id, old self)

  proof has_spare_buckets(self)
  Entry { ip, id, belief } = entry
  (owner, confirmed_until, detail) = match belief {
    :asking(purpose) => (no_owner, long_ago, Detail.new_inquiry(purpose))
    :answered(mac, until, purpose) => (mac, until, Detail { origin: origin_for(purpose) })
    :overheard(mac) => (mac, long_ago, Detail { origin: :overheard })
    :disputed(mac) => (mac, long_ago, Detail { origin: :disputed })
    :rechecking(mac, purpose) => (mac, long_ago, Detail.new_inquiry(purpose))
    :failed_unknown(until) => (no_owner, long_ago, Detail { origin: :failed_unknown, until })
    :failed_known(until) => (no_owner, long_ago, Detail { origin: :failed_known, until })
  }

  bucket = Bucket { confirmed_until, owner, ip, id }
  prove is_packed(belief, bucket, detail)
  @buckets.put(place, bucket)
  @details[id] = detail
  prove are_packed(@entries.with_entry(ip, entry), @buckets.contents, @details)
  @groups.move_to_back(id, Int(group_of(belief)))
  @searches.set(id, belief.is_search())
  @entries = proof_only(@entries.with_entry(ip, entry))
  prove are_grouped(@entries, @ip_by_id, @groups)
  prove are_enrolled(@entries, @ip_by_id, @searches.members())
}

// These two are for an entry whose belief is `asking` or `rechecking`.
pub fn Directory.inquiry(self, id: u32) -> Inquiry {
  claim result == @inquiry_of(id)

  Inquiry { tries: @details[id].tries, deadline: @details[id].until }
}

internal fn Directory.set_inquiry(edit self, id: u32, inquiry: Inquiry) {
  require inquiry.tries > 0
  proved require any _, entry in @entries { entry.id == id and entry.belief.is_inquiring() }

  claim never panics
  claim identical(@entries, old @entries) and @inquiry_of(id) == inquiry
  claim every other in 0..@capacity() {
    @turn_of(other) == (old self).turn_of(other)
      and (other == id or @inquiry_of(other) == (old self).inquiry_of(other))
  }

  edit detail = @details[id]
  (detail.tries, detail.until) = (inquiry.tries, inquiry.deadline)
}

// Returns the id of the open inquiry that was set longest ago.
pub fn Directory.oldest_inquiry(self) -> u32? {
  claim if result is some(id) {
    @entry_of(id) is some(entry) and entry.belief.is_inquiring() and @inquiry_of(id).tries > 0
  }

  claim every _, entry in @entries {
    if entry.belief.is_inquiring() { result is some(id) and @turn_of(id) <= @turn_of(entry.id) }
  }

  @groups.first(Int(Group.inquiring))
}

pub fn Directory.search_count(self) -> Size { @searches.size }

// Returns the open search that was opened first.
pub fn Directory.oldest_search(self) -> Entry? {
  claim never panics
  claim (result is none) == (@search_count() == 0)
  claim if result is some(entry) { @entries.get(entry.ip) == entry and entry.belief.is_search() }

  id = try @searches.first()
  Entry { ip: @ip_by_id[id], id, belief: :asking(:search) }
}

// Whether `add` would find room for another inquiry.
pub fn Directory.has_room(self) -> Bool {
  claim never panics
  claim result == not @is_full_of_inquiries()

  for done, group in Group.all {
    invariant every id in 0..@capacity() {
      @groups.list_of(id) >= done or @groups.list_of(id) == Int(Group.inquiring)
    }

    if group is not :inquiring and @groups.first(Int(group)) is some(spare) {
      prove if @entry_of(spare) is some(entry) { not entry.belief.is_inquiring() }
      return true
    }
  }

  false
}

pub spec fn Directory.is_full_of_inquiries(self) -> Bool {
  every id in 0..@capacity() { @entry_of(id) is some(entry) and entry.belief.is_inquiring() }
}

pub spec fn Directory.entry_of(self, id: Int) -> Entry? {
  entry = try @entries.get(try @ip_by_id.get(id))
  if entry.id == id { entry } else { none }
}

internal fn Directory.entry_with_id(self, id: u32) -> Entry {
  proved require @entry_of(id) is not none

  claim never panics
  claim result == @entry_of(id)

  @get(@ip_by_id[id]) else panic("an id that's in use has an entry")
}

fn Directory.oldest(self, group: Group) -> Entry? {
  proved require group is not :unused

  claim never panics
  claim if result is some(entry) {
    @entries.get(entry.ip) == entry and group_of(entry.belief) == group
  } else {
    every _, entry in @entries { group_of(entry.belief) != group }
  }

  @entry_with_id(try @groups.first(Int(group)))
}

pub fn Directory.clear(edit self) {
  claim never panics
  claim every ip: Ip { not @entries.has(ip) }

  // Any order would do. The invariants only say that the groups before this one are empty.
  for done, group in Group.all {
    invariant @capacity() == (old self).capacity()
    invariant every _, entry in @entries { Int(group_of(entry.belief)) >= done }

    if group is :unused { continue }
    while @oldest(group) is some(entry) {
      decreases @entries.size()
      invariant @capacity() == (old self).capacity()
      invariant every _, other in @entries { Int(group_of(other.belief)) >= done }

      @remove(entry.ip)
    }
  }
}

internal fn Directory.remove(edit self, ip: Ip) {
  proved require @entries.has(ip)

  spec freed = (old @entries)[ip].id
  claim never panics
  claim identical(@entries, (old @entries).without(ip)) and @has_renewed(freed, old self)
  claim @entry_of(freed) is none
  claim every other in 0..@capacity() {
    @groups.list_of(other)
      == if other == freed { Int(Group.unused) } else { (old @groups).list_of(other) }
  }

  id = @buckets.remove(ip)
  @groups.move_to_back(id, Int(Group.unused))
  @searches.set(id, false)
  @entries = proof_only(@entries.without(ip))
}
