// A hash table of fixed size, which holds the part of each neighbor's entry that a send needs.
import ./addresses { Ip, Mac }

// Unless the neighbor has answered, `confirmed_until` is `long_ago`, so that one comparison tests
// both the belief and the time.
pub data Bucket { confirmed_until: MonotonicTime, owner: Mac, ip: Ip, id: u32 }

pub const long_ago = MonotonicTime.distant_past()

// No neighbor has either of the zero addresses.
pub const no_owner = Mac(0)
pub const empty = Bucket { confirmed_until: long_ago, owner: no_owner, ip: Ip(0), id: 0 }

pub type Buckets {
  items: List<Bucket>,  // This uses linear probing.

  // The map that the table stands for, and where each of its addresses is.
  pub readonly contents: ProofOnly<SpecMap<Ip, Bucket>> = proof_only(SpecMap<Ip, Bucket>()),
  places: ProofOnly<SpecMap<Ip, Int>> = proof_only(SpecMap<Ip, Int>()),
} where 0 < items.size < 1 << 32
  // Some bucket is always empty, so a search ends.
  claim @items.count(bucket => bucket.ip != 0) == @contents.size() < @items.size
  claim every at, bucket in @items {
    bucket == empty or (@contents.get(bucket.ip) == bucket and @places.get(bucket.ip) == at)
  }
  claim every ip, bucket in @contents {
    ip != 0 and bucket.ip == ip and @places.get(ip) is some(at) and @items.get(at) == bucket
  }
  // No empty bucket comes between an address and its home.
  claim every at, bucket in @items {
    every gap, other in @items {
      if bucket.ip != 0 and other.ip == 0 {
        not is_passed(gap, home_for(bucket.ip, @items.size), at)
      }
    }
  }

pub spec fn Buckets.size(self) -> Int { @items.size }

// The proofs hold for any hash.
spec fn home_for(ip: Ip, size: Int) -> Int {
  opaque

  claim if size > 0 { 0 <= result < size }

  Int(ip.spread()) * size / (1 << 32)
}

// Whether a search that starts at one bucket reads this one before it gets to another.
spec fn is_passed(bucket: Int, from: Int, to: Int) -> Bool {
  if from <= to { from <= bucket < to } else { from <= bucket or bucket < to }
}

spec fn steps(from: Int, to: Int, size: Int) -> Int {
  if from <= to { to - from } else { to - from + size }
}

// Whether this bucket has the address, or else is the empty one where it belongs.
pub spec fn Buckets.is_place_for(self, ip: Ip, at: Int) -> Bool {
  0 <= at < @items.size
    and @items[at] == (@contents.get(ip) else empty)
    and every gap, bucket in @items {
      bucket.ip != 0 or not is_passed(gap, home_for(ip, @items.size), at)
    }
}

pub fn Buckets.new(size: Int) -> Buckets {
  claim result.size() == size and result.contents.is_empty()

  Buckets { items: List.filled(size, empty) }
}

// A lookup that has been started. It's at the address's home, which is the first bucket to read.
pub type Lookup { pub readonly ip: Ip, pub readonly home: Int }

pub spec fn Lookup.is_for(self, size: Int) -> Bool { @home == home_for(@ip, size) }

pub inline fn Buckets.start_lookup(self, ip: Ip) -> Lookup {
  claim result.ip == ip and result.is_for(@size())

  Lookup { ip, home: home(ip, @items.size) }
}

// This may be another address's bucket.
internal inline fn Buckets.at_home(self, lookup: Lookup) -> Bucket {
  proved require lookup.is_for(@size())

  claim result == empty or @contents.get(result.ip) == result

  @items[lookup.home]
}

// A bucket that's found further on is moved to its home, so a busy neighbor is nearly always there.
// The one that it displaces can still be found, since there's no gap between the two buckets.
internal inline fn Buckets.finish_lookup(edit self, lookup: Lookup) -> Bucket {
  proved require lookup.is_for(@size())

  claim never panics
  claim terminates
  claim Buckets.search_from.calls.size == 1
  claim result == (@contents.get(lookup.ip) else empty)
  claim identical(@contents, old @contents) and @size() == (old self).size()

  at = @search_from(lookup.home, lookup.ip)
  bucket = @items[at]
  if bucket.ip != empty.ip and at != lookup.home {
    @places =
      proof_only(@places.with_entry(@items[lookup.home].ip, at).with_entry(bucket.ip, lookup.home))
    @items.swap(lookup.home, at)
  }

  bucket
}

pub inline fn Buckets.prefetch(self, ip: Ip) { @items.prefetch(home(ip, @items.size)) }

pub inline fn Buckets.find(self, ip: Ip) -> Int {
  claim @is_place_for(ip, result)

  @search_from(home(ip, @items.size), ip)
}

pub inline fn Buckets.at(self, place: Int) -> Bucket { @items[place] }

inline fn Buckets.search_from(self, start: Int, ip: Ip) -> Int {
  proved require start == home_for(ip, @size())

  claim never panics
  claim terminates
  claim @is_place_for(ip, result)

  spec end = @items.find_where(bucket => bucket.ip == 0) else -1
  var at = start
  while @items[at].ip != ip and @items[at].ip != empty.ip {
    decreases steps(at, end, @items.size)
    invariant every passed, bucket in @items {
      if is_passed(passed, start, at) { bucket.ip != ip and bucket.ip != 0 }
    }

    at = after(at, @items.size)
  }

  at
}

internal inline fn Buckets.put(edit self, place: Int, bucket: Bucket) {
  proved require bucket.ip != 0 and @is_place_for(bucket.ip, place)
  proved require @contents.size() + 1 < @size()

  claim identical(@contents, (old @contents).with_entry(bucket.ip, bucket))
  claim @size() == (old self).size()

  @items[place] = bucket
  @contents = proof_only(@contents.with_entry(bucket.ip, bucket))
  @places = proof_only(@places.with_entry(bucket.ip, place))
}

// Later buckets move back to close the gap, so that searches don't slow down as neighbors come and
// go. This returns the id that the address had.
internal inline fn Buckets.remove(edit self, ip: Ip) -> u32 {
  proved require @contents.has(ip)

  claim never panics
  claim terminates
  claim result == (old @contents)[ip].id
  claim identical(@contents, (old @contents).without(ip)) and @size() == (old self).size()

  size = @items.size
  var gap = @find(ip), at = after(gap, size)
  id = @items[gap].id
  spec end = @items.find_where(bucket => bucket.ip == 0) else -1
  @contents = proof_only(@contents.without(ip))
  while @items[at].ip != empty.ip {
    decreases steps(at, end, size)

    // The table is whole apart from the gap, which no bucket between it and `at` depends on.
    invariant @items.size == size and 0 <= gap < size and 0 <= at < size and gap != at
    invariant @items[gap].ip != 0 and @items.get(end) == empty and not is_passed(end, gap, at)
    invariant @items.count(bucket => bucket.ip != 0) == (old @contents).size()
    invariant every place, bucket in @items {
      place == gap
        or bucket == empty
        or (@contents.get(bucket.ip) == bucket and @places.get(bucket.ip) == place)
    }

    invariant every other, bucket in @contents {
      @places.get(other) is some(place) and place != gap and @items.get(place) == bucket
    }

    invariant every place, bucket in @items {
      every hole, other in @items {
        if bucket.ip != 0 and other.ip == 0 {
          not is_passed(hole, home_for(bucket.ip, size), place)
        }
      }
    }

    invariant every place, bucket in @items {
      if is_passed(place, gap, at) {
        bucket.ip != 0 and not is_passed(gap, home_for(bucket.ip, size), place)
      }
    }

    // A bucket can't move to before its home, where a search for it starts.
    if distance(home(@items[at].ip, size), at, size) >= distance(gap, at, size) {
      @places = proof_only(@places.with_entry(@items[at].ip, gap))
      @items[gap] = @items[at]
      gap = at
    }

    at = after(at, size)
  }

  @items[gap] = empty
  id
}

inline fn home(ip: Ip, size: Int) -> Int {
  claim result == home_for(ip, size)

  Int(u64(ip.spread()) * u64(size) / (1 << 32))
}

fn after(bucket: Int, size: Int) -> Int {
  if bucket + 1 < size { bucket + 1 } else { 0 }
}

// The steps that a search takes to get from one bucket to another.
fn distance(from: Int, to: Int, size: Int) -> Int {
  if from <= to { to - from } else { to - from + size }
}
