import random
import ./helpers { at }
import ./test/common { ip, mac }

fn directory_of(beliefs: [Belief]) -> Directory {
  var directory = Directory.new(beliefs.size)
  for index, belief in beliefs { _ = directory.add(ip(index), belief, at(0s)) }
  directory
}

fn Directory.home(self, address: Ip) -> Int { @start_lookup(address).home }

test "a full directory forgets failed searches, failed neighbors, the stale and then the confirmed" {
  var directory = directory_of([
    :rechecking(mac(0), :refresh),
    :answered(mac(1), at(1s), :search),
    :answered(mac(2), at(9s), :search),
    :overheard(mac(3)),
    :failed_known(at(1s)),
    :failed_unknown(at(9s)),
    :disputed(mac(6)),
  ])

  for victim in [5, 4, 1, 3, 6, 2] {
    expect directory.get(ip(victim)) is not none
    expect directory.add(ip(10 + victim), :asking(:search), at(5s)) is not none
    expect directory.get(ip(victim)) is none
  }

  expect directory.add(ip(20), :asking(:search), at(5s)) is none
}

test "hearsay doesn't push out a confirmed neighbor" {
  var directory = directory_of([:answered(mac(0), at(9s), :search)])
  expect directory.add(ip(1), :overheard(mac(1)), at(8s)) is none
  expect directory.add(ip(1), :overheard(mac(1)), at(9s)) is not none
}

test "inquiries come up in the order that they were last set" {
  var directory = directory_of([:asking(:search), :overheard(mac(1)), :asking(:search)])
  directory.set(ip(1), :rechecking(mac(1), :refresh))
  directory.set(ip(0), :asking(:search))
  for n in [2, 1, 0] {
    expect directory.oldest_inquiry() is some(id) and directory.entry_with_id(id).ip == ip(n)
    directory.set(ip(n), :failed_unknown(at(0s)))
  }

  expect directory.oldest_inquiry() is none
}

test "colliding addresses are all found as they come and go" (seed: u32) {
  var directory = Directory.new(8), model = Map<Ip, u32>(), rng = random.new(seed)
  bucket_count = 8 * buckets_per_entry

  // These all start in the last two buckets or the first two, so their runs wrap around.
  crowd =
    List.filled_by(128, ip).filter(address => (directory.home(address) + 2) % bucket_count < 4)
  expect crowd.size > 8

  for _ in 0..100 {
    address = crowd[rng.below(crowd.size)]
    if model.swap_remove(address) is not none {
      directory.remove(address)
    } else if directory.add(address, :asking(:search), at(0s)) is some(id) {
      expect id < 8 and not model.values().has(id)
      model[address] = id
    } else {
      expect model.size == 8
    }

    // This moves the entry to its home, and another out of the way.
    wanted = crowd[rng.below(crowd.size)]
    expect directory.finish_lookup(directory.start_lookup(wanted), at(0s)) is :unconfirmed(entry)
      and entry?.id == model.get(wanted)
    expect crowd.all(other => directory.get(other)?.id == model.get(other))
  }

  directory.clear()
  expect every place in 0..bucket_count { directory.buckets.at(place) == empty }
}

test "every belief reads back as it was set" {
  until = each(at(9s), long_ago + 1us, MonotonicTime.distant_future())
  var beliefs: List<Belief> = [
    :overheard(mac(1)),
    :disputed(mac(1)),
    :failed_unknown(at(9s)),
    :failed_known(at(9s)),
  ]
  for purpose in Purpose.all {
    beliefs.extend([
      :asking(purpose),
      :answered(mac(1), until, purpose),
      :rechecking(mac(1), purpose),
    ])
  }

  (first, second) = (beliefs[each(0..beliefs.size)], beliefs[each(0..beliefs.size)])
  var directory = directory_of([first])
  expect directory.get(ip(0))?.belief == first
  directory.set(ip(0), second)
  expect directory.get(ip(0))?.belief == second
  expect directory.search_count() == Int(second == :asking(:search))
  for now in [long_ago, at(9s - 1us), at(9s)] {
    expect directory.confirmed_at_home(directory.start_lookup(ip(0)), now)
      == if second.is_confirmed(now) { some(mac(1)) } else { none }
    expect directory.confirmed_at_home(directory.start_lookup(Ip(0)), now) is none
  }
}

test "neighbors that share a home each get their own packets" (turns: List<u8>) {
  var directory = Directory.new(4)
  crowd = List.filled_by(100, n => n).filter(n => directory.home(ip(n)) == 11)
  for n in crowd[..4] {
    _ = directory.add(ip(n), :answered(mac(n), at(9s), :search), at(0s))
  }

  for turn in turns {
    n = crowd[turn % 4]
    (lookup, stranger) = (directory.start_lookup(ip(n)), directory.start_lookup(ip(crowd[4])))
    expect directory.finish_lookup(lookup, at(9s - 1us)) == :confirmed(mac(n))
    expect directory.finish_lookup(lookup, at(9s)) is :unconfirmed(entry)
      and entry?.belief == :answered(mac(n), at(9s), :search)
    expect directory.confirmed_at_home(lookup, at(0s)) == mac(n)
    expect directory.confirmed_at_home(stranger, at(0s)) is none
    expect directory.finish_lookup(stranger, at(0s)) == :unconfirmed(none)
  }
}

test "consecutive addresses don't collide" {
  capacity = each(1, 2, 100, 256, 4096, 16_384)
  directory = Directory.new(capacity)
  expect Set.of(List.filled_by(capacity, n => directory.home(ip(n)))).size == capacity
}
