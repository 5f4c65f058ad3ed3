// Compares a Host with a plain version, which has a few lists that it searches from the start. The
// plain version shares no logic with the package.
import random
import ../arp { Message }
import ../helpers { at, reply, request }
import ../neighbors { Mac, SearchLimit, Settings, Status }
import ../test/common { ip, mac }
import ./rig { Outputs, Rig }

// A question is open while `tries` is above 0. `until` is when that question, a confirmation or a
// failure runs out.
type Neighbor {
  n: Int,
  owner: Int? = none,
  was_answered: Bool = false,
  tries: Int = 0,
  until: Duration = 0s,
  is_unknown: Bool = false,     // It failed in a search.
  is_from_rival: Bool = false,  // A rival started the inquiry that's open, or that was answered.
  is_pinned: Bool = false,      // No rival can take it.
}

// The neighbors are in the order that they last changed, and the packets in order of arrival.
type Model {
  settings: Settings,
  now: Duration,
  neighbors: List<Neighbor> = [],
  parked: List<(Int, Int)> = [],
  searches: List<Int> = [],  // In the order that they were opened.
  allowance: Duration = 0s,  // A search costs one interval of this.
  outputs: Outputs = [],
}

fn Model.earn(edit self, amount: Duration) {
  limit = @settings.search_limit else return
  @allowance = min(@allowance + amount, limit.count * limit.interval)
}

fn Model.wait(edit self, time: Duration) {
  @now += time
  @earn(time)
}

fn Model.find(self, n: Int) -> Neighbor? { try @neighbors.first_where(neighbor => neighbor.n == n) }

fn Model.status(self, n: Int) -> Status? {
  neighbor = try @find(n)
  if neighbor.owner is some(owner) {
    return if neighbor.was_answered and @now < neighbor.until {
      :confirmed(mac(owner))
    } else {
      :stale(mac(owner))
    }
  }

  if neighbor.tries > 0 { :unresolved } else if @now < neighbor.until { :failed } else { none }
}

fn Model.put(edit self, neighbor: Neighbor) {
  @neighbors.retain(other => other.n != neighbor.n)
  @neighbors.push(neighbor)
}

fn Model.make_room(edit self, may_forget_confirmed: Bool) -> Bool {
  if @neighbors.size < @settings.max_neighbors { return true }
  idle = @neighbors.filter(neighbor => neighbor.tries == 0)
  victims = idle.filter(it => it.is_unknown)
    + idle.filter(it => it.owner is none)
    + idle.filter(it => it.was_answered and it.until <= @now)
    + idle.filter(it => not it.was_answered)
    + idle.filter(_ => may_forget_confirmed)

  victim = victims.first() else return false
  @neighbors.retain(other => other.n != victim.n)
  true
}

fn Model.ask(edit self, n: Int, owner: Int?, tries: Int, is_from_rival: Bool = false) {
  @put(Neighbor { n, owner, tries, until: @now + @settings.retry_interval, is_from_rival })
  to = owner.map(mac) else Mac(0xffff_ffff_ffff)
  @outputs.push(:arp(to, request(mac(1), ip(1), ip(n)).encode()))
}

fn Model.unpark(edit self, n: Int) -> List<Int> {
  packets = @parked.filter(((to, _)) => to == n).map(((_, packet)) => packet)
  @parked.retain(((to, _)) => to != n)
  packets
}

// The position of these neighbors' oldest packet, if together they have half of the store.
fn Model.oldest_if_half(self, group: [Int]) -> Int? {
  if 2 * @parked.count(((to, _)) => group.has(to)) < @settings.max_parked { return none }
  @parked.find_where(((to, _)) => group.has(to))
}

fn Model.give_way(edit self) {
  limit = @settings.search_limit else return
  is_full = @neighbors.count(neighbor => neighbor.tries > 0) == @settings.max_neighbors
  if @searches.is_empty() or (@searches.size < limit.count and not is_full) { return }
  n = @searches.remove(0)
  @neighbors.retain(other => other.n != n)
  for packet in @unpark(n) { @outputs.push(:dropped(ip(n), packet, :crowded_out)) }
}

fn Model.send(edit self, n: Int, packet: Int) {
  if @status(n) is none and @find(n)?.is_unknown == false { @ask(n, none, 1) }
  if @status(n) is none {
    cost = @settings.search_limit?.interval else 0s
    if @allowance < cost { return @outputs.push(:dropped(ip(n), packet, :rate_limited)) }
    @give_way()
    if @find(n) is none and not @make_room(true) {
      return @outputs.push(:dropped(ip(n), packet, :too_many_inquiries))
    }

    @allowance -= cost
    @searches.push(n)
    @ask(n, none, 1)
  }

  neighbor = @find(n) else panic("it was just added")
  if neighbor.owner is some(owner) {
    @outputs.push(:packet(mac(owner), packet))
    if @status(n) is some(:stale(_)) and neighbor.tries == 0 { @ask(n, owner, 1) }
  } else if neighbor.tries == 0 {
    @outputs.push(:dropped(ip(n), packet, :unreachable))
  } else {
    if @parked.size == @settings.max_parked {
      searches = @searches.filter(_ => @settings.search_limit is not none)
      oldest = @oldest_if_half([n]) else @oldest_if_half(searches) else 0
      (to, pushed_out) = @parked.remove(oldest)
      @outputs.push(:dropped(ip(to), pushed_out, :store_full))
    }

    @parked.push((n, packet))
  }
}

fn Model.forget(edit self, n: Int) {
  @neighbors.retain(other => other.n != n)
  @searches.retain(other => other != n)
  for packet in @unpark(n) { @outputs.push(:dropped(ip(n), packet, :forgotten)) }
}

type Kind = answer | question | other_reply | other_question

fn Model.hear(edit self, n: Int, claimant: Int, kind: Kind) {
  if kind is :question {
    answer = Message { ..reply(mac(1), ip(1)), target_mac: mac(claimant), target_ip: ip(n) }
    @outputs.push(:arp(mac(claimant), answer.encode()))
  }

  noted = Neighbor { n, owner: claimant }
  if @status(n) is none {
    if kind is :question and (@find(n) is not none or @make_room(false)) { @put(noted) }
    return
  }

  neighbor = @find(n) else panic("it has a status")
  if neighbor.owner is some(owner) and owner != claimant {
    is_held = neighbor.tries > 0 or neighbor.is_pinned
    if not is_held and kind is not :answer and @status(n) is some(:stale(_)) {
      @put(noted)
      return @outputs.push(:notice(:neighbor_moved(ip(n), mac(owner), mac(claimant))))
    }

    @outputs.push(:notice(:duplicate_claim(ip(n), mac(owner), mac(claimant))))
    if @status(n) is not some(:confirmed(_)) { return }
    if neighbor.is_from_rival { return @put(Neighbor { n, owner, is_pinned: true }) }
    return @ask(n, owner, 1, is_from_rival: true)
  }

  if kind is :answer and neighbor.tries > 0 {
    until = @now + @settings.confirmed_for
    @put(Neighbor { ..noted, was_answered: true, until, is_from_rival: neighbor.is_from_rival })
  } else if neighbor.owner is none {
    @put(noted)
  }

  if @searches.has(n) and @settings.search_limit is some(limit) { @earn(limit.interval) }
  @searches.retain(other => other != n)
  for packet in @unpark(n) { @outputs.push(:packet(mac(claimant), packet)) }
}

fn Model.tick(edit self) {
  for neighbor in @neighbors.filter(it => it.tries > 0 and it.until <= @now) {
    n = neighbor.n
    if neighbor.tries < @settings.tries {
      @ask(n, neighbor.owner, neighbor.tries + 1, neighbor.is_from_rival)
    } else if neighbor.owner is not none {
      @ask(n, none, 1, neighbor.is_from_rival)
    } else {
      @put(Neighbor { n, until: @now + @settings.failed_for, is_unknown: @searches.has(n) })
      @searches.retain(other => other != n)
      for packet in @unpark(n) { @outputs.push(:dropped(ip(n), packet, :unreachable)) }
      @outputs.push(:notice(:neighbor_failed(ip(n))))
    }
  }
}

fn message(n: Int, claimant: Int, kind: Kind) -> Message {
  match kind {
    :answer => reply(mac(claimant), ip(n))
    :question => request(mac(claimant), ip(n), ip(1))
    :other_reply => Message { ..reply(mac(claimant), ip(n)), target_ip: ip(99) }
    :other_question => request(mac(claimant), ip(n), ip(99))
  }
}

type Small = Int where 1 <= it <= 6

test "a host agrees with the plain version" (
  seed: u32,
  max_neighbors: Small,
  max_parked: Small,
  tries: Small,
  count: Small,
) {
  var rng = random.new(seed)
  interval = rng.below(5) * 750ms
  search_limit = each(none, some(SearchLimit { count, interval }))
  settings = Settings {
    max_neighbors,
    max_parked,
    tries,
    confirmed_for: 4s,
    failed_for: 2s,
    search_limit,
  }

  var rig = Rig.ready(settings)
  var model = Model { settings, now: rig.now, allowance: count * interval }

  // Forgetting cuts inquiries short, so half of the runs go without it.
  choices = each(10, 11)
  honesty = each(0.8, 0.5)
  for step in 0..300 {
    n = 2 + rng.below(5)
    outputs = match rng.below(choices) {
      0..=4 => {
        model.send(n, step)
        rig.send(ip(n), step)
      }
      5..=6 => {
        claimant = if rng.chance(honesty) { n } else { 20 }
        kind = if rng.chance(0.5) { Kind.answer } else { Kind.all[rng.below(4)] }
        model.hear(n, claimant, kind)
        rig.hear(message(n, claimant, kind))
      }
      7 => {
        model.wait(rng.below(4) * 500ms)  // The caller is late to tick.
        rig.now = model.now
        Outputs()
      }
      10 => {
        model.forget(n)
        rig.forget(ip(n))
      }
      else => {
        model.wait(rng.below(3) * 500ms)
        model.tick()
        rig.now = model.now
        rig.tick()
      }
    }

    expect outputs == replace(edit model.outputs, [])
    expect rig.host.parked_count() == model.parked.size
    expect rig.host.search_count() == model.searches.size
    expect rig.host.next_deadline()
      == model.neighbors.filter(it => it.tries > 0).map(it => at(it.until)).min()
    for other in 2..7 { expect rig.status(other) == model.status(other) }
  }
}
