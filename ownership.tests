import ./helpers { announcement, at, probe, reply, request }
import ./test/common { ip, mac }

fn probing(host: Mac = mac(1), probes: ProbeCount = 3, defense_wait: Duration = 2s) -> Ownership {
  var ownership = Ownership.new(host, probes, defense_wait)
  ownership.start_probing(ip(1), at(0s))
  ownership
}

// Does every duty on time, and returns each with the wait that came before it.
fn Ownership.finish(edit self) -> List<(Duty?, Duration)> {
  var duties = List<(Duty?, Duration)>(), now = at(0s)
  while @deadline is some(due) {
    expect @tick(due - 1us) is none
    duties.push((@tick(due), due - now))
    now = due
  }

  duties
}

fn using(defense_wait: Duration) -> Ownership {
  var ownership = probing(defense_wait: defense_wait)
  _ = ownership.finish()
  ownership
}

test "an address is won after three probes, on the standard schedule" (host: Mac) {
  var ownership = probing(host)
  [first, second, third, win, last] = ownership.finish() else panic("there are five duties")
  expect [first, second, third].all(((duty, _)) => duty == :probe(ip(1)))
  expect 0s <= first.1 <= 1s and 1s <= second.1 <= 2s and 1s <= third.1 <= 2s
  expect win.0 == :start_using(ip(1)) and win.1 == 2s
  expect last.0 == :announce(ip(1)) and last.1 == 2s
  expect ownership.standing == :using(ip(1))
}

type FewProbes = Int where 1 <= it <= 300
type Wait = Duration where 0s < it <= 1000h

test "the settings change the probes and the wait, and no other time" (
  host: Mac,
  probes: FewProbes,
  defense_wait: Wait,
) {
  var ownership = probing(host, probes, defense_wait)
  duties = ownership.finish()
  expect duties.size == probes + 2
  for n, (duty, wait) in duties[..probes] {
    expect duty == :probe(ip(1)) and if n == 0 { 0s <= wait <= 1s } else { 1s <= wait <= 2s }
  }

  (win, last) = (duties[probes], duties[probes + 1])
  expect win.0 == :start_using(ip(1)) and win.1 == defense_wait
  expect last.0 == :announce(ip(1)) and last.1 == 2s
}

// A simulation's events depend on these, so they have to stay the same from version to version.
test "the default schedule is repeatable to the microsecond" {
  var ownership = probing()
  expect ownership.finish().map(((_, wait)) => wait) == [164563us, 1342994us, 1552678us, 2s, 2s]
  ownership.start_probing(ip(2), at(0s))
  expect ownership.finish().map(((_, wait)) => wait) == [443195us, 1434208us, 1914080us, 2s, 2s]
}

test "hosts that start together don't probe in step" {
  expect probing(mac(1)).deadline != probing(mac(2)).deadline
}

test "a caller who falls behind still sends every probe, and waits for answers" {
  var ownership = probing()
  for hour in 1..=3 {
    expect ownership.tick(at(hour * 1h)) == :probe(ip(1))
    expect ownership.tick(at(hour * 1h + 999ms)) is none
  }
}

test "a rival ends the probe at any stage" {
  var ownership = probing()
  for hour in 0..each(0..=3) { _ = ownership.tick(at((hour + 1) * 1h)) }
  rival = each(reply(mac(2), ip(1)), request(mac(2), ip(1), ip(9)), probe(mac(2), ip(1)))
  expect ownership.hear(rival, at(4h)) == :abandon_probe(ip(1))
  expect ownership.tick(at(5h)) is none and ownership.standing is :no_address
}

test "a question or another address's probe isn't a rival" {
  var ownership = probing()
  message = each(request(mac(2), ip(2), ip(1)), probe(mac(2), ip(2)))
  expect ownership.hear(message, at(0s)) is none
  expect ownership.standing == :probing(ip(1))
}

test "an address is defended once in ten seconds, and then given up" {
  var ownership = using(each(2s, 100ms, 30s))
  rival = announcement(mac(2), ip(1))
  expect ownership.hear(probe(mac(2), ip(1)), at(59s)) is none
  expect ownership.hear(rival, at(60s)) == :defend(ip(1))
  expect ownership.hear(rival, at(70s)) == :defend(ip(1))
  expect ownership.hear(rival, at(80s - 1us)) == :give_up(ip(1))
  expect ownership.standing is :no_address
}

test "after ten conflicts each probe waits a minute, until an address is won" {
  var ownership = Ownership.new(mac(1), each(3, 1, 30), each(2s, 100ms, 1h))
  for conflicts in 0..12 {
    ownership.start_probing(ip(1), at(0s))
    expect (ownership.deadline == at(60s)) == (conflicts >= 10)
    _ = ownership.hear(reply(mac(2), ip(1)), at(0s))
  }

  ownership.start_probing(ip(2), at(0s))
  _ = ownership.finish()
  ownership.start_probing(ip(3), at(0s))
  expect ownership.deadline is some(due) and due <= at(1s)
}

test "only a conflict puts a probe off, and for a minute, however the caller claims" (seed: u32) {
  var ownership = Ownership.new(mac(1), 3, 2s), rng = random.new(seed), now = at(0s)
  var conflicts = List<MonotonicTime>()  // Since an address was last won.
  for _ in 0..1000 {
    match rng.below(20) {
      0..=6 => {
        ownership.start_probing(ip(1), now)
        allowed = if conflicts.size >= 10 { conflicts[conflicts.size - 1] + 1m } else { now }
        expect ownership.deadline is some(due)
          and max(now, allowed) <= due <= max(now + 1s, allowed)
      }
      7..=12 => {
        reaction = ownership.hear(announcement(mac(2), ip(1)), now)
        if reaction is some(:abandon_probe(_) | :give_up(_)) { conflicts.push(now) }
      }
      13 => ownership.release()
      else => {
        now += rng.below(100) * if rng.chance(0.8) { 10ms } else { 700ms }
        while ownership.deadline is some(due) and due <= now {
          if ownership.tick(due) is some(:start_using(_)) { conflicts.clear() }
        }
      }
    }
  }
}
