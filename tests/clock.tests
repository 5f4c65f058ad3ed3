// What a host does when its caller's clock steps back, or reaches the end of time.
import ../helpers { at, probe }
import ../neighbors { Settings }
import ../test/common { ip, mac }
import ./rig { Rig, broadcast, who_has, win_of }

const longest = Duration.from_seconds(Int.max_value())

test "a clock that steps back or jumps to the end of time loses no packet" {
  var rig = Rig.ready(), dropped = List<Int>()
  _ = rig.send(ip(2), 1)
  rig.now -= 1h
  _ = rig.send(ip(3), 2)
  rig.host.tick(MonotonicTime.distant_future(), out => {
    if out is :dropped(_, packet, :unreachable) { dropped.push(packet) }
  })

  expect dropped == [1, 2] and rig.host.next_deadline() is none
}

test "a question that's asked after the clock steps back waits behind an earlier one" {
  var rig = Rig.ready()
  expect rig.wait_until(3600s) == [] and rig.send(ip(2), 1) == [who_has(2)]
  rig.now = 20s
  expect rig.send(ip(3), 2) == [who_has(3)] and rig.host.parked_count() == 2
  expect rig.host.next_deadline() == at(3601s)
  rig.now = 21s
  expect rig.tick() == []
  rig.now = 3601s
  expect rig.tick() == [who_has(2), who_has(3)]
}

test "a tick at the end of time doesn't ask all of an inquiry's questions at once" {
  var rig = Rig.ready(Settings { tries: each(1000, Int.max_value()) }), questions = 0
  _ = rig.send(ip(2), 1)
  rig.host.tick(MonotonicTime.distant_future(), out => {
    questions += Int(out is :arp(_, _))
    expect questions <= 1
  })

  expect rig.host.parked_count() == 0 and rig.host.next_deadline() is none
}

test "a tick at the end of time sends only one of endless probes" {
  var rig = Rig.probing(Settings { probes: Int.max_value() })
  rig.now = longest
  expect at(rig.now) == MonotonicTime.distant_future()
  expect rig.tick() == [broadcast(probe(mac(1), ip(1)))]
  expect rig.host.standing() == :probing(ip(1))
}

test "a wait for a defense that would run past the end of time is over when time ends" {
  var rig = Rig.probing(Settings { probes: 1, defense_wait: longest })
  _ = rig.wait_for_probe(1)
  expect rig.wait(MonotonicTime.distant_future() - at(rig.now) - 1us) == [] and rig.tick() == []
  rig.now += 1us
  expect rig.tick() == win_of(1)
}
