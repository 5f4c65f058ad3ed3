// What a host refuses, and how it ends. The tests of its other subjects are in tests/, a file for
// each.
import ./helpers { announcement, at, reply }
import ./test/common { ip, mac }
import ./tests/rig { Rig, rival }

test "a group's address can't be a host's own" {
  expect Host<Int>.new(Mac.broadcast()) fails NotUnicast {}
  var rig = Rig.ready()
  expect rig.host.claim_address(Ip(each(0, 0xe000_0001)), at(0s), _ => {}) fails NotUnicast {}
  expect rig.host.standing() == :using(ip(1))
}

test "a frame that can't be read is refused" {
  var rig = Rig.ready()
  expect rig.host.receive([1, 2, 3], at(0s), _ => {}) fails :too_short
}

test "a host that loses its address drops its packets, and sends no more" {
  var rig = Rig.ready()
  _ = rig.send(ip(2), 1)
  _ = rig.send(ip(3), 2)
  _ = rig.hear(reply(mac(3), ip(3)))
  _ = rig.hear(announcement(mac(rival), ip(1)))
  expect rig.hear(announcement(mac(rival), ip(1)))
    == [:dropped(ip(2), 1, :no_address), :notice(:address_lost(ip(1), mac(rival)))]

  expect rig.send(ip(3), 3) == [:dropped(ip(3), 3, :no_address)]
  expect rig.host.next_deadline() is none
}

test "releasing or changing the address reports the parked packets, oldest first" {
  var rig = Rig.ready()
  for packet, n in [3, 2, 3] { _ = rig.send(ip(n), packet) }
  outputs = if each(true, false) { rig.release_address() } else { rig.claim_address(5) }
  expect outputs == [
    :dropped(ip(3), 0, :no_address),
    :dropped(ip(2), 1, :no_address),
    :dropped(ip(3), 2, :no_address),
  ]
  expect rig.status(2) is none and rig.send(ip(2), 3) == [:dropped(ip(2), 3, :no_address)]
}

unique type Buffer { number: Int } must finish

fn finish(take out: Output<Buffer>, edit finished: List<Int>) {
  match take out {
    :packet(_, buffer) | :dropped(_, buffer, _) => {
      Buffer { number } = take buffer
      finished.push(number)
    }
    :arp(_, _) | :notice(_) => {}
  }
}

test "packets that can't be copied or discarded come back when the host is closed" {
  var host = Host<Buffer>.new(mac(1)), finished = List<Int>()
  host.claim_address(ip(1), at(0s), (take out) => finish(out, edit finished)) catch e {
    panic("{e}")
  }

  while host.next_deadline() is some(due) {
    host.tick(due, (take out) => finish(out, edit finished))
  }

  for number in [2, 3] {
    host.send(ip(number), Buffer { number }, at(10s), (take out) => finish(out, edit finished))
  }

  expect finished == []
  host.close((take out) => finish(out, edit finished))
  expect finished == [2, 3]
}
