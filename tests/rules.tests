// Watches for a breach of the rules in NOTES.md, on a bad wire where hosts compete for addresses.
// It only looks at what goes into each host and what comes out.
import random
import ../arp
import ../helpers { at }
import ../neighbors { Ip, Mac, Settings }
import ../test/common { ip, mac }
import ../wire { Conditions, Event, Wire }
import ./rig { Rig }

const host_count = 5

// What has been seen of one host.
type Watch {
  settings: Settings,
  waiting: Map<Int, Ip> = Map(),  // The packets that haven't come back, with their destinations.
  last_sent: Map<Ip, Int> = Map(),
  open_questions: Map<Ip, Duration> = Map(),
  claims_heard: Set<(Ip, Mac)> = Set(),
  wanted: Ip = Ip(0),
  probe_times: List<Duration> = [],
  was_defended: Bool = false,
  has_won: Bool = false,
}

fn Watch.see(edit self, event: Event<Int>) {
  match event.action {
    :received(:arp(bytes)) => {
      message = arp.decode(bytes)
      @claims_heard.add((message.sender_ip, message.sender_mac))
      _ = @open_questions.swap_remove(message.sender_ip)
      if message.sender_ip == @wanted and not @has_won { @was_defended = true }
    }
    :emitted(:packet(to, packet)) => {
      destination = @waiting.swap_remove(packet) else panic("a packet came back twice")
      expect @last_sent.all((other, last) => other != destination or last < packet)
      @last_sent[destination] = packet
      expect @claims_heard.has((destination, to))
      expect @has_won
    }
    :emitted(:dropped(to, packet, _)) => expect @waiting.swap_remove(packet) == to
    :emitted(:arp(to, bytes)) => {
      message = arp.decode(bytes)
      if message.sender_ip == 0 {
        expect to == Mac.broadcast() and message.target_ip == @wanted
        return @probe_times.push(event.time)
      }

      expect message.sender_ip == @wanted and not @was_defended
      if message.operation is :reply or message.target_ip == @wanted { return }
      if @open_questions.get(message.target_ip) is some(asked) { expect event.time - asked >= 1s }
      @open_questions[message.target_ip] = event.time
    }
    :emitted(:notice(:address_won(address))) => {
      expect address == @wanted and not @was_defended
      expect @probe_times.size == @settings.probes
      expect @probe_times.all(sent => event.time - sent >= @settings.defense_wait)
      @has_won = true
    }
    :emitted(:notice(:address_lost(_, _))) => @has_won = false
    :emitted(:notice(_)) | :received(:packet(_)) => {}
  }
}

type Tenths = Int where 0 <= it <= 5
type Small = Int where 1 <= it <= 8

test "the rules hold on a bad wire" (
  seed: u32,
  loss: Tenths,
  max_neighbors: Small,
  max_parked: Small,
) {
  conditions = Conditions { jitter: 1500ms, loss: F64(loss) / 10.0, repetition: 0.2 }
  var wire = Wire<Int>.new(conditions, seed), rng = random.new(seed)
  var watches = List<Watch>()
  for n in 0..host_count {
    (probes, defense_wait) = (1 + rng.below(5), (1 + rng.below(7)) * 500ms)
    settings = Settings { max_neighbors, max_parked, confirmed_for: 5s, probes, defense_wait }
    _ = wire.attach(mac(n), settings)
    watches.push(Watch { settings })
  }

  for step in 0..500 {
    host = rng.below(host_count)
    address = ip(rng.below(host_count + 1))
    if wire.hosts[host].standing() is :no_address or rng.chance(0.01) {
      wire.claim_address(host, address)
      edit watch = watches[host]
      (watch.wanted, watch.was_defended, watch.has_won) = (address, false, false)
      watch.open_questions.clear()
      watch.probe_times.clear()
    } else if rng.chance(0.05) {
      wire.set_plugged(host, rng.chance(0.7))
    } else if rng.chance(0.05) {
      wire.forget_neighbor(host, address)
      watches[host].claims_heard.retain(((other, _)) => other != address)
      _ = watches[host].open_questions.swap_remove(address)
    } else {
      watches[host].waiting[step] = address
      wire.send(host, address, step)
    }

    for event in wire.run_for(rng.below(300) * 1ms) { watches[event.host].see(event) }
    for n, watch in watches {
      expect watch.waiting.size == wire.hosts[n].parked_count() <= max_parked
    }
  }

  // No packet waits for longer than one inquiry.
  for event in wire.run_for(3s) { watches[event.host].see(event) }
  expect watches.all(watch => watch.waiting.is_empty())
}

type Offset = Int where 0 <= it < 28

test "damaged messages do no harm" (damages: List<(Offset, u8)>) {
  var rig = Rig.ready(Settings { max_neighbors: 2 }), returned = 0
  edit host = rig.host
  for step, (offset, byte) in damages {
    now = at(20s + step * 1s)
    var bytes = helpers.reply(mac(2), ip(2)).encode()
    bytes[offset] = byte
    host.send(ip(2), step, now, out => returned += Int(out is :packet(_, _) | :dropped(_, _, _)))
    host.receive(bytes, now, out => {
      if out is :packet(to, _) { expect to.is_unicast() }
      if out is :arp(to, _) { expect to.is_unicast() or to == Mac.broadcast() }
      returned += Int(out is :packet(_, _) | :dropped(_, _, _))
    }) catch _ {}

    expect returned + host.parked_count() == step + 1
  }
}
