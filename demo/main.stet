// Three hosts share a simulated wire. They settle who has which address, and then Ann sends to a
// neighbor that's there, one that has gone stale, and one that doesn't exist.
import neighbors { Ip, Mac }
import neighbors/wire { Wire }

const names: List<Text> = ["ann", "bob", "cy"]
const ann = 0
const bob = 1
const cy = 2

fn address(last: u8) -> Ip { Ip.of_bytes(10, 0, 0, last) }

// Lets time pass, and prints what happened.
fn watch(edit lan: Wire<Text>, title: Str, time: Duration) {
  Console.print(title)
  for event in lan.run_for(time) {
    news = match event.action {
      :emitted(:arp(to, _)) => if to == Mac.broadcast() { "ARP to everyone" } else { "ARP to {to}" }
      :emitted(:notice(notice)) => "{notice}"
      :emitted(:dropped(to, packet, reason)) => "dropped '{packet}' for {to}: {reason.name}"
      :received(:packet(packet)) => "got '{packet}'"
      :emitted(:packet(_, _)) | :received(:arp(_)) => continue
    }

    seconds = event.time.float_seconds().to_fixed(3)
    Console.print("{seconds.pad_start(9)}  {names[event.host].pad_end(3)}  {news}")
  }
}

fn main() {
  var lan = Wire<Text>.new()
  for n in 1..=names.size { _ = lan.attach(Mac(u64(0x0200_0000_0000 + n))) }

  lan.claim_address(ann, address(1))
  lan.claim_address(bob, address(2))
  watch(edit lan, "Ann and Bob probe for their addresses.", 10s)

  lan.claim_address(cy, address(2))
  watch(edit lan, "Cy wants Bob's address.", 10s)

  for word in ["one", "two", "three"] { lan.send(ann, address(2), word) }
  watch(edit lan, "Ann's three packets for Bob share one inquiry.", 1m)

  lan.send(ann, address(2), "four")
  watch(edit lan, "A minute later Bob is stale, so only he is asked, and nothing waits.", 10s)

  lan.send(ann, address(9), "hello?")
  watch(edit lan, "Nobody has 10.0.0.9.", 10s)
}
