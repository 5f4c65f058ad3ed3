// This file is only here for its proofs. A law about several calls is a function that makes them.
import ./neighbors { Host, Ip, is_claim_on }

// Everything that can be done to a host, short of claiming an address again.
pub type Call = send(Ip, Int) | receive(List<u8>) | tick | release_address

// Once a probe has heard a defense, the host has no address and puts nothing on the wire, whatever
// follows and whenever it does.
pub fn defend_then_carry_on(
  edit host: Host<Int>,
  defense: [u8],
  heard_at: MonotonicTime,
  calls: [(Call, MonotonicTime)],
) {
  proved require host.standing() is :probing(address) and is_claim_on(address, defense)

  claim host.standing() is :no_address
  claim host.record().frame_count() == (old host).record().frame_count()

  host.receive(defense, heard_at, _ => {})
  for (call, now) in calls {
    invariant host.standing() is :no_address
    invariant host.record().frame_count() == (old host).record().frame_count()

    match call {
      :send(to, packet) => host.send(to, packet, now, _ => {})
      :receive(payload) => host.receive(payload, now, _ => {}) catch _ {}
      :tick => host.tick(now, _ => {})
      :release_address => host.release_address(_ => {})
    }
  }
}

// A host that has been made needs no more memory, if its caller's `emit` doesn't.
pub fn make_every_call(edit host: Host<Int>, address: Ip, payload: [u8], now: MonotonicTime) {
  claim never allocates

  host.claim_address(address, now, _ => {}) catch _ {}
  host.send(address, 0, now, _ => {})
  host.receive(payload, now, _ => {}) catch _ {}
  host.tick(now, _ => {})
  host.release_address(_ => {})
  _ = host.status(address, now)
  _ = host.next_deadline()
}
