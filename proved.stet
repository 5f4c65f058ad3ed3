// This file is only here for its proofs. A law about several calls is a function that makes them.
import ./ledger { Ledger }
import ./neighbors { Host, Ip, Output, Settings, is_claim_on }
import ./resolver { Resolver }

// No settings let a host go without a probe, or without a wait for the answer.
claim every settings: Settings { settings.probes >= 1 and settings.defense_wait > 0s }

// Everything that can be done to a host, short of claiming an address again.
pub type Call = send(Ip, Int) | receive(List<u8>) | tick | forget_neighbor(Ip) | release_address

// Once a probe has heard a defense, the host has no address and puts nothing on the wire, whatever
// follows and whenever it does.
pub fn defend_then_carry_on(
  edit host: Host<Int>,
  defense: [u8],
  heard_at: MonotonicTime,
  calls: [(Call, MonotonicTime)],
) {
  proved require host.standing() is :probing(address) and is_claim_on(address, defense)

  claim host.standing() is :no_address
  claim host.record().frame_count() == (old host).record().frame_count()

  host.receive(defense, heard_at, _ => {})
  for (call, now) in calls {
    match call {
      :send(to, packet) => host.send(to, packet, now, _ => {})
      :receive(payload) => host.receive(payload, now, _ => {}) catch _ {}
      :tick => host.tick(now, _ => {})
      :forget_neighbor(neighbor) => host.forget_neighbor(neighbor, _ => {})
      :release_address => host.release_address(_ => {})
    }
  }
}

// A confirmed neighbor's packet reaches the caller's own closure at once, and nothing else does.
pub fn send_to_confirmed(
  edit host: Host<Int>,
  to: Ip,
  packet: Int,
  now: MonotonicTime,
) -> List<Output<Int>> {
  claim if (old host).status(to, now) is some(:confirmed(owner)) {
    result == [Output<Int>.packet(owner, packet)]
  }

  var outputs = List<Output<Int>>()
  host.send(to, packet, now, (take out) => outputs.push(out))
  outputs
}

pub type Method =
  | claim_address
  | send
  | receive
  | tick
  | forget_neighbor
  | release_address
  | status
  | search_count
  | next_deadline

// A host that has been made needs no more memory, if its caller's `emit` doesn't. Nor does any call
// panic, whatever state the host is in, and whatever bytes, address and time it's given.
pub fn make_any_call(
  edit host: Host<Int>,
  method: Method,
  address: Ip,
  payload: [u8],
  now: MonotonicTime,
) {
  claim never allocates
  claim never panics

  // A question is only withdrawn early when its search gives way, or the caller forgets it.
  claim never uses Ledger.note_withdrawal except [Resolver.crowd_out, Host.forget_neighbor]
  claim if method is not :forget_neighbor { Host.forget_neighbor never called }

  match method {
    :claim_address => host.claim_address(address, now, _ => {}) catch _ {}
    :send => host.send(address, 0, now, _ => {})
    :receive => host.receive(payload, now, _ => {}) catch _ {}
    :tick => host.tick(now, _ => {})
    :forget_neighbor => host.forget_neighbor(address, _ => {})
    :release_address => host.release_address(_ => {})
    :status => _ = host.status(address, now)
    :search_count => _ = host.search_count()
    :next_deadline => _ = host.next_deadline()
  }
}

pub fn close_any_host(take host: Host<Int>) {
  claim never panics

  host.close(_ => {})
}

// No frame makes a host hang.
pub fn receive_any_bytes(edit host: Host<Int>, payload: [u8], now: MonotonicTime) {
  claim terminates

  host.receive(payload, now, _ => {}) catch _ {}
}

// Nor does any time.
pub fn tick_at_any_time(edit host: Host<Int>, now: MonotonicTime) {
  claim terminates

  host.tick(now, _ => {})
}
