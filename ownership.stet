// A host's claim to its own address: probing for it, announcing it and defending it (RFC 5227).
// This decides what to do. The caller sends the messages.
import random
import ./addresses { Ip, Mac }
import ./arp { Message }

// These come from RFC 5227, section 1.1. Its PROBE_NUM and ANNOUNCE_WAIT are settings.
const probe_wait = 1s
const probe_min = 1s
const probe_max = 2s
const announce_interval = 2s
const max_conflicts = 10
const rate_limit_interval = 60s
const defend_interval = 10s

pub type ProbeCount = Int where it >= 1
pub type Standing = no_address | probing(Ip) | using(Ip)

// What the host has to do when its time comes.
pub type Duty =
  | probe(Ip)
  | start_using(Ip)  // This is also the first announcement.
  | announce(Ip)     // This is the second and last.

// What the host has to do about a rival for its address.
pub type Reaction = abandon_probe(Ip) | defend(Ip) | give_up(Ip)

pub type Ownership {
  pub readonly probes: ProbeCount,
  pub readonly defense_wait: Duration,
  rng: random.Rng,
  pub readonly standing: Standing = :no_address,

  // When the next duty is due, if there is one.
  pub readonly deadline: MonotonicTime? = none,

  // How many probes have been sent for the address.
  pub readonly probes_sent: Int where it >= 0 = 0,
  last_defense: MonotonicTime? = none,

  // The conflicts since an address was last won. Counting stops where the rate limit starts.
  conflicts: Int where 0 <= it <= max_conflicts = 0,
  last_conflict: MonotonicTime = MonotonicTime.distant_past(),
}
  claim @probes_sent <= @probes

// The delays are seeded by the hardware address, so hosts that start together don't probe in step.
pub fn Ownership.new(mac: Mac, probes: ProbeCount, defense_wait: Duration) -> Ownership {
  claim result.standing is :no_address

  Ownership { probes, defense_wait, rng: random.new(u64(mac)) }
}

pub fn Ownership.start_probing(edit self, address: Ip, now: MonotonicTime) {
  claim @standing == :probing(address) and @probes_sent == 0

  var due = now + @random_delay(0s, probe_wait)
  if @conflicts == max_conflicts { due = max(due, @last_conflict + rate_limit_interval) }
  @enter(:probing(address), due)
}

pub fn Ownership.release(edit self) {
  claim @standing is :no_address

  @enter(:no_address, none)
}

// Returns the duty that's due, if any. The next is timed from now, and not from the old deadline,
// so that a caller who falls behind never cuts short the time that a rival has to answer.
pub fn Ownership.tick(edit self, now: MonotonicTime) -> Duty? {
  // The only change of standing is to win the address, after every probe and the wait for answers.
  claim if result is some(:start_using(address)) {
    old @standing == :probing(address)
      and @standing == :using(address)
      and old @probes_sent == @probes
      and old @deadline is some(due)
      and now >= due
  } else {
    @standing == old @standing
  }

  claim if @standing is :probing(address) {
    if result is none {
      @probes_sent == old @probes_sent and @deadline == old @deadline
    } else {
      result == :probe(address)
        and @probes_sent == old @probes_sent + 1
        and (@probes_sent < @probes or @deadline == now + @defense_wait)
    }
  }

  claim if result is some(:probe(address)) { @standing == :probing(address) }
  claim if result is some(:announce(address)) { @standing == :using(address) }

  if now < try @deadline { return none }
  match @standing {
    :no_address => none
    :probing(address) if @probes_sent < @probes => {
      @probes_sent += 1
      wait = if @probes_sent < @probes {
        @random_delay(probe_min, probe_max)
      } else {
        @defense_wait
      }

      @deadline = now + wait
      :probe(address)
    }
    :probing(address) => {
      @enter(:using(address), now + announce_interval)
      @conflicts = 0
      :start_using(address)
    }
    :using(address) => {
      @deadline = none
      :announce(address)
    }
  }
}

// Returns what to do if another host's message shows that it wants or uses this one's address.
pub fn Ownership.hear(edit self, message: Message, now: MonotonicTime) -> Reaction? {
  claim @standing == old @standing or @standing is :no_address

  claim if old @standing is :probing(address) and message.sender_ip == address {
    @standing is :no_address
  }

  claim match result {
    some(:abandon_probe(address)) => old @standing == :probing(address) and @standing is :no_address
    some(:defend(address)) => @standing == :using(address) and message.sender_ip == address
    some(:give_up(address)) =>
      old @standing == :using(address) and @standing is :no_address and message.sender_ip == address
    none => identical(self, old self) and @standing != :using(message.sender_ip)
  }

  match @standing {
    :probing(address) if message.sender_ip == address or message.is_probe_for(address) => {
      @concede(now)
      :abandon_probe(address)
    }
    :using(address) if message.sender_ip == address => {
      // If both hosts always defended, they would argue forever.
      if @last_defense is some(last) and now - last < defend_interval {
        @concede(now)
        return :give_up(address)
      }

      @last_defense = now
      :defend(address)
    }
    else => none
  }
}

fn Ownership.concede(edit self, now: MonotonicTime) {
  @release()
  @last_conflict = now
  if @conflicts < max_conflicts { @conflicts += 1 }
}

fn Ownership.enter(edit self, standing: Standing, deadline: MonotonicTime?) {
  @standing = standing
  @deadline = deadline
  @probes_sent = 0
  @last_defense = none
}

fn Ownership.random_delay(edit self, shortest: Duration, longest: Duration) -> Duration {
  require shortest < longest

  shortest + @rng.below((longest - shortest).micros()) * 1us
}
