// Two hosts that get the same calls, except for those that a test gives to the disturbed one alone.
// A test compares what they put out, to show what the disturbance leaves as it was.
import random
import ../helpers { announcement, reply }
import ../neighbors { Settings }
import ../test/common { ip, mac }
import ./rig { Outputs, Rig }

pub data Twins { calm: Rig, disturbed: Rig }

// It's 20 s, and each has just confirmed these neighbors.
pub fn Twins.new(known: [Int], settings: Settings) -> Twins {
  Twins {
    calm: Rig.with_confirmed(known, settings),
    disturbed: Rig.with_confirmed(known, settings),
  }
}

// Each of these returns what the calm twin put out, and then what the disturbed one did.

pub fn Twins.send(edit self, n: Int, packet: Int) -> (Outputs, Outputs) {
  (@calm.send(ip(n), packet), @disturbed.send(ip(n), packet))
}

// One of so many hosts claims ip(n), usually in a reply.
pub fn Twins.hear_any_claim(
  edit self,
  edit rng: random.Rng,
  n: Int,
  claimants: Int,
) -> (Outputs, Outputs) {
  claimant = mac(20 + rng.below(claimants))
  message = if rng.chance(0.8) { reply(claimant, ip(n)) } else { announcement(claimant, ip(n)) }
  (@calm.hear(message), @disturbed.hear(message))
}

// Up to half a second passes before the tick.
pub fn Twins.tick_soon(edit self, edit rng: random.Rng) -> (Outputs, Outputs) {
  @calm.now += rng.below(3) * 250ms
  @disturbed.now = @calm.now
  (@calm.tick(), @disturbed.tick())
}
