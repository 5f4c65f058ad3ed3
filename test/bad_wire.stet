// Measures how often a newcomer wins an address that's in use, for the figures in README.md. It
// panics if they aren't what the README's advice says they should be.
import neighbors { Settings }
import neighbors/wire { Conditions, Wire }
import ./common { ip, mac }

const runs = 100_000
const address = ip(1)

fn wrong_wins(conditions: Conditions, settings: Settings) -> Int {
  var wins = 0
  for seed in 0..runs {
    var lan = Wire<Int>.new(conditions, seed)
    lan.claim_address(lan.attach(mac(1)), address)
    _ = lan.run_for(1m)

    // A host's delays come from its hardware address.
    lan.claim_address(lan.attach(mac(2 + seed), settings), address)
    wins += lan.run_for(2m).count(event => event.action is :emitted(:notice(:address_won(_))))
  }

  wins
}

fn main() {
  for loss in [0.1, 0.3] {
    for probes in [1, 3, 5, 10, 20, 30] {
      wins = wrong_wins(Conditions { loss }, Settings { probes })
      Console.print("loss {loss}, probes {probes}: {wins} of {runs}")

      // Every probe or its answer has to be lost. This allows about five standard deviations.
      expected = F64(runs) * (loss * (2.0 - loss)).powi(probes)
      if (F64(wins) - expected).abs() > 5.0 * expected.sqrt() { panic("expected {expected}") }
    }
  }

  for (defense_wait, expected) in [(2s, runs), (7s, 0)] {
    wins = wrong_wins(Conditions { latency: 3s }, Settings { defense_wait })
    Console.print("latency 3s, defense_wait {defense_wait}: {wins} of {runs}")
    if wins != expected { panic("expected {expected}") }
  }
}
