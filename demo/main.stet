// Corrects the readings of a Geiger tube and of a paralyzable scintillator.
import deadtime { Detector }

fn main() {
  tube = Detector.hybrid(100e-6, dead_time_uncertainty: 2e-6, paralyzable_fraction: 0.3)
  estimate = tube.true_rate(2000.0)
  Console.print("tube: {estimate.rate.to_fixed(0)} ± {estimate.uncertainty.to_fixed(0)} per second")
  Console.print("tallies: {tube.true_tallies([12, 0, 250, 400], interval: 0.1)}")
  _ = tube.true_tallies([12, 900], interval: 0.1) catch refusal { Console.print("{refusal}") }

  scintillator = Detector.paralyzable(1e-6)
  _ = scintillator.true_rate(200_000.0) catch refusal { Console.print("scintillator: {refusal}") }

  // This is right only because the source is known to give under a million events per second.
  weak = scintillator.assume_low_branch().true_rate(200_000.0)
  Console.print("with a weak source: {weak.rate.to_fixed(0)} per second")
}
