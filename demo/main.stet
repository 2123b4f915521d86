// Corrects the readings of a Geiger tube and of a paralyzable scintillator.
import deadtime { Correction, Detector, Interval }
import deadtime/calibration

fn main() {
  tube = Detector.hybrid(100e-6, dead_time_uncertainty: 2e-6, paralyzable_fraction: 0.3)
  estimate = tube.true_rate(2000.0)
  Console.print("tube: {estimate.rate.to_fixed(0)} ± {estimate.uncertainty.to_fixed(0)} per second")
  Console.print("tallies: {tube.true_tallies([12, 0, 250, 400], interval: 0.1)}")
  _ = tube.true_tallies([12, 900], interval: 0.1) catch refusal { Console.print("{refusal}") }

  scintillator = Detector.paralyzable(1e-6)
  _ = scintillator.true_rate(200_000.0) catch refusal { Console.print("scintillator: {refusal}") }

  // This is right only because the source is known to give under a million events per second.
  weak = scintillator.assume_low_branch().true_rate(200_000.0)
  Console.print("with a weak source: {weak.rate.to_fixed(0)} per second")

  print_run(tube)

  line = calibration.to_line(tube)
  Console.print("{line} gives {calibration.from_line(line).true_rate(2000.0).rate.to_fixed(0)}")
  _ = calibration.from_line("dead_time=100us fraction=0") catch slip { Console.print("{slip}") }
}

fn print_run(tube: Detector) {
  run = tube.true_run([
    Interval { tally: 2000, length: 1.0 },
    Interval { tally: 900, length: 0.1 },
    Interval { tally: 3000, length: 2.0 },
  ])

  for entry in run.entries {
    match entry {
      :corrected(Correction { tally, rate, uncertainty }) =>
        Console.print("{tally} at {rate.to_fixed(0)} ± {uncertainty.combined.to_fixed(0)}")
      :refused(reason) => Console.print("refused: {reason}")
    }
  }

  if run.summary is some(summary) {
    mean = "{summary.mean_rate.to_fixed(0)} ± {summary.uncertainty.combined.to_fixed(0)}"
    Console.print("{summary.corrected_total} at {mean}, with {summary.left_out} left out")
  }
}
