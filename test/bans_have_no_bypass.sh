#!/bin/sh
# Checks that a program under a ban has no other way to the low branch, and keeps what isn't banned.
. test/lab.sh

# build_with DETECTOR: Builds ./program, which prints that detector's rate.
build_with() {
  write_program src/main.stet "$1"
  rm -f program
  stet build --dev -o program
}

# expect_rate RATE DETECTOR: Checks that its program builds, and prints just that rate.
expect_rate() {
  expect_success build_with "$2"
  [ "$(./program)" = "$1" ] || stop "$2 didn't give $1"
}

# This is the error that blames the program's own call.
banned_call='^src/main.stet:3:.*over-limits'

non_paralyzable='Detector.non_paralyzable(1e-6)'
paralyzable='Detector.paralyzable(1e-6)'
paralyzable_line='from_line("dead_time=1e-6 fraction=1")'
hybrid='Detector.hybrid(1e-6, 1e-8, 0.5)'
hybrid_line='from_line("dead_time=1e-6 fraction=0.5")'

# A program that reads lines builds under a ban on the marked call, and still can't make that call.
for ban in marked_call opt_outs; do
  use_ban $ban
  expect_failure "$banned_call" build_with "$paralyzable.assume_low_branch()"
  expect_failure "$banned_call" build_with "$paralyzable_line.assume_low_branch()"
  expect_success build_with "$paralyzable_line"
  expect_failure 'two true rates' ./program

  expect_rate 250000.0 "$non_paralyzable"
  expect_rate 256536.0 "$hybrid"
  expect_rate 256536.0 "$hybrid_line"
done

# A line doesn't get around the ban on the hybrid model.
use_ban hybrid
expect_failure "$banned_call" build_with "$hybrid"
expect_failure 'over-limits: lab/deadtime/calibration uses lab/deadtime.Detector.hybrid' \
  build_with "$hybrid_line"
expect_rate 250000.0 "$non_paralyzable"

# Even with no ban, the marked call is the only way.
use_ban none
expect_rate 259171.1 "$paralyzable.assume_low_branch()"
expect_rate 259171.1 "$paralyzable_line.assume_low_branch()"
expect_failure private-field build_with "(Detector { ..$paralyzable, is_low_branch_assumed: true })"

# Building a record takes every field, but assigning takes only this one.
write_code src/main.stet "fn main() {
  var detector = $paralyzable
  detector.is_low_branch_assumed = true
  Console.print($(rate_text detector))
}"
expect_failure '^src/main.stet:5:.*private-field' stet check

cat > src/main.stet <<END
import lab/deadtime/curve

fn main() { Console.print(curve.low_branch_loss(0.2, 1.0).to_fixed(3)) }
END
expect_failure '^src/main.stet:3:.*not-listed' stet check
