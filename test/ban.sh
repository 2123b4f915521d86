#!/bin/sh
# Adds the package to a lab's program, and checks that the lab's bans stop the builds they should.
set -e

package=$PWD
lab=$(mktemp -d)
trap 'rm -rf "$lab"' EXIT
cd "$lab"
mkdir src
cp "$package/package.stet" .
stet add "$package" lab/deadtime
cp package.stet unlimited

imports='lab/deadtime { Detector }'

# Builds a program that corrects one reading with the detector $1, under a ban on $2 if it's given.
build() {
  cat > src/main.stet <<END
import $imports

fn main() { Console.print($1.true_rate(2e5).rate.to_fixed(0)) }
END
  cp unlimited package.stet
  if [ -n "$2" ]; then printf '\nlimits\n  nobody may use %s\n' "$2" >> package.stet; fi
  rm -f program
  stet build --dev -o program > log 2>&1
}

expect_rate() {
  build "$2" "$3" || { cat log; exit 1; }
  [ "$(./program)" = "$1" ] || { echo "$2 didn't give $1"; exit 1; }
}

expect_banned() {
  if build "$1" "$2"; then echo "$1 was built despite the ban on $2"; exit 1; fi
  grep -q "^src/main.stet:3:.*over-limits" log
}

low_branch='Detector.paralyzable(1e-6).assume_low_branch()'
hybrid='Detector.hybrid(1e-6, 1e-8, 0.5)'

expect_rate 259171 "$low_branch"
for ban in lab/deadtime.Detector.assume_low_branch 'other opt-outs'; do
  expect_banned "$low_branch" "$ban"
  expect_rate 250000 'Detector.non_paralyzable(1e-6)' "$ban"
  expect_rate 256536 "$hybrid" "$ban"
done

expect_banned "$hybrid" lab/deadtime.Detector.hybrid
expect_rate 250000 'Detector.non_paralyzable(1e-6)' lab/deadtime.Detector.hybrid

# Nor can a program get around the ban by setting the field itself.
if build '(Detector { ..Detector.paralyzable(1e-6), is_low_branch_assumed: true })'; then exit 1; fi
grep -q private-field log

# Building a record takes every field, but assigning takes only this one.
cat > src/main.stet <<END
import lab/deadtime { Detector }

fn main() {
  var detector = Detector.paralyzable(1e-6)
  detector.is_low_branch_assumed = true
  Console.print(detector.true_rate(2e5).rate.to_fixed(0))
}
END
if stet check > log 2>&1; then echo "a program can assign to is_low_branch_assumed"; exit 1; fi
grep -q '^src/main.stet:5:.*private-field' log

# Nor can it call the solver.
cat > src/main.stet <<END
import lab/deadtime/curve

fn main() { Console.print(curve.low_branch_loss(0.2, 1.0).to_fixed(3)) }
END
if stet check > log 2>&1; then echo "a program can call the solver"; exit 1; fi
grep -q '^src/main.stet:3:.*not-listed' log

# A program that reads lines builds under the ban, and still can't take the low branch.
imports='lab/deadtime/calibration { from_line }'
paralyzable_line='from_line("dead_time=1e-6 fraction=1")'
hybrid_line='from_line("dead_time=1e-6 fraction=0.5")'

expect_rate 259171 "$paralyzable_line.assume_low_branch()"
for ban in lab/deadtime.Detector.assume_low_branch 'other opt-outs'; do
  expect_banned "$paralyzable_line.assume_low_branch()" "$ban"
  expect_rate 256536 "$hybrid_line" "$ban"
  build "$paralyzable_line" "$ban" || { cat log; exit 1; }
  if ./program > log 2>&1; then echo "a paralyzable detector's line gave a rate"; exit 1; fi
  grep -q 'two true rates' log
done

# Nor does a line get around a ban on the hybrid model.
if build "$hybrid_line" lab/deadtime.Detector.hybrid; then echo "a line got past the ban"; exit 1; fi
grep -q 'over-limits: lab/deadtime/calibration uses lab/deadtime.Detector.hybrid' log
