#!/bin/sh
# Copies README.md's bans into a lab's project, just as they're printed, and checks what they reach.
set -e

package=$PWD
lab=$(mktemp -d)
trap 'rm -rf "$lab"' EXIT
cd "$lab"
cp "$package/package.stet" .
stet add "$package" lab/deadtime
cp package.stet unlimited

# Prints README.md's first block that bans $1.
readme_block() {
  awk -v line="  nobody may use $1" '
    /^```/ { if (found) { printf "%s", block; exit }; block = ""; next }
    { block = block $0 "\n" }
    $0 == line { found = 1 }
    END { if (!found) { print "README.md has no block with" line > "/dev/stderr"; exit 1 } }
  ' "$package/README.md"
}

ban() { { cat unlimited; echo; readme_block "$1"; } > package.stet; }

# Writes the file $1, with the line in $import and the code $2.
write() {
  mkdir -p "$(dirname "$1")"
  printf '%s\n\n%s\n' "$import" "$2" > "$1"
}

# Prints code that corrects one reading with the detector $1.
rate() { echo "($1.true_rate(2e5).rate.to_fixed(1)) catch _ { \"refused\" }"; }
program() { echo "fn main() { Console.print($(rate "$1")) }"; }

expect_allowed() { stet "$@" > log 2>&1 || { cat log; exit 1; }; }
expect_printed() { grep -qxF "$1" log || { cat log; echo "expected $1"; exit 1; }; }

expect_banned() {
  if stet "$@" > log 2>&1; then echo stet "$@" got past the ban; cat package.stet; exit 1; fi
  grep -q 'error: over-limits: .*nobody may use' log || { cat log; exit 1; }
}

# Checks that `stet $@` passes with no ban, and that each of the bans in $bans stops it.
expect_reached() {
  for name in $bans; do
    ban "$name"
    expect_banned "$@"
  done

  cp unlimited package.stet
  expect_allowed "$@"
}

# Checks that the bans in $bans stop every kind of code that uses the detector $1, which otherwise
# gives the rate $2, and that they leave an innocent main program alone.
expect_all_reached() {
  write src/main.stet "$(program "$1")"
  expect_reached run
  expect_printed "$2"

  (import=$detector; write src/main.stet "$(program 'Detector.non_paralyzable(1e-6)')")
  for file in src/other/main.stet src/analyze.stet analyze.stet; do
    write $file "$(program "$1")"
    expect_reached run $file
    expect_printed "$2"
    for name in $bans; do
      ban "$name"
      expect_allowed run src/main.stet
      expect_printed 250000.0
    done

    rm $file
  done

  write src/rates.stet "export fn rate() -> Text { $(rate "$1") }"
  expect_reached build src/rates.stet --lib c --dev -o library
  rm -r src library

  cp unlimited without_page
  printf '\nui site/\n' >> unlimited
  write site/src/app.stet "fn rate() -> Text { $(rate "$1") }

view Page() { <main>{rate()}</main> }"
  expect_reached build site/src/app.stet --dev
  rm -r site
  mv without_page unlimited
}

IFS=,  # Commas separate the names in $bans, since one has a space in it.
detector='import lab/deadtime { Detector }'
low_branch='Detector.paralyzable(1e-6).assume_low_branch()'

# The hybrid model's block has to ban the marked call too, since a program can have only one block.
import=$detector
bans='lab/deadtime.Detector.assume_low_branch,other opt-outs,lab/deadtime.Detector.hybrid'
expect_all_reached "$low_branch" 259171.1

# A program with a block of its own doesn't slip out from under a ban.
write src/other/main.stet "$(program "$low_branch")"
for name in $bans; do
  ban "$name"
  printf '\nlimits src/other/main.stet\n  may read data\n' >> package.stet
  if stet run src/other/main.stet > log 2>&1; then echo "its own block lifted the ban"; exit 1; fi
  grep -q 'error: over-limits: .*both cover this program' log
done

rm -r src

bans=lab/deadtime.Detector.hybrid
expect_all_reached 'Detector.hybrid(1e-6, 1e-8, 0.5)' 256536.0

import='import lab/deadtime/calibration { from_line }'
expect_all_reached 'from_line("dead_time=1e-6 fraction=0.5")' 256536.0
