#!/bin/sh
# Copies README.md's bans into a lab's project, just as they're printed, and checks what they reach.
set -e

package=$PWD
lab=$(mktemp -d)
trap 'rm -rf "$lab"' EXIT
cd "$lab"
cp "$package/package.stet" .
stet add "$package" lab/deadtime
cp package.stet unlimited

# Prints README.md's first block that bans $1.
readme_block() {
  awk -v line="  nobody may use $1" '
    /^```/ { if (found) { printf "%s", block; exit }; block = ""; next }
    { block = block $0 "\n" }
    $0 == line { found = 1 }
    END { if (!found) { print "README.md has no block with" line > "/dev/stderr"; exit 1 } }
  ' "$package/README.md"
}

ban() { { cat unlimited; echo; readme_block "$1"; } > package.stet; }
lift_ban() { cp unlimited package.stet; }

# Writes the file $1, with the code $2.
write() {
  mkdir -p "$(dirname "$1")"
  printf 'import lab/deadtime { Detector }\n\n%s\n' "$2" > "$1"
}

# Prints code that corrects one reading with the detector $1.
rate() { echo "($1.true_rate(2e5).rate.to_fixed(1)) catch _ { \"refused\" }"; }
program() { echo "fn main() { Console.print($(rate "$1")) }"; }

# Each of these is given the arguments for stet, after any text that it should print.
expect_allowed() { stet "$@" > log 2>&1 || { cat log; exit 1; }; }

expect_printed() {
  text=$1
  shift
  expect_allowed "$@"
  grep -qF "$text" log || { echo "stet $* didn't print $text"; exit 1; }
}

expect_banned() {
  if stet "$@" > log 2>&1; then echo "stet $* got past the ban"; cat package.stet; exit 1; fi
  grep -q 'error: over-limits: .*nobody may use' log || { cat log; exit 1; }
}

low_branch='Detector.paralyzable(1e-6).assume_low_branch()'

write src/main.stet "$(program 'Detector.non_paralyzable(1e-6)')"
for file in src/other/main.stet src/analyze.stet; do
  write $file "$(program "$low_branch")"
  lift_ban
  expect_printed 259171.1 run $file
  ban lab/deadtime.Detector.assume_low_branch
  expect_printed 250000.0 run src/main.stet
  expect_banned run $file
  rm $file
done
