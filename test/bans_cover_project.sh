#!/bin/sh
# Checks that each of README.md's bans stops every kind of code in a lab's project, and leaves an
# innocent program alone.
. test/lab.sh

# expect_stopped BANS COMMAND...: Checks that each ban stops the command, and then lifts the ban.
expect_stopped() (
  bans=$1
  shift
  for ban in $bans; do
    use_ban "$ban"
    expect_banned "$@"
  done

  use_ban none
)

# expect_covered BANS DETECTOR RATE: Checks that each ban stops every kind of code that uses the
# detector, and that with no ban it all builds, and the programs print the rate.
expect_covered() (
  bans=$1 detector=$2 rate=$3

  write_program src/main.stet "$detector"
  expect_stopped "$bans" stet run
  expect_line "$rate" stet run

  write_program src/main.stet 'Detector.non_paralyzable(1e-6)'
  for file in src/other/main.stet src/analyze.stet analyze.stet; do
    write_program $file "$detector"
    expect_stopped "$bans" stet run $file
    expect_line "$rate" stet run $file
    for ban in $bans; do
      use_ban "$ban"
      expect_line 250000.0 stet run src/main.stet
    done

    rm $file
  done

  function="fn rate() -> Text { ($(rate_text "$detector")) catch _ { \"refused\" } }"
  write_code src/rates.stet "export $function"
  expect_stopped "$bans" stet build src/rates.stet --lib c --dev -o library
  expect_success stet build src/rates.stet --lib c --dev -o library
  rm -r src library

  write_code site/src/app.stet "$function

view Page() { <main>{rate()}</main> }"
  expect_stopped "$bans" stet build site/src/app.stet --dev
  expect_success stet build site/src/app.stet --dev
  rm -r site
)

low_branch='Detector.paralyzable(1e-6).assume_low_branch()'

# The hybrid model's block has to ban the marked call too, since a program can have only one block.
expect_covered 'marked_call opt_outs hybrid' "$low_branch" 259171.1
expect_covered hybrid 'Detector.hybrid(1e-6, 1e-8, 0.5)' 256536.0
expect_covered hybrid 'from_line("dead_time=1e-6 fraction=0.5")' 256536.0

# A program with a block of its own doesn't slip out from under a ban.
write_program src/other/main.stet "$low_branch"
for ban in marked_call opt_outs hybrid; do
  use_ban $ban
  printf '\nlimits src/other/main.stet\n  may read data\n' >> package.stet
  expect_failure 'error: over-limits: .*both cover this program' stet run src/other/main.stet
done
