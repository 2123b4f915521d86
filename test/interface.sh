#!/bin/sh
# Checks that the package offers its users just what's in test/interface.txt.
#
# The claims show that each call listed there keeps to the marked low-branch call, but they can't
# speak for one that's added later. So before you add a line, make sure that it gives no other way
# to a paralyzable detector's low rate. A call that returns a Detector needs a claim on its
# `is_low_branch_assumed`, and a format such as Json would let anyone set that field.
set -e

# Prints what each pub module declares, without its comments or the hint that `stet doc` ends with.
interface() {
  for file in $(grep -lE '^ *pub +module' ./*.stet); do
    stet doc "$file" | sed -e 's| *//.*||' -e '/^$/d' -e '/^`stet doc/d'
  done
}

interface | diff test/interface.txt -
