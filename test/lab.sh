# Makes a lab's project that has added this package, in a temporary folder, and moves into it.
# The other scripts read this file with `.`. It has no #! line, so it isn't run as a test itself.
#
# A ban is named `marked_call`, `opt_outs` or `hybrid`, for README.md's three blocks, or `none`.
# A detector is an expression that starts with `Detector` or `from_line`.
set -e

package=$PWD
lab=$(mktemp -d)
trap 'rm -rf "$lab"' EXIT
cd "$lab"
cp "$package/package.stet" .
stet add "$package" lab/deadtime
cp package.stet unlimited

# readme_block NAME: Prints README.md's first block that bans NAME, just as it's printed there.
readme_block() {
  awk -v line="  nobody may use $1" '
    /^```/ { if (found) { printf "%s", block; exit }; block = ""; next }
    { block = block $0 "\n" }
    $0 == line { found = 1 }
    END { if (!found) { print "README.md has no block with" line > "/dev/stderr"; exit 1 } }
  ' "$package/README.md"
}

# use_ban BAN: Writes the lab's package.stet afresh. It lists the lab's web page if there is one.
use_ban() {
  {
    cat unlimited
    if [ -d site ]; then printf '\nui site/\n'; fi
    echo
    case $1 in
      none) ;;
      marked_call) readme_block lab/deadtime.Detector.assume_low_branch ;;
      opt_outs) readme_block 'other opt-outs' ;;
      hybrid) readme_block lab/deadtime.Detector.hybrid ;;
      *) echo "there's no ban named $1" >&2; exit 1 ;;
    esac
  } > package.stet
}

# write_code FILE CODE: Writes the code from line 3, below the import that its detector needs.
write_code() {
  mkdir -p "$(dirname "$1")"
  case $2 in
    *from_line*) echo 'import lab/deadtime/calibration { from_line }' ;;
    *) echo 'import lab/deadtime { Detector }' ;;
  esac > "$1"
  printf '\n%s\n' "$2" >> "$1"
}

# rate_text DETECTOR: Prints an expression for its true rate at a reading of 200,000.
rate_text() { echo "$1.true_rate(2e5).rate.to_fixed(1)"; }

# write_program FILE DETECTOR: Writes a program that prints that rate.
write_program() { write_code "$1" "fn main() { Console.print($(rate_text "$2")) }"; }

# stop MESSAGE: Ends the script as a failure, and shows what the last command printed.
stop() { cat package.stet log; echo "$1"; exit 1; }

# expect_success COMMAND...
expect_success() { "$@" > log 2>&1 || stop "$* failed"; }

# expect_line LINE COMMAND...: Checks that the command succeeds, and prints that whole line.
expect_line() (
  line=$1
  shift
  expect_success "$@"
  grep -qxF "$line" log || stop "$* didn't print $line"
)

# expect_failure PATTERN COMMAND...: Checks that the command fails, and prints a match for that.
expect_failure() (
  pattern=$1
  shift
  if "$@" > log 2>&1; then stop "$* didn't fail"; fi
  grep -q "$pattern" log || stop "$* didn't print $pattern"
)

# expect_banned COMMAND...
expect_banned() { expect_failure 'error: over-limits: .*nobody may use' "$@"; }
