// Keeps a detector as one line of text, such as
//
//     dead_time=100e-6 uncertainty=2e-6 fraction=0.3
//
// A line has no name for the low-branch assumption. One would let a file make that choice for a
// program that never made the marked call, even in a lab that bans it.
//
// A line can describe a hybrid detector, so this module goes through `Detector.hybrid`, and a lab's
// ban on that covers it. If it were part of deadtime, that ban would stop every program.

pub module

import unicode
import ./deadtime { Detector, InvalidDetector }

must only panic explicitly

const separators = ascii_set(" \t")

// Why a line isn't well formed. The first three hold the whole part that's at fault.
pub type InvalidLine =
  | malformed_part(Text)
  | unknown_name(Text)
  | repeated_name(Text)
  | missing_dead_time
  | missing_fraction

InvalidLine is Shown {
  fn text(self) -> Text {
    match self {
      :malformed_part(part) => "\"{part}\" isn't a name, = and a decimal number with no unit"
      :unknown_name(part) => "\"{part}\" doesn't name dead_time, uncertainty or fraction"
      :repeated_name(part) => "\"{part}\" repeats a name"
      :missing_dead_time => "the line has no dead_time"
      :missing_fraction => "the line has no fraction"
    }
  }
}

// Writes the detector's three numbers, with no line ending, so that `from_line` gives back the same
// bits. It leaves out the low-branch assumption, which each reader has to make for themselves.
pub fn to_line(detector: Detector) -> Text uses nothing {
  dead_time = decimal_text(detector.dead_time)
  uncertainty = decimal_text(detector.dead_time_uncertainty)
  fraction = decimal_text(detector.paralyzable_fraction)
  "dead_time={dead_time} uncertainty={uncertainty} fraction={fraction}"
}

// A float prints with enough digits to come back exactly, but a negative zero loses its sign.
fn decimal_text(value: F64) -> Text {
  if value.bits() == (-0.0).bits() { "-0" } else { "{value}" }
}

// Reads a line of name=value parts, in any order, with spaces or tabs between them. It needs a
// `dead_time` and a paralyzable `fraction`, and a missing `uncertainty` is 0. A paralyzable
// detector still needs `assume_low_branch`, whoever wrote its line.
pub fn from_line(line: Str) -> Detector fails InvalidLine | InvalidDetector uses nothing {
  claim if succeeds { not result.is_low_branch_assumed }

  var given = Given {}
  for part in unicode.trim(line).split_in(separators) {
    if not part.is_empty() { given.add(part) }
  }

  dead_time = given.dead_time else fail InvalidLine.missing_dead_time
  fraction = given.fraction else fail InvalidLine.missing_fraction
  Detector.hybrid(dead_time, given.uncertainty else 0.0, fraction)
}

// The values that a line's parts have given so far.
type Given { dead_time: F64? = none, uncertainty: F64? = none, fraction: F64? = none }

fn Given.add(edit self, part: Str) fails InvalidLine {
  (name, some(text)) = part.cut('=') else fail :malformed_part(part)
  value = decimal_value(text) else fail :malformed_part(part)
  earlier = match name {
    "dead_time" => replace(edit @dead_time, value)
    "uncertainty" => replace(edit @uncertainty, value)
    "fraction" => replace(edit @fraction, value)
    else => fail :unknown_name(part)
  }

  if earlier is not none { fail :repeated_name(part) }
}

// Returns the float nearest to a decimal number, or none if the text isn't one. A number that's too
// large is still well formed, so it becomes an infinity, which is later refused as impossible.
fn decimal_value(text: Str) -> F64? {
  text.parse_float() catch problem {
    match problem {
      :malformed => return none
      :too_large => if text.starts_with("-") { -F64.infinity() } else { F64.infinity() }
    }
  }
}
