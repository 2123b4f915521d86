// Keeps a detector as one line of text, such as
//
//     dead_time=100e-6 uncertainty=2e-6 fraction=0.3
//
// A line has no name for the low-branch assumption. One would let a file make that choice for a
// program that never made the marked call, even in a lab that bans it.
//
// A line can describe a hybrid detector, so this module goes through `Detector.hybrid`, and a lab's
// ban on that covers it. If it were part of deadtime, that ban would stop every program.

pub module

import unicode
import ./deadtime { Detector, InvalidDetector }

must only panic explicitly

const separators = ascii_set(" \t")

// Why a line isn't well formed. The first three hold the whole part that's at fault.
pub type InvalidLine =
  | malformed_part(Text)
  | unknown_name(Text)
  | repeated_name(Text)
  | missing_dead_time
  | missing_fraction

InvalidLine is Shown {
  fn text(self) -> Text {
    // Lines come from other people's files, and mustn't send codes to a terminal or hide a fault.
    claim every byte in result.bytes { ' ' <= byte <= '~' }

    match self {
      :malformed_part(part) => "{quote(part)} isn't a name, = and a decimal number with no unit"
      :unknown_name(part) => "{quote(part)} doesn't name dead_time, uncertainty or fraction"
      :repeated_name(part) => "{quote(part)} repeats a name"
      :missing_dead_time => "the line has no dead_time"
      :missing_fraction => "the line has no fraction"
    }
  }
}

// Puts a part in quotes, and shows each character that isn't printable ASCII as <U+XXXX>.
fn quote(part: Str) -> Text {
  var quoted = "\""
  for char in part.chars {
    if char is ' '..='~' {
      quoted.push_char(char)
    } else {
      quoted.add("<U+{Int(char).hex(4).upper_ascii()}>")
    }
  }

  quoted + "\""
}

// Writes the detector's three numbers, with no line ending, so that `from_line` gives back the same
// bits. It leaves out the low-branch assumption, which each reader has to make for themselves.
pub fn to_line(detector: Detector) -> Text uses nothing {
  dead_time = decimal_text(detector.dead_time)
  uncertainty = decimal_text(detector.dead_time_uncertainty)
  fraction = decimal_text(detector.paralyzable_fraction)
  "dead_time={dead_time} uncertainty={uncertainty} fraction={fraction}"
}

// A float prints with enough digits to come back exactly, but a negative zero loses its sign.
fn decimal_text(value: F64) -> Text {
  if value.bits() == (-0.0).bits() { "-0" } else { "{value}" }
}

// Reads a line of name=value parts, in any order, with spaces or tabs between them. It needs a
// `dead_time` and a paralyzable `fraction`, and a missing `uncertainty` is 0. A paralyzable
// detector still needs `assume_low_branch`, whoever wrote its line.
pub fn from_line(line: Str) -> Detector fails InvalidLine | InvalidDetector uses nothing {
  claim if succeeds { not result.is_low_branch_assumed }

  // A line is refused for its leftmost bad part, and then for what it lacks.
  spec parts = unicode.trim(line).split_in(separators)
  spec dead_time_given = value_named(parts, parts.size, "dead_time")
  spec fraction_given = value_named(parts, parts.size, "fraction")
  claim if not are_good(parts, parts.size) {
    fails InvalidLine(problem)
      and any at in 0..parts.size { are_good(parts, at) and is_true_of(problem, parts, at) }
  } else if dead_time_given is none {
    fails InvalidLine.missing_dead_time
  } else if fraction_given is none {
    fails InvalidLine.missing_fraction
  }

  // Any other line gives just its own numbers, or is refused for the first that's impossible.
  spec sigma = value_named(parts, parts.size, "uncertainty") else 0.0
  claim if are_good(parts, parts.size)
      and dead_time_given is some(tau)
      and fraction_given is some(f) {
    if not (0.0 <= tau < F64.infinity()) {
      fails InvalidDetector.dead_time(value) and identical(value, tau)
    } else if not (0.0 <= sigma < F64.infinity()) {
      fails InvalidDetector.dead_time_uncertainty(value) and identical(value, sigma)
    } else if not (0.0 <= f <= 1.0) {
      fails InvalidDetector.paralyzable_fraction(value) and identical(value, f)
    } else {
      succeeds
        and identical(result.dead_time, tau)
        and identical(result.dead_time_uncertainty, sigma)
        and identical(result.paralyzable_fraction, f)
    }
  }

  given = read_parts(unicode.trim(line).split_in(separators))
  dead_time = given.dead_time else fail InvalidLine.missing_dead_time
  fraction = given.fraction else fail InvalidLine.missing_fraction
  Detector.hybrid(dead_time, given.uncertainty else 0.0, fraction)
}

// The values that a line's parts have given so far.
type Given { dead_time: F64? = none, uncertainty: F64? = none, fraction: F64? = none }

fn read_parts(parts: [Str]) -> Given fails InvalidLine {
  claim succeeds == are_good(parts, parts.size)
  claim if succeeds { result.is_from(parts, parts.size) }
  claim if fails problem {
    any at in 0..parts.size { are_good(parts, at) and is_true_of(problem, parts, at) }
  }

  var given = Given {}
  for at, part in parts {
    invariant are_good(parts, at) and given.is_from(parts, at)

    if not part.is_empty() { given.add(part) }
  }

  given
}

fn Given.add(edit self, part: Str) fails InvalidLine {
  if part.chars.any(char => char.is_space()) { fail :malformed_part(part) }
  (name, some(text)) = part.cut('=') else fail :malformed_part(part)
  value = decimal_value(text) else fail :malformed_part(part)
  earlier = match name {
    "dead_time" => replace(edit @dead_time, value)
    "uncertainty" => replace(edit @uncertainty, value)
    "fraction" => replace(edit @fraction, value)
    else => fail :unknown_name(part)
  }

  if earlier is not none { fail :repeated_name(part) }
}

// Returns the float nearest to a decimal number, or none if the text isn't one. A number that's too
// large is still well formed, so it becomes an infinity, which is later refused as impossible.
fn decimal_value(text: Str) -> F64? {
  claim (result is none) == (text.parse_float() fails :malformed)
  claim if result is some(value) and value.is_finite() {
    text.parse_float() returns nearest and identical(value, nearest)
  }

  text.parse_float() catch problem {
    match problem {
      :malformed => return none
      :too_large => if text.starts_with("-") { -F64.infinity() } else { F64.infinity() }
    }
  }
}

spec fn name_of(part: Str) -> [u8] { part.cut('=').0 }

spec fn value_of(part: Str) -> F64? {
  if part.cut('=').1 is some(text) { decimal_value(text) } else { none }
}

spec fn is_malformed(part: Str) -> Bool {
  value_of(part) is none or any char in part.chars.remaining() { char.is_space() }
}

spec fn is_known(name: [u8]) -> Bool {
  name == "dead_time" or name == "uncertainty" or name == "fraction"
}

// The value that the first `count` parts give to this name.
spec fn value_named(parts: [Str], count: Int, name: [u8]) -> F64? {
  if not (0 < count <= parts.size) { return none }
  part = parts[count - 1]
  if name_of(part) == name { value_of(part) } else { value_named(parts, count - 1, name) }
}

spec fn Given.is_from(self, parts: [Str], count: Int) -> Bool {
  identical(@dead_time, value_named(parts, count, "dead_time"))
    and identical(@uncertainty, value_named(parts, count, "uncertainty"))
    and identical(@fraction, value_named(parts, count, "fraction"))
}

// Whether this part fails to give a value to a known name that had none. An empty one is only the
// gap between two separators.
spec fn is_bad(parts: [Str], at: Int) -> Bool {
  if not (0 <= at < parts.size) or parts[at].size == 0 { return false }
  name = name_of(parts[at])
  is_malformed(parts[at]) or not is_known(name) or value_named(parts, at, name) is not none
}

spec fn are_good(parts: [Str], count: Int) -> Bool {
  every at in 0..count { not is_bad(parts, at) }
}

// Whether the refusal quotes this part, and its reason is true of it. Only a well-formed part is
// blamed for its name.
spec fn is_true_of(problem: InvalidLine, parts: [Str], at: Int) -> Bool {
  if not (0 <= at < parts.size) or parts[at].size == 0 { return false }
  part = parts[at]
  match problem {
    :malformed_part(quoted) => quoted == part and is_malformed(part)
    :unknown_name(quoted) =>
      quoted == part and not is_malformed(part) and not is_known(name_of(part))
    :repeated_name(quoted) => quoted == part
      and not is_malformed(part)
      and value_named(parts, at, name_of(part)) is not none
    :missing_dead_time | :missing_fraction => false
  }
}
