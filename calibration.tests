import random
import ./deadtime { Interval, Refusal }
import ./helpers { message, tallies_of }

fn number_bits(detector: Detector) -> List<u64> {
  numbers = [detector.dead_time, detector.dead_time_uncertainty, detector.paralyzable_fraction]
  numbers.map(number => number.bits())
}

// ## Reading a line

fn expect_tube(detector: Detector) {
  estimate = detector.true_rate(2000.0)
  expect (estimate.rate.to_fixed(2), estimate.uncertainty.to_fixed(2)) == ("2542.73", "14.97")
  expect detector.true_tallies([12, 0, 250, 400], interval: 0.1) == [12, 0, 344, 783]
}

test "a line reads as the detector that it describes" {
  detector = from_line("dead_time=100e-6 uncertainty=2e-6 fraction=0.3")
  expect detector == Detector.hybrid(100e-6, 2e-6, 0.3)
  expect_tube(detector)
  expect_tube(from_line(to_line(detector)))
}

test "parts come in any order, and a missing uncertainty is 0" {
  detector = from_line("  fraction=0\tdead_time=0.001\r\n")
  expect number_bits(detector) == number_bits(Detector.non_paralyzable(0.001))
  expect detector.max_measured_rate() == 1000.0

  run = detector.true_run(List.filled(5, Interval { tally: 20, length: 1.0 }))
  expect tallies_of(run) == [20, 21, 20, 21, 20]
}

test "a line can give a paralyzable detector, or one with no dead time" {
  expect from_line("dead_time=1e-6 fraction=1").max_measured_rate().to_fixed(1) == "367879.4"
  expect from_line("dead_time=0 fraction=+0.5").max_measured_rate() == F64.infinity()
}

// ## Values

test "a value is any decimal number, and is read as the nearest float" {
  (text, value) = each(
    ("007", 7.0),
    (".5", 0.5),
    ("5.", 5.0),
    ("+1.5E+3", 1500.0),
    ("-0", -0.0),
    ("1e-999", 0.0),
    ("-1e-999", -0.0),
    ("0e99999999999999999999", 0.0),
    ("9007199254740993", 9007199254740992.0),
    ("9007199254740993.00000000000000000001", 9007199254740994.0),
  )

  expect from_line("dead_time={text} fraction=0").dead_time.bits() == value.bits()
}

test "nothing else is a value" {
  words = ["", "nan", "inf", "-inf", "Infinity", "0x1", "1_0", "1f", "30%", "\"1\"", "１", "−1"]
  pieces = [".", "-", "e5", "1e", "1e+", "1e1.5", "1.2.3", "--1", "+-1", "=1", "1=", "1e999s"]
  part = "{each("dead_time", "uncertainty", "fraction")}={each(words[..] + pieces)}"
  expect from_line(part) fails InvalidLine.malformed_part(quoted) and quoted == part
}

test "a fraction is judged by its nearest float" {
  detector = from_line("dead_time=1e-6 fraction=1.00000000000000001")
  expect detector == Detector.paralyzable(1e-6)
  expect detector.true_rate(200_000.0) fails :two_valued

  line = "dead_time=1e-6 fraction=1.0000000000000002"
  expect from_line(line) fails InvalidDetector.paralyzable_fraction(value) and value > 1.0
}

test "a line that's cut short in its last number can read as another detector" {
  detector = from_line("dead_time=0.0001 uncertainty=0.000002 fraction=0.")
  expect detector == Detector.non_paralyzable(0.0001, 0.000002)
  estimate = detector.true_rate(2000.0)
  expect (estimate.rate.to_fixed(1), estimate.uncertainty.to_fixed(1)) == ("2500.0", "12.5")

  line = "dead_time=0.0001 uncertainty=0.000002 fraction="
  expect from_line(line) fails InvalidLine.malformed_part("fraction=")
}

// ## White space

test "any white space around a line is ignored" {
  space = each("", " \t ", "\n", "\r\n", "\u{b}\u{c}", "\u{a0}\u{2028}")
  expect from_line("{space}dead_time=1 \t fraction=0{space}") == Detector.non_paralyzable(1.0)
  expect from_line("\ndead_time=1e-4 fraction=0\n") == Detector.non_paralyzable(1e-4)
}

test "only spaces and tabs separate parts" {
  line = "dead_time=1{each("\n", "\r\n", "\u{c}", "\u{a0}", ",", ";", "")}fraction=0"
  expect from_line(line) fails InvalidLine.malformed_part(quoted) and quoted == line
}

// All of Unicode's white space, but for the space and the tab, which separate parts.
const inner_spaces = "\n\u{b}\u{c}\r\u{85}\u{a0}\u{1680}\u{2000}\u{2001}\u{2002}\u{2003}\u{2004}"
  + "\u{2005}\u{2006}\u{2007}\u{2008}\u{2009}\u{200a}\u{2028}\u{2029}\u{202f}\u{205f}\u{3000}"

test "any white space anywhere in a part makes it malformed, whatever its name" {
  plain = each("uncertainty=+1.5e-6", "dead_time=1", "oops=1")
  at = each(0..=plain.size)
  part = "{plain[..at]}{each(inner_spaces.char_list())}{plain[at..]}"
  expect from_line("dead_time=1 {part} fraction=0") fails InvalidLine.malformed_part(quoted)
    and quoted == part
}

test "a byte order mark isn't white space, and shows in the unknown name" {
  line = "\u{feff}dead_time=1e-4 fraction=0"
  expect from_line(line) fails InvalidLine.unknown_name("\u{feff}dead_time=1e-4")
  expect line_message(line)
    == `"<U+FEFF>dead_time=1e-4" doesn't name dead_time, uncertainty or fraction`
}

// ## Which fault comes first

test "the leftmost bad part is refused, before anything that's missing or impossible" {
  (line, refusal) = each<(Str, InvalidLine)>(
    ("dead_time=100us fraction=0", :malformed_part("dead_time=100us")),
    ("deadtime=1e-4 fraction=0", :unknown_name("deadtime=1e-4")),
    ("deadtime=1e-4 \nfraction=0", :unknown_name("deadtime=1e-4")),
    ("dead_time=1e-4 fraction=0 dead_time=1e-4", :repeated_name("dead_time=1e-4")),
    ("dead_time=1e-4 fraction=0,3", :malformed_part("fraction=0,3")),
    ("dead_time = 1e-4 fraction=0", :malformed_part("dead_time")),
    ("dead_time=nan fraction=0", :malformed_part("dead_time=nan")),
    ("dead_time=-1 fraction=", :malformed_part("fraction=")),
    ("uncertainty=0 uncertainty=1 oops", :repeated_name("uncertainty=1")),
    ("fraction=0 oops fraction=1", :malformed_part("oops")),
    ("dead_time=1e999 Fraction=0", :unknown_name("Fraction=0")),
    ("dead_time=1 fraction=0 =1", :unknown_name("=1")),
    ("dead_time=1 fraction=0 # tube", :malformed_part("#")),
  )

  expect from_line(line) fails InvalidLine(found) and found == refusal
}

test "a bad value comes before a bad name in the same part" {
  expect from_line("dead_time=1 oops=x") fails InvalidLine.malformed_part("oops=x")
  expect from_line("fraction=0 fraction=x") fails InvalidLine.malformed_part("fraction=x")
}

test "a missing dead time is refused, and then a missing fraction" {
  expect from_line(
    each("", " \r\n", "fraction=2", "uncertainty=0")
  ) fails InvalidLine.missing_dead_time
  expect from_line(
    each("dead_time=-1", "dead_time=1e999 uncertainty=0")
  ) fails InvalidLine.missing_fraction
}

test "an impossible value is refused as it is when a detector is made" {
  (line, refusal) = each<(Str, InvalidDetector)>(
    ("dead_time=-1e-6 fraction=0", :dead_time(-1e-6)),
    ("dead_time=1e-6 fraction=1.5", :paralyzable_fraction(1.5)),
    ("fraction=2 uncertainty=-1 dead_time=1e-6", :dead_time_uncertainty(-1.0)),
    ("fraction=2 uncertainty=-1 dead_time=1e999", :dead_time(F64.infinity())),
    ("dead_time=1 fraction=-1e999", :paralyzable_fraction(-F64.infinity())),
  )

  expect from_line(line) fails InvalidDetector(found) and found == refusal
}

// ## Messages

fn line_message(line: Str) -> Text { message(() => from_line(line)) }

test line_message {
  "dead_time=100us"        => `"dead_time=100us" isn't a name, = and a decimal number with no unit`
  "deadtime=1"             => `"deadtime=1" doesn't name dead_time, uncertainty or fraction`
  "fraction=0 fraction=1"  => `"fraction=1" repeats a name`
  ""                       => "the line has no dead_time"
  "dead_time=1"            => "the line has no fraction"
  "dead_time=1 fraction=2" => "the paralyzable fraction must be from 0 to 1, but is 2"
}

test "a message shows printable ASCII as it is, and any other character by its code point" {
  (char, shown) = each(
    ("\u{0}", "<U+0000>"),
    ("\u{1f}", "<U+001F>"),
    (" ", " "),
    ("~", "~"),
    ("\u{7f}", "<U+007F>"),
    ("\u{9b}", "<U+009B>"),
    ("e\u{301}", "e<U+0301>"),
    ("\u{ffff}", "<U+FFFF>"),
    ("\u{10ffff}", "<U+10FFFF>"),
  )

  part = "{char}a{char}"
  refusal = each<InvalidLine>(:malformed_part(part), :unknown_name(part), :repeated_name(part))
  expect "{refusal}".starts_with("\"{shown}a{shown}\" ")
}

// Checks that the line is refused for this malformed part, and that its message shows it so.
fn expect_quoted(line: Str, part: Str, shown: Str) {
  expect from_line(line) fails InvalidLine.malformed_part(quoted) and quoted == part
  expect line_message(line).starts_with("\"{shown}\" isn't")
}

test "a refusal holds its part as it was written, and only its message shows code points" {
  escape = "fraction=0.3\u{1b}[2J"
  expect_quoted("dead_time=1e-4 {escape}", escape, "fraction=0.3<U+001B>[2J")
  expect_quoted("dead_time=100\u{b5}s fraction=0", "dead_time=100\u{b5}s", "dead_time=100<U+00B5>s")
  expect_quoted("\u{1f600}", "\u{1f600}", "<U+1F600>")

  (space, code) = each(("\n", "000A"), ("\r", "000D"), ("\u{2028}", "2028"), ("\u{a0}", "00A0"))
  (before, after) = each(("", "fraction=0"), ("frac", "tion=0"))
  part = "{before}{space}{after}"
  expect_quoted("dead_time=1e-4 {part}", part, "{before}<U+{code}>{after}")
}

test "any line's message is printable ASCII, whatever it's refused for" (text: Text, value: F64) {
  line = each(
    text,
    "{text}=1",
    "dead_time=1 fraction=0{text}",
    "dead_time={value} uncertainty={-value} fraction=2",
    "dead_time=0 fraction={each("1e999", "-1e999")}",
  )

  expect line_message(line).chars.all(char => char is ' '..='~')
}

// ## Writing a line

test "a written line has all three numbers in order, and no line ending" {
  expect to_line(from_line("  fraction=0\tdead_time=0.001\r\n"))
    == "dead_time=0.001 uncertainty=0 fraction=0"
}

fn expect_round_trip(detector: Detector) {
  line = to_line(detector)
  expect number_bits(from_line(line)) == number_bits(detector)
  expect to_line(from_line(line)) == line
}

test "numbers that need every digit come back exactly" {
  expect_round_trip(Detector.hybrid(0.30000000000000004, 5e-324, 0.9999999999999999))
}

test "a zero keeps its sign" {
  expect_round_trip(Detector.hybrid(each(0.0, -0.0), each(0.0, -0.0), each(0.0, -0.0)))
}

test "the ends of every binary exponent's range come back exactly" {
  for exponent in -1074..=1023 {
    power = 1.0.ldexp(exponent)
    for value in [power, power.nextafter(F64.infinity()), (power * 2.0).nextafter(0.0)] {
      expect_round_trip(Detector.hybrid(value, value, if value <= 1.0 { value } else { 1.0 }))
    }
  }
}

// Returns a float from 0 to `highest`, with every pattern of bits as likely as any other.
fn random_float(edit rng: random.Rng, highest: F64) -> F64 {
  F64.from_bits(u64(rng.below(Int(highest.bits()) + 1)))
}

test "any detector's numbers come back exactly" (seed: Int) {
  var rng = random.new(seed)
  for _ in 0..50 {
    dead_time = random_float(edit rng, F64.max_value())
    uncertainty = random_float(edit rng, F64.max_value())
    expect_round_trip(Detector.hybrid(dead_time, uncertainty, random_float(edit rng, 1.0)))
  }
}

// ## The low branch

test "a paralyzable detector's line needs the low-branch call, and can't stand in for it" {
  detector = from_line("dead_time=1e-6 fraction={each("1", "0.99999999999999999")}")
  expect detector.true_rate(2e5) fails :two_valued
  expect detector.assume_low_branch().true_rate(2e5).rate.to_fixed(1) == "259171.1"
  expect from_line("dead_time=1e-6 fraction=1 low_branch=1") fails InvalidLine.unknown_name(
    "low_branch=1"
  )
}

fn expect_same_answers(reader: Detector, writer: Detector) {
  intervals = [Interval { tally: 200_000, length: 1.0 }, Interval { tally: 9, length: 1e-6 }]
  expect reader.max_measured_rate() == writer.max_measured_rate()
  expect reader.true_rate(2e5) == writer.true_rate(2e5)
  expect reader.true_tallies([0, 20_000], 0.1) == writer.true_tallies([0, 20_000], 0.1)
  expect reader.true_run(intervals) == writer.true_run(intervals)
}

test "a detector that isn't paralyzable gives its reader the same answers, whatever it assumed" {
  detector = Detector.hybrid(1e-6, 2e-8, each(0.0, 0.3, 0.9999999999999999))
  writer = each(detector, detector.assume_low_branch())
  expect_same_answers(from_line(to_line(writer)), writer)
}

test "the writer's low-branch call doesn't stand in for the reader's" {
  writer = Detector.paralyzable(1e-6, 2e-8).assume_low_branch()
  expect to_line(writer) == "dead_time=0.000001 uncertainty=2e-8 fraction=1"

  reader = from_line(to_line(writer))
  expect reader.true_rate(2e5) fails :two_valued
  expect reader.true_tallies([1], 1.0) fails Refusal.two_valued
  expect reader.true_run([]) fails :two_valued
  expect_same_answers(reader.assume_low_branch(), writer)
}
