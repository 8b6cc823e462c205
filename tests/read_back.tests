// The claims stop at values, and people see text. This reads that text back as a person would, for
// trees whose names are made of whatever could mislead them.

import json
import random
import smallcounts { BadFigure, Figure, Impossible, Outcome, Place, Report }
import uncertainty { Limits, Range }
import unicode { Category }

const plain_pieces: List<Text> = ["a", "a", "é", "N/A", "7", "*"]
const punctuation: List<Text> = [" ", "  ", ": ", ";", "; ", "/", " / ", "\"", "\\", "\\n"]

const controls: List<Text> = [
  "\n",
  "\r",
  "\t",
  "\u{1b}",
  "\u{7f}",
  "\u{85}",
  "\u{2028}",
  "\u{202e}",
]

// These take up room or are invisible, so at the start of a line they look like its indent.
const blank_chars = " \u{a0}\u{3000}\u{200b}\u{feff}\u{3164}"

// Outside ASCII, any other character could look blank in some font.
fn is_visible(char: Char) -> Bool {
  if Int(char) < 128 { return char is '!'..='~' }

  category = unicode.category(char).label
  ["L", "N", "P", "Sm", "Sc"].any(kind => category.starts_with(kind))
    and not unicode.is_default_ignorable(char)
}

// The first character of each run that's in this category.
fn samples_of(category: Category) -> List<Char> {
  ends = unicode.category_ranges(category.label) else panic("each category has its ranges")
  ends.chunks(2).filter_map(run => Char.of(u32(run[0])))
}

const samples: List<List<Char>> = Category.all.map(samples_of).filter(chars => not chars.is_empty())

fn random_name(edit rng: random.Rng, extra: Str) -> Text {
  if rng.below(4) == 0 {
    chars = samples[rng.below(samples.size)]
    return "{chars[rng.below(chars.size)]}a"
  }

  blanks = blank_chars.char_list().map(char => "{char}")
  pieces = plain_pieces + punctuation + controls + blanks + ["{extra}"]
  List.filled_by(rng.below(4), _ => pieces[rng.below(pieces.size)]).join("")
}

// allow(may-not-terminate): `levels` counts down.
fn random_tree(edit rng: random.Rng, levels: Int, extra: Str) -> Figure {
  name = random_name(edit rng, extra)
  if levels == 0 or rng.below(4) == 0 { return Figure.group(name, rng.below(1 << rng.below(50))) }

  var parts = List.filled_by(1 + rng.below(3), _ => random_tree(edit rng, levels - 1, extra))
  if rng.below(4) == 0 { parts.insert(0, parts[0]) }
  Figure.total(name, parts)
}

fn read_lines(text: Str) -> List<Text> {
  lines = text.split('\n').map(line => "{line}")
  for line in lines {
    expect not line.char_list().any(char => char.is_unsafe_to_print())
  }

  lines
}

fn read_name(text: Str) -> Text {
  if text.char_list().first() is some(first) { expect is_visible(first) }
  if not text.starts_with("\"") { return text }
  json.unquote(text) else panic("a name's quotes don't match")
}

data Row { indent: Int, name: Text, count: Int? }

fn read_row(line: Str) -> Row {
  indent = line.char_list().find_where(is_visible) else 0
  (name, count) = line[line.first_chars(indent).size..].cut_last(':')
  expect count is some(written) and (written == " *" or written.trim().to_int() is not none)
  Row { indent, name: read_name(name), count: count?.trim().to_int() }
}

fn expected_rows(report: Report, depth: Int) -> List<Row> {
  own: List<Row> = [Row { indent: 2 * depth, name: report.name, count: report.count }]
  own + report.parts.flat_map(part => expected_rows(part, depth + 1))
}

// Splits a text at each separator that isn't inside a name's quotes.
fn split_outside_quotes(text: Str, separator: Str) -> List<Text> {
  var items = List<Text>(), is_open = false
  for piece in text.split_text(separator) {
    if is_open { items[items.size - 1].add("{separator}{piece}") } else { items.push(piece) }
    is_open = has_open_quote(items[items.size - 1])
  }

  items
}

// Only a quote at the start of a name opens one.
fn has_open_quote(text: Str) -> Bool {
  var is_open = false, is_escaped = false
  for at, byte in text.bytes {
    if not is_open {
      is_open = byte == '"' and (at == 0 or text.bytes[..at].ends_with(" / "))
    } else {
      is_open = is_escaped or byte != '"'
      is_escaped = not is_escaped and byte == '\\'
    }
  }

  is_open
}

fn read_place(text: Str) -> List<Text> {
  split_outside_quotes(text, " / ").map(name => read_name(name))
}

fn check_outcome(outcome: Outcome) {
  expect read_lines("{outcome.report}").map(line => read_row(line))
    == expected_rows(outcome.report, 0)
  expect json.decode_strict<Report>(json.encode_deep(outcome.report)) == outcome.report

  blanks = outcome.account.blanks()
  lines = read_lines(outcome.account.private_text())
  expect lines.size == max(blanks.size, 1)
  for at, blank in blanks {
    expect read_place("{blank.place}") == blank.place.names()
    expect lines[at].starts_with("{blank.place} ({blank.count}) ")
  }
}

fn check_refusal(refusal: Impossible) {
  [message] = read_lines("{refusal}") else panic("a message is one line")
  blamed = message.cut_text(" while showing ").1 else panic("a refusal blames something")
  expect split_outside_quotes(blamed, "; ").map(place => read_place(place))
    == refusal.must_show.map(place => place.names())
}

test "reports, accounts and refusals read back as what they hold" (seed: u64, extra: Text) {
  var rng = random.new(seed), protected = 0, refused = 0
  for _ in 0..60 {
    root = random_tree(edit rng, levels: 4, extra)
    period = 2 + rng.below(12)
    is_strict = rng.below(2) == 0
    outcome = smallcounts.protect(
      root,
      (_, place) => place.row % period == 1,
      (_, place) => if is_strict and place.row % period != 1 { :must_show } else { :points(1) },
    ) catch Impossible(refusal) {
      check_refusal(refusal)
      refused += 1
      continue
    }

    check_outcome(outcome)
    protected += 1
  }

  expect protected > 0 and refused > 0
}

fn check_range_account(account: uncertainty.Account) {
  lines = read_lines(account.private_text())
  expect lines.size == max(account.blanks().size, 1)
  for at, blank in account.blanks() {
    reason = lines[at].strip_prefix("{blank.place} ({blank.count}) ") else panic("a line is wrong")
    match blank.reason {
      :covers(place) => {
        named = reason.trim_prefix("would leave ").trim_suffix(" unprotected if it were shown")
        expect read_place(named) == place.names()
      }
      :sensitive(bounds) => {
        numbers = reason.words().filter_map(word => word.to_int()).map(number => i128(number))
        expect numbers.first() == bounds.least and numbers.get(1) == bounds.greatest
        expect reason.ends_with("no greatest value") == (bounds.greatest is none)
      }
    }
  }
}

fn check_range_refusal(refusal: uncertainty.Impossible) {
  [message] = read_lines("{refusal}") else panic("a message is one line")
  blamed = message.cut_text(": ").1 else panic("a refusal blames something")
  causes = split_outside_quotes(blamed, "; ")
  shown = causes.filter_map(cause => cause.strip_suffix(" must be shown").map(read_place))
  known = causes.filter_map(cause => cause.strip_suffix(" has known limits").map(read_place))
  expect shown == refusal.must_show.map(place => place.names())
  expect known == refusal.known_limits.map(place => place.names())
  expect causes.size == shown.size + known.size
}

test "so do the accounts and refusals for ranges and limits" (seed: u64, extra: Text) {
  var rng = random.new(seed), protected = 0, refused = 0
  for _ in 0..60 {
    root = random_tree(edit rng, levels: 4, extra)
    period = 2 + rng.below(12)
    is_strict = rng.below(2) == 0
    outcome = uncertainty.protect(
      root,
      (_, place) => place.row % period == 1,
      (_, place) => if is_strict and place.row % 2 == 0 { :must_show } else { :points(1) },
      range: (figure, _) => Range { low: figure.count / 2, high: 2 * figure.count },
      known: (figure, _) => Limits {
        at_least: if is_strict { figure.count - figure.count % 1000 } else { none },
      },
    ) catch uncertainty.Impossible(refusal) {
      check_range_refusal(refusal)
      refused += 1
      continue
    }

    check_range_account(outcome.account)
    protected += 1
  }

  expect protected > 0 and refused > 0
}

fn complaint(name: Str, count: Int, parts: [Figure]) -> Text {
  _ = {
    root = Figure.total(name, [Figure.group("Other", 1), Figure { name, count, parts }])
    smallcounts.protect(root, (_, _) => false, (_, _) => :must_show)
  } catch e {
    [message] = read_lines("{e}") else panic("a message is one line")
    return message
  }

  panic("a bad tree was protected")
}

test "a complaint about a figure reads back as that figure" (seed: u64, extra: Text) {
  var rng = random.new(seed)
  name = random_name(edit rng, extra)

  negative = complaint(name, -1, [])
  expect read_place(negative.trim_suffix(" is negative")) == [name, name]

  wrong = complaint(name, 1, [Figure.group("Part", 2)])
  expect read_place(wrong.trim_suffix(" isn't the sum of its parts")) == [name, name]

  large = complaint(name, Int.max_value(), []).trim_prefix("the parts of ")
  expect read_name(large.trim_suffix(" add up to a number that's out of range")) == name
}

test "a name's first character puts it in quotes only if it could mislead" {
  for char in samples[each(0..samples.size)] {
    line = "{Report { name: "{char}a", count: 1 }}"
    expect read_row(line) == Row { indent: 0, name: "{char}a", count: 1 }
    expect line.starts_with("\"") == (char == '"' or not is_visible(char))
  }
}
