const sample_lines: List<Text> = [
  "REPAIR-SCAN 1",
  "vin 1HGCM82633A004352",
  "stage before",
  "taken 2027-01-07T09:30:00Z",
  "cycles 412",
  "code P0301 stored",
  "code U0a1f pending",
  "end",
]

fn sample_with(number: Int, text: Str) -> Text {
  var lines = copy sample_lines
  lines[number - 1] = text
  lines.join("\n")
}

fn refusal(contents: [u8]) -> (Int, Problem)? {
  _ = parse(contents) catch e { return (e.line, e.problem) }
  none
}

test "an export is read" {
  report = parse(sample_lines.join("\n"))
  expect report.vin == "1HGCM82633A004352" and report.stage == :before and report.cycles == 412
  expect "{report.taken_at}".starts_with("2027-01-07T09:30:00")
  expect report.codes.keys() == ["P0301", "U0A1F"]
}

test "spacing, comments, CR LF and a byte order mark change nothing" {
  spaced = sample_lines.map(line => " " + line.replace(" ", " \t") + " ").join("\r\n\r\n# end\r\n")
  expect parse(concat(["\u{FEFF}", spaced, "\r\n# caf", [0xE9]])) == parse(sample_lines.join("\n"))
}

test "a comment may have any other text, and stray CRs at its ends" {
  comment = each("\r# Bank 1\r\r", "# Zündspule…\t\u{1F527}", "#code P0302 stored")
  expect parse(sample_with(7, comment)).codes.keys() == ["P0301"]
}

test "any other code is refused with its line number" {
  code = each("X0301", "p0301", "P030", "P03011", "P030G", "0301", "P+301", "P0301,P0302")
  expect refusal(sample_with(7, "code {code} pending")) == (7, :bad_code)
}

test "blank lines and comments count toward a line's number" {
  expect refusal(sample_with(6, "\n# Bank 1\ncode P03 stored")) == (8, :bad_code)
}

test "any other entry is refused with its line number" {
  entry =
    each("P0301", "code P0301", "code P0301 gone", "code P0301 stored P0302", "cycles 9", "end 1")
  expect refusal(sample_with(6, entry)) == (6, :bad_entry)
}

test "a wrong header is refused with its line number" {
  expect refusal(sample_with(1, "REPAIR-SCAN 2")) == (1, :not_an_export)
  expect refusal(sample_with(2, "vin 123")) == (2, :bad_vin)
  expect refusal(sample_with(3, "stage during")) == (3, :bad_stage)
  expect refusal(sample_with(4, "taken 2027-02-30T09:30:00Z")) == (4, :bad_time)
  count = each("", "-1", "+1", "1.5", "1 2", "1000000000", "18446744073709551615")
  expect refusal(sample_with(5, "cycles {count}")) == (5, :bad_cycles)
}

test "an export that's cut short anywhere is refused" {
  whole = sample_lines.join("\n")
  for size in 0..whole.size { expect refusal(whole[..size]) is not none }
  expect refusal(sample_lines[..6].join("\n")) == (7, :cut_short)
}

test "a code after the end isn't passed over" {
  expect refusal(sample_with(6, "end")) == (7, :text_after_end)
}

test "a code after a comment that ends in a bare CR isn't passed over" {
  expect refusal(sample_with(7, "# Bank 1\rcode P0302 pending")) == (7, :bad_entry)
  expect refusal(sample_with(8, "end\n# Later\rcode P0302 pending")) == (9, :text_after_end)
}

test "an export may have 200 different codes" {
  var entries = List.filled_by(200, n => "code P{n.zero_pad(4)} stored")
  expect parse(sample_with(7, entries[1..].join("\n"))).codes.size == 200
  expect refusal(sample_with(7, entries.join("\n"))) == (206, :too_many_codes)
}

test "a code that's repeated doesn't count toward that limit again" {
  expect parse(sample_with(7, "code P0301 pending\n".repeat(300))).codes.keys() == ["P0301"]
}

type Letter = u8 where it < 4
type State = stored | pending | permanent

test "what a tool writes is read back" (
  stage: Stage,
  cycles: Cycles,
  entries: List<(Letter, u16, State)>,
) {
  var text = "REPAIR-SCAN 1\nvin 1HGCM82633A004352\nstage {stage.name}\n", written = Set<Text>()
  text.add("taken 2027-01-07T10:30:00+01:00\ncycles {cycles}\n")
  for (letter, number, state) in entries.first_items(max_codes) {
    code = "{Char("PCBU"[letter])}{Int(number).hex(4)}"
    text.add("code {code} {state.name}\n")
    written.add(code.upper_ascii())
  }

  report = parse(text + "end\n")
  expect report.stage == stage and report.cycles == cycles and report.codes.keys() == written.keys()
}

// Everything that Unicode counts as the end of a line. The format has just the first two.
table LineEnd         | text: Str {
  lf                  | "\n"
  cr_lf               | "\r\n"
  cr                  | "\r"
  vertical_tab        | "\u{B}"
  form_feed           | "\u{C}"
  next_line           | "\u{85}"
  line_separator      | "\u{2028}"
  paragraph_separator | "\u{2029}"
}

type BodyLine = blank | comment | entry(u8)
type BodyLines = List<(BodyLine, LineEnd)> where it.size <= 4

test "an export that's accepted has every code that a person would see in it" (body: BodyLines) {
  var text = sample_lines[..5].join("\n") + "\n", written = Set<Text>()
  for (line, ending) in body {
    match line {
      :blank => {}
      :comment => text.add("# Bank 1")
      :entry(number) => {
        text.add("code P{Int(number).zero_pad(4)} pending")
        written.add("P{Int(number).zero_pad(4)}")
      }
    }

    text.add(ending.text)
  }

  report = parse(text + "\nend\n") catch _ {
    expect body.any(((_, ending)) => ending is not :lf | :cr_lf)
    return
  }

  expect report.codes.keys() == written.keys()
}

test "a damaged export is read or refused, and never causes a panic" (at: u8, junk: List<u8>) {
  whole = sample_lines.join("\n")
  cut = Int(at) % whole.size
  if refusal(concat([whole[..cut], junk, whole[cut..]])) is some((line, _)) { expect line >= 1 }
}
