// Reads the office's text format for scan exports, which README.md describes.
part scan_grammar

import time
import ./codes { Code, Vin }

// Before the repair, right after it, or once the vehicle has been driven.
pub type Stage = before | after | drive

pub type Cycles = Int where 0 <= it <= 999_999_999

// What an export says. A code counts the same whether it's stored, pending or permanent, so
// that isn't kept. The codes are shared, since each upload copies all of its claim's reports.
pub data Report {
  vin: Vin,
  stage: Stage,
  taken_at: Moment,
  cycles: Cycles,
  codes: Frozen<Set<Code>>,
}

pub const max_codes = 200

pub table Problem | message: Str {
  not_an_export   | "expected `REPAIR-SCAN 1`"
  bad_vin         | "expected `vin` and 17 digits and capital letters, with no I, O or Q"
  bad_stage       | "expected `stage` and then before, after or drive"
  bad_time        | "expected `taken` and a time such as 2027-01-07T09:30:00Z"
  bad_cycles      | "expected `cycles` and a whole number from 0 to 999999999"
  bad_entry       | "expected `end`, or `code`, a trouble code, and stored, pending or permanent"
  bad_code        | "a trouble code is P, C, B or U and then exactly four hexadecimal digits"
  too_many_codes  | "an export may have at most {max_codes} different codes"
  cut_short       | "the export stops before its `end` line"
  text_after_end  | "nothing may follow the `end` line"
}

// Lines are counted from 1.
pub data Unreadable { line: Int, problem: Problem }

data Line { number: Int, words: List<Text> }

// The lines that are neither blank nor comments. `missing` is the number that one more would have.
data Lines { filled: List<Line>, missing: Int }

// Lines end at LF, but an editor may start a new one at any of these.
fn has_line_break(text: Str) -> Bool {
  text.chars.any(char => char is '\u{B}'..='\r' | '\u{85}' | '\u{2028}' | '\u{2029}')
}

// What follows a break would look like an entry, so such a line isn't skipped, and gets refused.
fn is_comment(line: Str) -> Bool {
  line.trim_start().starts_with("#") and not has_line_break(line.trim())
}

fn split_lines(text: Str) -> Lines {
  claim are_filled_lines(result.filled, lines_of(text))
  claim result.missing == lines_of(text).size + 1

  all = text.trim_prefix("\u{FEFF}").lines()
  var filled = List<Line>()
  for at, line in all {
    if line.is_blank() or is_comment(line) { continue }
    filled.push(Line { number: at + 1, words: line.words().map(word => copy word) })
  }

  Lines { filled, missing: all.size + 1 }
}

// Reads the header's line at this position, which is `name` and one value.
fn Lines.header<T: Owned>(
  self,
  at: Int,
  name: Str,
  problem: Problem,
  parse_value: fn(Str) -> T?,
) -> T {
  line = @filled.get(at) else fail Unreadable { line: @missing, problem: :cut_short }
  if line.words is [key, text] and key == name and parse_value(text) is some(value) { return value }
  fail Unreadable { line: line.number, problem }
}

const header_size = 5

fn parse_cycles(text: Str) -> Cycles? { Cycles.of(try Int.of(try text.to_u64())) }

fn read_code(line: Line) -> Code {
  claim if succeeds {
    line.words.size == 3 and codes.parse(line.words[1]) == some(result)
  }

  claim succeeds == line.is_entry()
  claim if succeeds { line.names(result) }
  claim if fails unreadable {
    unreadable.line == line.number and unreadable.problem is :bad_entry | :bad_code
  }

  ["code", text, state] = line.words else fail Unreadable { line: line.number, problem: :bad_entry }
  code = codes.parse(text) else fail Unreadable { line: line.number, problem: :bad_code }
  if state is not "stored" | "pending" | "permanent" {
    fail Unreadable { line: line.number, problem: :bad_entry }
  }

  code
}

fn read_codes(entries: [Line]) -> Set<Code> {
  // No entry is passed over, whatever its state.
  claim if succeeds {
    every line in entries {
      line.words.size == 3 and codes.parse(line.words[1]) is some(code) and result.has(code)
    }
  }

  claim if succeeds {
    has_codes_of(result, entries) and every line in entries { line.is_entry() }
  }

  claim if fails unreadable {
    unreadable.problem is not :cut_short and any at in 0..entries.size {
      entries[at].number == unreadable.line
        and every above in 0..at { entries[above].is_entry() }
        and if unreadable.problem is :too_many_codes {
          at >= 200
        } else {
          not entries[at].is_entry()
        }
    }
  }

  var found = Set<Code>()
  for at, line in entries {
    invariant found.size <= at and has_codes_of(found, entries[..at])

    found.add(read_code(line))
    if found.size > max_codes {
      fail Unreadable { line: line.number, problem: :too_many_codes }
    }
  }

  found
}

// Fails with the first line that's wrong.
pub fn parse(contents: [u8]) -> Report {
  spec split = split_lines(contents.utf8_lossy())
  claim if succeeds {
    is_export(split.filled) and has_header_of(result, split.filled)
  }

  claim if succeeds {
    has_codes_of(result.codes, split.filled[5..split.filled.size - 1])
  }

  claim if fails unreadable { is_first_fault(unreadable, split) }

  // Whatever else is skipped, no fault that a tool wrote down goes unseen.
  claim if succeeds {
    misses_no_code(result.codes, lines_of(contents.utf8_lossy()))
  } by {
    export_misses_no_code(result.codes, split.filled, lines_of(contents.utf8_lossy()))
  }

  // Only a comment can have anything but ASCII in it, so its encoding doesn't matter.
  lines = split_lines(contents.utf8_lossy())
  _ = lines.header(0, "REPAIR-SCAN", :not_an_export, text => if text == "1" {
    some(1)
  } else {
    none
  })

  vin = lines.header(1, "vin", :bad_vin, text => Vin.of(text))
  stage = lines.header(2, "stage", :bad_stage, text => Stage.from_name(text))
  taken_at = lines.header(3, "taken", :bad_time, text => time.parse(text))
  cycles = lines.header(4, "cycles", :bad_cycles, parse_cycles)

  body = lines.filled[header_size..]
  end_at = body.find_where(line => line.words is ["end"])
  found = read_codes(body[..end_at else body.size])

  // Without this, an export that lost its last lines would look like a vehicle with no faults.
  end = end_at else fail Unreadable { line: lines.missing, problem: :cut_short }
  if body.get(end + 1) is some(extra) {
    fail Unreadable { line: extra.number, problem: :text_after_end }
  }

  Report { vin, stage, taken_at, cycles, codes: Frozen.of(found) }
}
