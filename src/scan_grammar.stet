// The export format as README.md gives it, for the claims in scan_format.stet. None of this runs.
part of scan_format

spec fn lines_of(text: Str) -> [Str] { text.trim_prefix("\u{FEFF}").lines() }

spec fn is_one_line(text: Str) -> Bool {
  every char in text.char_list() {
    char is not '\u{B}' | '\u{C}' | '\r' | '\u{85}' | '\u{2028}' | '\u{2029}'
  }
}

spec fn is_skipped(line: Str) -> Bool {
  line.is_blank() or (line.trim_start().starts_with("#") and is_one_line(line.trim()))
}

// `filled` has just the lines of `all` that aren't skipped, in order, each under its own number.
spec fn are_filled_lines(filled: [Line], all: [Str]) -> Bool {
  every line in filled {
    1 <= line.number <= all.size
      and not is_skipped(all[line.number - 1])
      and line.words == all[line.number - 1].word_list()
  }
    and every later in 0..filled.size {
      every earlier in 0..later { filled[earlier].number < filled[later].number }
    }
    and every at, text in all {
      is_skipped(text) or any line in filled { line.number == at + 1 }
    }
}

spec fn Line.is_header(self, at: Int) -> Bool {
  [key, value] = @words else return false
  match at {
    0 => key == "REPAIR-SCAN" and value == "1"
    1 => key == "vin" and Vin.of(value) is not none
    2 => key == "stage" and value is "before" | "after" | "drive"
    3 => key == "taken" and time.parse(value) is not none
    else => key == "cycles" and value.to_u64() is some(count) and count <= 999_999_999
  }
}

spec fn Line.is_entry(self) -> Bool {
  @words is ["code", code, "stored" | "pending" | "permanent"] and codes.is_well_formed(code)
}

spec fn Line.is_end(self) -> Bool { @words is ["end"] }

spec fn Line.names(self, code: Code) -> Bool {
  @words is [_, text, _] and text.upper_ascii() == code
}

spec fn is_allowed(filled: [Line], at: Int) -> Bool {
  if at < 5 { return filled[at].is_header(at) }
  (filled[at].is_entry() or filled[at].is_end())
    and every above in 5..at { not filled[above].is_end() }
}

spec fn is_export(filled: [Line]) -> Bool {
  filled.size > 5
    and filled[filled.size - 1].is_end()
    and every at in 0..filled.size { is_allowed(filled, at) }
}

spec fn has_header_of(report: Report, filled: [Line]) -> Bool {
  filled[1].words[1] == report.vin
    and filled[2].words[1] == report.stage.name
    and time.parse(filled[3].words[1]) == report.taken_at
    and value_of_digits(filled[4].words[1], 10) == report.cycles
}

spec fn has_codes_of(found: Set<Code>, entries: [Line]) -> Bool {
  every entry in entries {
    any code in found { entry.names(code) }
  }
    and every code in found {
      any entry in entries { entry.names(code) }
    }
}

// Nothing above the refused line is wrong, and that line is wrong or missing.
spec fn is_first_fault(unreadable: Unreadable, lines: Lines) -> Bool {
  filled = lines.filled
  if unreadable.problem is :cut_short {
    return unreadable.line == lines.missing
      and every at in 0..filled.size { is_allowed(filled, at) and not filled[at].is_end() }
  }

  any at in 0..filled.size {
    filled[at].number == unreadable.line
      and every above in 0..at { is_allowed(filled, above) }
      and if unreadable.problem is :too_many_codes {
        at >= 5 + 200
      } else {
        not is_allowed(filled, at)
      }
  }
}

spec fn starts_with_code(line: Str) -> Bool { line.word_list() is [key, _, ..] and key == "code" }

// Each line that starts with the word `code` has its second word among `found`.
spec fn misses_no_code(found: Set<Code>, all: [Str]) -> Bool {
  every line in all {
    if starts_with_code(line) {
      any code in found { code == line.word_list()[1].upper_ascii() }
    }
  }
}

proof fn code_line_is_kept(line: Str) {
  require starts_with_code(line)
  claim not is_skipped(line)

  start = line.word_start(0)
  utf8_chars_cut(line, start)
}

proof fn export_misses_no_code(found: Set<Code>, filled: [Line], all: [Str]) {
  require are_filled_lines(filled, all), is_export(filled)
  require has_codes_of(found, filled[5..filled.size - 1])
  claim misses_no_code(found, all)

  prove every line in all {
    if starts_with_code(line) { not is_skipped(line) }
  } by {
    code_line_is_kept(line)
  }

  prove every at, line in filled {
    if line.words.size >= 2 and line.words[0] == "code" {
      5 <= at < filled.size - 1 and any code in found { code == line.words[1].upper_ascii() }
    }
  }
}
