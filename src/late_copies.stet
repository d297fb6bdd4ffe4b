// Has a claim borrow the scans that it passed over when they were accepted.
import ./codes { Code }
import ./intake
import ./progress { Progress }
import ./scan_format { Report }
import ./state { Scan, ScanRow, State, Terms }

// It's a borrowed record of the rows' scan with this id, and has just the claimed codes that any
// copy of that shows.
pub spec fn is_late_copy(scan: Scan, scan_id: Str, claimed: [Code], rows: [ScanRow]) -> Bool {
  scan.is_borrowed
    and scan.struck is none
    and scan.report.stage is :drive
    and any (key, source) in rows { key.1 == scan_id and scan.is_record_of(source) }
    and every code: Code {
      scan.report.codes.has(code)
        == (claimed.has(code)
          and any (key, source) in rows { key.1 == scan_id and source.report.codes.has(code) })
    }
}

// That's the order in which they were accepted, so the copies of a scan are together.
spec fn are_in_order(rows: [ScanRow]) -> Bool {
  every later in 0..rows.size {
    every earlier in 0..later { rows[earlier].0.1 <= rows[later].0.1 }
  }
}

// If the upload was refused or has been deleted, each copy has only its own claim's codes. So this
// reads them all.
fn late_copy(rows: [ScanRow], at: Size, claimed: [Code]) -> Scan {
  require at < rows.size
  proved require rows[at].1.struck is none and are_in_order(rows)
  claim is_late_copy(result, rows[at].0.1, claimed, rows)

  ((_, scan_id), scan) = rows[at]
  from = rows.partition_point(((key, _)) => key.1 < scan_id)
  to = rows.partition_point(((key, _)) => key.1 <= scan_id)
  copies = rows[from..to]
  shown = claimed.filter(code => copies.any(((_, other)) => other.report.codes.has(code)))
  report = Report { ..scan.report, stage: :drive, codes: Frozen.of(Set.of(shown)) }
  Scan { ..scan, report, is_borrowed: true }
}

// The rows are in order, and all of them stand.
pub spec fn are_standing(rows: [ScanRow], state: State) -> Bool {
  every (key, scan) in rows { identical(state.standing(key), some(scan)) } and are_in_order(rows)
}

// Nothing has changed but that the claim has borrowed some of the rows, each after a scan of its
// own.
spec fn only_borrows(
  id: Str,
  claimed: [Code],
  rows: [ScanRow],
  before: State,
  after: State,
) -> Bool {
  identical(before.claims, after.claims)
    and identical(before.deletions, after.deletions)
    and after.scans.size() >= before.scans.size()
    and every key: (Text, Text) {
      identical(before.scans.row(key), after.scans.row(key))
        or (key.0 == id
          and before.scans.row(key) is none
          and after.scans.row(key) is some(added)
          and is_late_copy(added, key.1, claimed, rows)
          and any (own, _) in rows { own.0 == id and own.1 <= key.1 })
    }
}

// The claim has answered for each of the first `done` rows that came after one of its repairs.
pub spec fn answers_for_rows(
  id: Str,
  claimed: [Code],
  rows: [ScanRow],
  done: Int,
  before: State,
  after: State,
) -> Bool {
  require 0 <= done <= rows.size

  every at in 0..done {
    every start in 0..at {
      if rows[start].0.0 == id and rows[start].1.report.stage is :after {
        after.answers_for(id, claimed, rows[start].0.1, rows[at].0.1, rows[at].1, before)
      }
    }
  }
}

// Goes through the vehicle's scans as they were accepted, and borrows each that would have stopped
// a running count.
pub fn catch_up(edit state: State, id: Str, claimed: [Code], rows: [ScanRow]) {
  proved require are_standing(rows, state)
  claim only_borrows(id, claimed, rows, old state, state)
  claim answers_for_rows(id, claimed, rows, rows.size, old state, state)

  var running = List<Code>()
  for done, ((holder, scan_id), scan) in rows {
    invariant only_borrows(id, claimed, rows, old state, state)
    invariant running.is_empty() or any start in 0..done { rows[start].0.0 == id }
    invariant every code in running { claimed.has(code) }
    invariant every start in 0..done {
      if rows[start].0.0 == id and rows[start].1.report.stage is :after {
        every code in claimed {
          running.has(code) or state.has_seen_since(id, rows[start].0.1, code)
        }
      }
    }

    invariant answers_for_rows(id, claimed, rows, done, old state, state)

    if holder == id {
      if scan.report.stage is :after { running = copy claimed }
      running.retain(code => not scan.report.codes.has(code))
      continue
    }

    if not running.any(code => scan.report.codes.has(code)) { continue }
    if state.scans.has((id, scan_id)) { continue }
    if intake.find_standing_export(state, id, scan.file.sha256) is some(own) and own < scan_id {
      continue
    }

    borrowed = late_copy(rows, done, claimed)
    running.retain(code => not borrowed.report.codes.has(code))
    state.scans.insert((id, scan_id), borrowed)
  }
}

// Each scan's count is at least that of the one before it.
fn counts_never_fall(reports: [Report]) -> Bool {
  claim if result { progress.never_goes_down(reports) }

  reports.map(report => Int(report.cycles)).is_sorted()
}

// Works out a claim's progress, once it may have borrowed scans from among its older ones.
pub fn reassess(state: State, id: Str, terms: Terms) -> Progress {
  claim result.is_true_of(state.history(id), terms.codes, terms.required_cycles)
  claim progress.never_goes_down(state.history(id))

  reports = state.reports(id)
  if not counts_never_fall(reports) {
    panic("a vehicle's scans weren't accepted in the order of their counts")
  }

  progress.assess(reports, terms.codes, terms.required_cycles)
}
