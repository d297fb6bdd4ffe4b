// A claim borrows a scan that isn't one of its own uploads, if that shows a code which it's
// counting. It then holds a copy of the scan, which stops that count. It borrows at once, as the
// export arrives, or late, once a strike or a reopening shows that it should have.
import ./codes { Code }
import ./filing { append, find_standing_export, only_files }
import ./progress { Progress }
import ./scan_format { Report }
import ./state { any_value, Claim, Scan, ScanRow, State, Terms }

// The copy tells its garage only of its own codes, in its own order. It's a drive scan, since it
// mustn't pass for this claim's repair.
fn borrowed_copy(source: Scan, claimed: [Code], was_found: fn(Code) -> Bool) -> Scan {
  codes = Frozen.of(Set.of(claimed.filter(was_found)))
  Scan { ..source, report: Report { ..source.report, stage: :drive, codes }, is_borrowed: true }
}

// --- Borrowing at once ---

// The scan stops a count in this claim, and has just those of the upload's codes that it names.
pub spec fn is_borrowed_at_once(scan: Scan, upload: Scan, repair: Claim) -> Bool {
  scan.is_borrowed
    and scan.is_copy_of(upload)
    and scan.report.stage is :drive
    and not repair.is_stopped_for(upload.report)
    and every code: Code {
      scan.report.codes.has(code)
        == (upload.report.codes.has(code) and repair.terms.codes.has(code))
    }
}

// Each new scan is a borrowed copy of the upload, and any claim that has changed is stopped for the
// upload's codes.
spec fn only_borrows_at_once(scan_id: Str, upload: Scan, before: State, after: State) -> Bool {
  every key: (Text, Text) {
    if before.scans.row(key) is none and after.scans.row(key) is some(added) {
      key.1 == scan_id
        and before.claims.row(key.0) is some(repair)
        and is_borrowed_at_once(added, upload, repair)
    }
  }
    and every id: Text {
      identical(before.claims.row(id), after.claims.row(id))
        or (after.claims.row(id) is some(repair) and repair.is_stopped_for(upload.report))
    }
}

// A fault that comes back counts against every claim for it that could still be paid, whoever
// scanned the vehicle. That includes one that's turned down, since it may be reopened. Returns
// whether any claim borrowed the scan.
pub fn borrow_at_once(edit state: State, scan_id: Str, scan: Scan) -> Bool {
  proved require scan.struck is none
  claim only_files(scan.report, old state, state)
  claim state.scans.size() >= (old state).scans.size()
  spec was_valid = (old state).is_valid() and (old state).has_none_above(scan.report)
  claim if was_valid { state.is_valid() }
  claim only_borrows_at_once(scan_id, scan, old state, state)
  claim state.heeds(scan, old state)
  claim if result {
    state.scans.size() > (old state).scans.size()
  } else {
    identical(state, old state)
  }

  var is_borrowed = false
  ids = state.claims.all_with_key(it => it.listed, (any_value, scan.report.vin, any_value)).keys()
  for done, id in ids {
    invariant only_borrows_at_once(scan_id, scan, old state, state)
    invariant every at in 0..done {
      state.claims.row(ids[at]) is some(seen)
        and (seen.verification is not none
          or seen.is_stopped_for(scan.report)
          or (old state).was_uploaded(ids[at], scan.file.sha256))
    }

    invariant only_files(scan.report, old state, state)
    invariant if was_valid { state.is_valid() }
    invariant if is_borrowed {
      state.scans.size() > (old state).scans.size()
    } else {
      identical(state, old state)
    }

    other = state.claims.get(id) else panic("an indexed claim is missing")
    if other.verification is not none or not other.is_counting_a_code_in(scan.report) { continue }
    if find_standing_export(state, id, scan.file.sha256) is not none { continue }

    borrowed = borrowed_copy(scan, other.terms.codes, code => scan.report.codes.has(code))

    // This step spares the invariant on borrowed scans a long search.
    prove identical((old state).claims.row(id), some(other))
      and is_borrowed_at_once(borrowed, scan, other)
    prove state.has_none_above(borrowed.report) or not was_valid
    prove if was_valid { state.can_take(id, borrowed.report) } by { prove state.is_valid_at(id) }
    append(edit state, id, scan_id, borrowed)
    is_borrowed = true
  }

  is_borrowed
}

// --- Borrowing late ---

// It's a borrowed copy of the rows' scan with this id, and has just the claimed codes that any
// copy of that shows.
pub spec fn is_borrowed_late(scan: Scan, scan_id: Str, claimed: [Code], rows: [ScanRow]) -> Bool {
  scan.is_borrowed
    and scan.struck is none
    and scan.report.stage is :drive
    and any (key, source) in rows { key.1 == scan_id and scan.is_copy_of(source) }
    and every code: Code {
      scan.report.codes.has(code)
        == (claimed.has(code)
          and any (key, source) in rows { key.1 == scan_id and source.report.codes.has(code) })
    }
}

// That's the order in which they were accepted, so the copies of a scan are together.
spec fn are_in_order(rows: [ScanRow]) -> Bool {
  every later in 0..rows.size {
    every earlier in 0..later { rows[earlier].0.1 <= rows[later].0.1 }
  }
}

// If the upload was refused or has been deleted, each copy has only its own claim's codes. So this
// reads them all.
fn borrowed_from_rows(rows: [ScanRow], at: Size, claimed: [Code]) -> Scan {
  require at < rows.size
  proved require rows[at].1.struck is none and are_in_order(rows)
  claim is_borrowed_late(result, rows[at].0.1, claimed, rows)

  ((_, scan_id), scan) = rows[at]
  from = rows.partition_point(((key, _)) => key.1 < scan_id)
  to = rows.partition_point(((key, _)) => key.1 <= scan_id)
  copies = rows[from..to]
  borrowed_copy(scan, claimed, code => copies.any(((_, other)) => other.report.codes.has(code)))
}

// The rows are in order, and all of them stand.
pub spec fn are_standing(rows: [ScanRow], state: State) -> Bool {
  every (key, scan) in rows { identical(state.standing(key), some(scan)) } and are_in_order(rows)
}

// Nothing has changed but that the claim has borrowed some of the rows, each after a scan of its
// own.
spec fn only_borrows_late(
  id: Str,
  claimed: [Code],
  rows: [ScanRow],
  before: State,
  after: State,
) -> Bool {
  identical(before.claims, after.claims)
    and identical(before.deletions, after.deletions)
    and after.scans.size() >= before.scans.size()
    and every key: (Text, Text) {
      identical(before.scans.row(key), after.scans.row(key))
        or (key.0 == id
          and before.scans.row(key) is none
          and after.scans.row(key) is some(added)
          and is_borrowed_late(added, key.1, claimed, rows)
          and any (own, _) in rows { own.0 == id and own.1 <= key.1 })
    }
}

// The claim has answered for each of the first `done` rows that came after one of its repairs.
pub spec fn answers_for_rows(
  id: Str,
  claimed: [Code],
  rows: [ScanRow],
  done: Int,
  before: State,
  after: State,
) -> Bool {
  require 0 <= done <= rows.size

  every at in 0..done {
    every start in 0..at {
      if rows[start].0.0 == id and rows[start].1.report.stage is :after {
        after.answers_for(id, claimed, rows[start].0.1, rows[at].0.1, rows[at].1, before)
      }
    }
  }
}

// Goes through the vehicle's scans as they were accepted, and borrows each that would have stopped
// a running count.
fn catch_up(edit state: State, id: Str, claimed: [Code], rows: [ScanRow]) {
  proved require are_standing(rows, state)
  claim only_borrows_late(id, claimed, rows, old state, state)
  claim answers_for_rows(id, claimed, rows, rows.size, old state, state)

  var running = List<Code>()
  for done, ((holder, scan_id), scan) in rows {
    invariant only_borrows_late(id, claimed, rows, old state, state)
    invariant running.is_empty() or any start in 0..done { rows[start].0.0 == id }
    invariant every code in running { claimed.has(code) }
    invariant every start in 0..done {
      if rows[start].0.0 == id and rows[start].1.report.stage is :after {
        every code in claimed {
          running.has(code) or state.has_seen_since(id, rows[start].0.1, code)
        }
      }
    }

    invariant answers_for_rows(id, claimed, rows, done, old state, state)

    if holder == id {
      if scan.report.stage is :after { running = copy claimed }
      running.retain(code => not scan.report.codes.has(code))
      continue
    }

    if not running.any(code => scan.report.codes.has(code)) { continue }
    if state.scans.has((id, scan_id)) { continue }
    if find_standing_export(state, id, scan.file.sha256) is some(own) and own < scan_id { continue }

    borrowed = borrowed_from_rows(rows, done, claimed)
    running.retain(code => not borrowed.report.codes.has(code))
    state.scans.insert((id, scan_id), borrowed)
  }
}

// Each scan's count is at least that of the one before it.
fn counts_never_fall(reports: [Report]) -> Bool {
  claim if result { progress.never_goes_down(reports) }

  reports.map(report => Int(report.cycles)).is_sorted()
}

// Works out a claim's progress, once it may have borrowed scans from among its older ones.
fn reassess(state: State, id: Str, terms: Terms) -> Progress {
  claim result.is_true_of(state.history(id), terms.codes, terms.required_cycles)
  claim progress.never_goes_down(state.history(id))

  reports = state.reports(id)
  if not counts_never_fall(reports) {
    panic("a vehicle's scans weren't accepted in the order of their counts")
  }

  progress.assess(reports, terms.codes, terms.required_cycles)
}

// Saves a claim that has just had a scan struck or been reopened. If it's unfinished, it first
// borrows what it has missed among the rows, which are its vehicle's standing scans.
pub fn catch_up_and_save(edit state: State, id: Str, take repair: Claim, rows: [ScanRow]) {
  proved require are_standing(rows, state)

  if repair.is_unfinished() { catch_up(edit state, id, repair.terms.codes, rows) }
  repair.progress = reassess(state, id, repair.terms)
  state.claims.put(id, repair)
}
