// Strikes a scan out of every claim that has it, and has those claims borrow what it kept out.
import error
import ./borrowing { answers_for_rows, are_standing, catch_up_and_save, is_borrowed_late }
import ./state { Decision, reworked_claim_is_valid, Scan, ScanRow, State, Terms }

type Refusal = already_struck | already_verified | first_scan

fn Refusal.error(self) -> error.Error {
  reason: error.Sentence = match self {
    :already_struck => "The scan has already been struck out."
    :already_verified => "A claim that has this scan has been verified, and is final."
    :first_scan => "This is a claim's first scan. Turn that claim down before striking it."
  }

  error.conflict(reason, code: "{self}")
}

fn is_verified(state: State, id: Str) -> Bool { state.claims.get(id)?.verification is not none }

// The claim has been turned down, or has a standing scan before this one.
spec fn can_spare(state: State, id: Str, scan_id: Str) -> Bool {
  state.claims.row(id)?.turned_down is not none or any earlier: Text {
    earlier < scan_id and state.standing((id, earlier)) is not none
  }
}

// The claim rests on this scan to show that there was a fault.
fn begins_with(state: State, id: Str, scan_id: Str) -> Bool {
  claim result == not can_spare(state, id, scan_id)

  state.claims.get(id)?.turned_down is none
    and not state.standing_scans(id).any(((key, _)) => key.1 < scan_id)
}

// Copies of one scan have been struck, in claims that aren't verified, and unfinished claims have
// borrowed some of the rows. Nothing else has changed but those claims' progress.
spec fn only_strikes(scan_id: Str, vin: Str, rows: [ScanRow], before: State, after: State) -> Bool {
  after.keeps_claims_but_for_progress(before)
    and after.scans.size() >= before.scans.size()
    and every key: (Text, Text) {
      match (before.scans.row(key), after.scans.row(key)) {
        (some(was), some(now)) => identical(was, now)
          or (key.1 == scan_id
            and now.struck is not none
            and identical(was, Scan { ..now, struck: none })
            and before.claims.row(key.0) is some(repair)
            and repair.verification is none)
        (none, some(added)) => before.claims.row(key.0) is some(repair)
          and repair.is_unfinished()
          and repair.terms.vin == vin
          and is_borrowed_late(added, key.1, repair.terms.codes, rows)
        (none, none) => true
        else => false
      }
    }
}

// `others` has the vehicle's other standing scans.
fn strike_in_claim(
  edit state: State,
  id: Str,
  scan_id: Str,
  decision: Decision,
  vin: Str,
  others: [ScanRow],
) {
  proved require are_standing(others, state)
  proved require every (key, other) in others { key.1 != scan_id and other.report.vin == vin }
  proved require state.standing((id, scan_id)) is not none and can_spare(state, id, scan_id)
  proved require state.claims.row(id)?.verification is none
  claim only_strikes(scan_id, vin, others, old state, state)
  claim state.claims.differs_only_at(old state.claims, id)
  claim every key: (Text, Text) {
    key.0 == id or identical(state.scans.row(key), (old state).scans.row(key))
  }

  claim state.scans.row((id, scan_id))?.struck is not none
  claim state.claims.row(id) is some(now)
    and now.terms.vin == vin
    and if now.is_unfinished() {
      answers_for_rows(id, now.terms.codes, others, others.size, old state, state)
    }

  claim if (old state).is_valid() { state.is_valid() }

  spec before = state
  repair = state.claims.get(id) else panic("a scan's claim is missing")
  if repair.terms.vin != vin { panic("a scan doesn't have its claim's VIN") }
  var scan = state.scans.get((id, scan_id)) else panic("an indexed scan is missing")
  scan.struck = Frozen.of(decision)
  state.scans.put((id, scan_id), scan)
  spec saved = repair
  catch_up_and_save(edit state, id, repair, others)
  prove if saved.is_unfinished() {
    answers_for_rows(id, saved.terms.codes, others, others.size, before, state)
  }

  prove if before.is_valid() { state.is_valid() } by {
    prove before.is_valid_at(id)
    prove every (own, _) in others { before.standing(own) is not none }
    reworked_claim_is_valid(before, state, id)
  }
}

// The rows are all of the vehicle's standing scans, so the claim answers for those.
proof fn rows_are_all(
  id: Text,
  scan_id: Text,
  terms: Terms,
  rows: [ScanRow],
  before: State,
  after: State,
) {
  require are_standing(rows, before),
    answers_for_rows(id, terms.codes, rows, rows.size, before, after)
  require every key: (Text, Text) {
    if before.counted(key)?.report.vin == terms.vin and key.1 != scan_id {
      any (found, _) in rows { found == key }
    }
  }

  require only_strikes(scan_id, terms.vin, rows, before, after)
  require every other: Text { after.counted((other, scan_id))?.report.vin != terms.vin }
  claim after.answers_for_all(id, terms, before)

  prove every start_id: Text {
    if after.counted((id, start_id)) is some(start)
        and start.report.stage is :after
        and start.report.vin == terms.vin {
      any (key, scan) in rows { key == (id, start_id) and identical(scan, start) }
    }
  }
}

// Fails with 404 if the claim has no such scan, or with 409 if it can't be struck.
pub fn strike(edit state: State, claim_id: Str, scan_id: Str, decision: Decision) {
  claim if succeeds {
    (old state).scans.row((claim_id, scan_id)) is some(named)
      and only_strikes(
        scan_id,
        named.report.vin,
        (old state).other_scans(named.report.vin, scan_id),
        old state,
        state,
      )
  }

  // `only_strikes` implies this, but the proof of the rule on borrowed scans needs it spelled out.
  claim every key: (Text, Text) {
    if (old state).scans.row(key) is none and state.scans.row(key) is some(added) {
      state.claims.row(key.0) is some(repair)
        and added.report.codes.all(code => repair.terms.codes.has(code))
    }
  }

  claim if succeeds and (old state).is_valid() { state.has_struck((claim_id, scan_id), old state) }
  claim if succeeds {
    state.strikes_every_copy(old state) and state.strike_hides_no_fault(old state)
  }

  claim if (old state).is_valid() { state.is_valid() }

  if not state.claims.has(claim_id) { fail error.not_found() }
  scan = error.found(state.scans.get((claim_id, scan_id)))
  if scan.struck is not none { fail Refusal.already_struck.error() }
  vin = scan.report.vin
  holders = state.copies(vin, scan_id).map(((key, _)) => copy key.0)
  if holders.any(id => is_verified(state, id)) { fail Refusal.already_verified.error() }
  if holders.any(id => begins_with(state, id, scan_id)) { fail Refusal.first_scan.error() }

  // A claim that doesn't have the scan was never stopped by it, so it has missed nothing.
  others = state.other_scans(vin, scan_id)
  spec before = state
  for done, id in holders {
    invariant only_strikes(scan_id, vin, others, old state, state)
    invariant if (old state).is_valid() { state.is_valid() }
    invariant every key: (Text, Text) {
      identical(state.scans.row(key), (old state).scans.row(key))
        or any at in 0..done { holders[at] == key.0 }
    }

    invariant every at in 0..done {
      state.scans.row((holders[at], scan_id))?.struck is not none
        and state.claims.row(holders[at]) is some(repair)
        and repair.terms.vin == vin
        and if repair.is_unfinished() {
          answers_for_rows(holders[at], repair.terms.codes, others, others.size, old state, state)
        }
    }

    strike_in_claim(edit state, id, scan_id, decision, vin, others)
  }

  prove every key: (Text, Text) {
    if state.has_struck(key, before) { key.1 == scan_id and holders.has(key.0) }
  }

  prove every id: Text { state.counted((id, scan_id))?.report.vin != vin }
  prove every id in holders {
    if state.claims.row(id) is some(repair) and repair.is_unfinished() {
      state.answers_for_all(id, repair.terms, before)
    }
  } by {
    if state.claims.row(id) is some(repair) and repair.is_unfinished() {
      rows_are_all(id, scan_id, repair.terms, others, before, state)
    }
  }
}
