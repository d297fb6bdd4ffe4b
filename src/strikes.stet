// Strikes a scan out of every claim that has it, and has those claims borrow what it kept out.
import error
import ./codes { Code }
import ./intake
import ./progress
import ./scan_format { Report }
import ./state { Decision, Scan, State, Terms }

type Refusal = already_struck | already_verified | first_scan

fn Refusal.error(self) -> error.Error {
  reason: error.Sentence = match self {
    :already_struck => "The scan has already been struck out."
    :already_verified => "A claim that has this scan has been verified, and is final."
    :first_scan => "This is a claim's first scan. Turn that claim down before striking it."
  }

  error.conflict(reason, code: "{self}")
}

fn is_verified(state: State, id: Str) -> Bool { state.claims.get(id)?.verification is not none }

// The claim rests on this scan to show that there was a fault.
fn begins_with(state: State, id: Str, scan_id: Str) -> Bool {
  state.claims.get(id)?.turned_down is none and state.first_scan_id(id) == scan_id
}

// Adds a copy of another claim's scan. If the upload has been deleted, each copy that's left has
// only its own claim's codes, so this reads them all.
fn borrow(edit state: State, id: Str, terms: Terms, scan_id: Str, scan: Scan) {
  copies = state.copies(terms.vin, scan_id)
  shown = terms.codes.filter(code => copies.any(((_, other)) => other.report.codes.has(code)))
  report = Report { ..scan.report, stage: :drive, codes: Frozen.of(Set.of(shown)) }
  state.scans.insert((id, scan_id), Scan { ..scan, report, is_borrowed: true })
}

// Goes through the vehicle's scans as they were accepted, and borrows each that would have stopped
// a running count.
fn catch_up(edit state: State, id: Str, terms: Terms, rows: [((Text, Text), Scan)]) {
  var running = List<Code>()
  for ((holder, scan_id), scan) in rows {
    if holder == id {
      if scan.report.stage is :after { running = terms.codes }
      running.retain(code => not scan.report.codes.has(code))
      continue
    }

    if not running.any(code => scan.report.codes.has(code)) { continue }
    if intake.find_standing_export(state, id, scan.file.sha256) is some(own) and own < scan_id {
      continue
    }

    if not state.scans.has((id, scan_id)) { borrow(edit state, id, terms, scan_id, scan) }
    running.retain(code => not scan.report.codes.has(code))
  }
}

// `others` has the vehicle's other standing scans.
fn strike_in_claim(
  edit state: State,
  id: Str,
  scan_id: Str,
  decision: Decision,
  others: [((Text, Text), Scan)],
) {
  var scan = state.scans.get((id, scan_id)) else panic("an indexed scan is missing")
  scan.struck = Frozen.of(decision)
  state.scans.put((id, scan_id), scan)

  var repair = state.claims.get(id) else panic("a scan's claim is missing")
  if repair.is_unfinished() { catch_up(edit state, id, repair.terms, others) }
  repair.progress =
    progress.assess(state.reports(id), repair.terms.codes, repair.terms.required_cycles)
  state.claims.put(id, repair)
}

// Fails with 404 if the claim has no such scan, or with 409 if it can't be struck.
pub fn strike(edit state: State, claim_id: Str, scan_id: Str, decision: Decision) {
  if not state.claims.has(claim_id) { fail error.not_found() }
  scan = error.found(state.scans.get((claim_id, scan_id)))
  if scan.struck is not none { fail Refusal.already_struck.error() }
  holders = state.copies(scan.report.vin, scan_id).map(((key, _)) => copy key.0)
  if holders.any(id => is_verified(state, id)) { fail Refusal.already_verified.error() }
  if holders.any(id => begins_with(state, id, scan_id)) { fail Refusal.first_scan.error() }

  // A claim that doesn't have the scan was never stopped by it, so it has missed nothing.
  var others = state.vehicle_scans(scan.report.vin)
  others.retain(((key, _)) => key.1 != scan_id)
  for id in holders { strike_in_claim(edit state, id, scan_id, decision, others) }
}
