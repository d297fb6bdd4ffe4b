// Strikes a scan out of every claim that has it.
import error
import ./progress
import ./state { Decision, State }

type Refusal = already_struck | already_verified | first_scan

fn Refusal.error(self) -> error.Error {
  reason: error.Sentence = match self {
    :already_struck => "The scan has already been struck out."
    :already_verified => "A claim that has this scan has been verified, and is final."
    :first_scan => "This is a claim's first scan. Turn that claim down before striking it."
  }

  error.conflict(reason, code: "{self}")
}

fn is_verified(state: State, id: Str) -> Bool { state.claims.get(id)?.verification is not none }

// The claim rests on this scan to show that there was a fault.
fn begins_with(state: State, id: Str, scan_id: Str) -> Bool {
  state.claims.get(id)?.turned_down is none and state.first_scan_id(id) == scan_id
}

fn strike_in_claim(edit state: State, id: Str, scan_id: Str, decision: Decision) {
  var scan = state.scans.get((id, scan_id)) else panic("an indexed scan is missing")
  scan.struck = decision
  state.scans.put((id, scan_id), scan)

  var repair = state.claims.get(id) else panic("a scan's claim is missing")
  repair.progress =
    progress.assess(state.reports(id), repair.terms.codes, repair.terms.required_cycles)
  state.claims.put(id, repair)
}

// Fails with 404 if the claim has no such scan, or with 409 if it can't be struck.
pub fn strike(edit state: State, claim_id: Str, scan_id: Str, decision: Decision) {
  if not state.claims.has(claim_id) { fail error.not_found() }
  scan = error.found(state.scans.get((claim_id, scan_id)))
  if scan.struck is not none { fail Refusal.already_struck.error() }
  holders = state.copies(scan.report.vin, scan_id).map(((key, _)) => copy key.0)
  if holders.any(id => is_verified(state, id)) { fail Refusal.already_verified.error() }
  if holders.any(id => begins_with(state, id, scan_id)) { fail Refusal.first_scan.error() }

  for id in holders { strike_in_claim(edit state, id, scan_id, decision) }
}
