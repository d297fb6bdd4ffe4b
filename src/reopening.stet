// Makes a turned-down claim unfinished again, and has it borrow what it missed meanwhile.
import error
import ./claims
import ./late_copies { catch_up, reassess }
import ./progress
import ./state { Decision, State }

// For a claim that isn't verified. Fails with 409 if it can't be reopened.
pub fn reopen(edit state: State, id: Str, decision: Decision) {
  var repair = state.claims.get(id) else panic("a claim that was just found is missing")
  if repair.turned_down is none {
    fail error.conflict("The claim isn't turned down.", code: "not_turned_down")
  }

  claims.check_quota(state, repair.terms.garage_id, repair.terms.vin)

  // Only a turned-down claim can lose its first scan, and no later upload could take that place.
  if state.reports(id).first() is some(first)
      and not progress.shows_fault(first, repair.terms.codes) {
    fail error.conflict(
      "The scan that showed the claim's fault has been struck out.",
      code: "first_scan_struck",
    )
  }

  // A turned-down claim borrows nothing, so its fault may have come back without its knowing.
  rows = state.vehicle_scans(repair.terms.vin)
  catch_up(edit state, id, repair.terms.codes, rows)
  repair.progress = reassess(state, id, repair.terms)
  repair.turned_down = none
  repair.reopened = decision
  state.claims.put(id, repair)
}
