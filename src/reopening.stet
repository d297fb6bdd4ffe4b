// Makes a turned-down claim unfinished again, and has it borrow what it missed meanwhile.
import error
import ./borrowing { answers_for_rows, catch_up_and_save, is_borrowed_late }
import ./claims
import ./progress
import ./state { Claim, Decision, reworked_claim_is_valid, State }

// Fails with 404 if there's no such claim, or with 409 if it can't be reopened.
pub fn reopen(edit state: State, id: Str, decision: Decision) {
  claim if fails { identical(state, old state) }
  claim state.touches_only(id, old state)
  claim state.scans.size() >= (old state).scans.size()
  claim if succeeds {
    (old state).claims.row(id) is some(was)
      and was.verification is none
      and was.turned_down is not none
      and state.claims.row(id) is some(now)
      and identical(now, Claim {
        ..was,
        progress: now.progress,
        turned_down: none,
        reopened: decision,
      })
      and state.answers_for_all(id, was.terms, old state)
      and every scan_id: Text {
        if (old state).scans.row((id, scan_id)) is none
            and state.scans.row((id, scan_id)) is some(added) {
          is_borrowed_late(
            added,
            scan_id,
            was.terms.codes,
            (old state).vehicle_scans(was.terms.vin),
          )
        }
      }
  }

  claim if (old state).is_valid() { state.is_valid() }

  spec before = state
  var repair = claims.unverified(state, id)
  if repair.turned_down is none {
    fail error.conflict("The claim isn't turned down.", code: "not_turned_down")
  }

  claims.check_quota(state, repair.terms.garage_id, repair.terms.vin)

  // Only a turned-down claim can lose its first scan, and no later upload could take that place.
  if state.reports(id).first() is some(first)
      and not progress.shows_fault(first, repair.terms.codes) {
    fail error.conflict(
      "The scan that showed the claim's fault has been struck out.",
      code: "first_scan_struck",
    )
  }

  repair.turned_down = none
  repair.reopened = decision
  spec terms = repair.terms

  // A strike doesn't make a turned-down claim borrow the scans that it uncovers.
  rows = state.vehicle_scans(repair.terms.vin)
  catch_up_and_save(edit state, id, repair, rows)
  prove answers_for_rows(id, terms.codes, rows, rows.size, before, state)
  prove every start_id: Text {
    if state.counted((id, start_id)) is some(start)
        and start.report.stage is :after
        and start.report.vin == terms.vin {
      any (key, scan) in rows { key == (id, start_id) and identical(scan, start) }
    }
  }

  prove if before.is_valid() { state.is_valid() } by {
    prove every (own, _) in rows { before.standing(own) is not none }
    reworked_claim_is_valid(before, state, id)
  }
}
