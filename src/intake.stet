// Decides whether a claim takes an upload, and which claims borrow it.
import error
import ./borrowing { borrow_at_once, is_borrowed_at_once }
import ./claims
import ./filing { append, only_files }
import ./progress { Progress }
import ./scan_format { Cycles, Report }
import ./state { Claim, Scan, State }

const max_scans = 1_000

type Refusal =
  | already_verified
  | turned_down
  | wrong_vehicle
  | cycles_went_down
  | before_scan_needed
  | code_not_shown
  | after_scan_needed
  | fault_seen_later
  | too_many_scans

fn Refusal.error(self) -> error.Error {
  reason: error.Sentence = match self {
    :already_verified => return claims.already_verified()
    :turned_down => "The claim has been turned down."
    :wrong_vehicle => "The export's VIN isn't the claim's."
    :cycles_went_down => "The drive-cycle count is lower than in this vehicle's last scan."
    :before_scan_needed => "A claim's first scan has to be from before the repair."
    :code_not_shown => "The before-repair scan has to show every claimed code."
    :after_scan_needed => "Upload the after-repair scan first."
    :fault_seen_later => "A claimed code was found after this after-repair scan was taken."
    :too_many_scans => "A claim may have at most {max_scans} scans."
  }

  error.conflict(reason, code: "{self}")
}

// Why the report can't be the next scan of the claim's vehicle, if it can't. `last_cycles` is the
// count in the vehicle's last scan, whichever claim that was for.
fn vehicle_refusal(repair: Claim, last_cycles: Cycles?, report: Report) -> Refusal? {
  if report.vin != repair.terms.vin { return :wrong_vehicle }
  if last_cycles is some(last) and report.cycles < last { return :cycles_went_down }
  none
}

// Returns the first reason that applies. `is_outdated` means that this is an after-repair scan, and
// a code that it clears was found later.
fn refusal(
  repair: Claim,
  scan_count: Int,
  last_cycles: Cycles?,
  report: Report,
  is_outdated: Bool,
) -> Refusal? {
  claim if result is none {
    report.vin == repair.terms.vin and report.cycles >= (last_cycles else 0)
  }

  claim if result is some(:cycles_went_down) { last_cycles is some(last) and report.cycles < last }

  // The office never pays for a fault that the vehicle wasn't shown to have.
  claim if result is none and repair.progress.status is :awaiting_before {
    report.stage is :before and every code in repair.terms.codes { report.codes.has(code) }
  }

  // A repaired claim takes its vehicle's next scan, and can't be too full for a reappearance,
  // unless that's in an after-repair scan and the claim has been sent back.
  claim if repair.is_unfinished()
      and report.vin == repair.terms.vin
      and report.cycles >= (last_cycles else 0)
      and not is_outdated
      and repair.progress.status is not :awaiting_before | :awaiting_after
      and (scan_count < 1_000 or not repair.is_stopped_for(report))
      and (scan_count < 1_000
        or report.stage is not :after
        or repair.progress.status is not :sent_back) {
    result is none
  }

  if repair.verification is not none { return :already_verified }
  if repair.turned_down is not none { return :turned_down }
  if vehicle_refusal(repair, last_cycles, report) is some(reason) { return reason }
  if repair.progress.status is :awaiting_before {
    if report.stage is not :before { return :before_scan_needed }
    if not repair.terms.codes.all(code => report.codes.has(code)) { return :code_not_shown }
  }

  if report.stage is :drive and repair.progress.status is :awaiting_after {
    return :after_scan_needed
  }

  if is_outdated { return :fault_seen_later }

  if scan_count < max_scans { return none }

  // A new repair could start a count again, which would make room for another reappearance.
  if report.stage is :after and repair.progress.status is :sent_back { return :too_many_scans }

  // Filling a claim with scans mustn't keep a reappearance out of it.
  if repair.is_counting_a_code_in(report) { none } else { :too_many_scans }
}

// Each upload that a full claim takes stops one of its counts and starts none. So it can take only
// as many more as it has codes.
pub proof fn full_claim_winds_down(
  repair: Claim,
  scans: [Report],
  scan_count: Size,
  last_cycles: Cycles?,
  report: Report,
  is_outdated: Bool,
  next: Progress,
) {
  require repair.agrees_with(scans), scan_count >= 1_000
  require next.is_true_of(scans + [report], repair.terms.codes, repair.terms.required_cycles)
  claim if refusal(repair, scan_count, last_cycles, report, is_outdated) is none {
    any at, was in repair.progress.counts { was.is_running and not next.counts[at].is_running }
      and every at, was in repair.progress.counts {
        was.is_running or not next.counts[at].is_running
      }
  }
}

// What became of an upload. Each error is a 409.
pub type Outcome =
  | accepted
  | refused(error.Error)               // Nothing has changed.
  | refused_but_borrowed(error.Error)  // The caller has to save the change before it refuses.

// Fails with 404 if there's no such claim.
pub fn add_scan(edit state: State, claim_id: Str, scan_id: Str, scan: Scan) -> Outcome {
  proved require scan.struck is none
  claim only_files(scan.report, old state, state)
  claim state.scans.size() >= (old state).scans.size()
  claim identical(state, old state)
    or scan.report.cycles >= ((old state).last_cycles(scan.report.vin) else 0)

  claim if (old state).is_valid() { state.is_valid() }

  // Whatever the reply, the fault counts, unless the export has the wrong VIN or too low a count.
  // The store would discard the edits of a call that failed, or whose caller did.
  claim if fails or result is :refused(_) { identical(state, old state) }
  claim if succeeds and result is :refused_but_borrowed(_) {
    state.scans.size() > (old state).scans.size()
  }

  claim if (old state).claims.row(claim_id)?.terms.vin == scan.report.vin
      and (old state).has_none_above(scan.report) {
    state.heeds(scan, old state)
  } else {
    identical(state, old state)
  }

  claim if succeeds and result is :accepted {
    identical(state.scans.row((claim_id, scan_id)), some(scan))
      and state.heeds(scan, old state)
      and (old state).claims.row(claim_id) is some(repair)
      and repair.is_unfinished()
      and if scan.report.stage is :after {
        not (old state).overtakes(scan.report, repair.terms.codes)
      }
  }

  claim every key: (Text, Text) {
    if (old state).scans.row(key) is none and state.scans.row(key) is some(added) {
      (succeeds and result is :accepted and key == (claim_id, scan_id) and identical(added, scan))
        or (key.1 == scan_id
          and (old state).claims.row(key.0) is some(other)
          and is_borrowed_at_once(added, scan, other))
    }
  }

  repair = error.found(state.claims.get(claim_id))
  last_cycles = state.last_cycles(scan.report.vin)
  scan_count = state.scans.count_under(claim_id)
  is_outdated =
    scan.report.stage is :after and state.has_later_fault(scan.report, repair.terms.codes)
  if refusal(repair, scan_count, last_cycles, scan.report, is_outdated) is some(reason) {
    // The reason doesn't say whether the scan fits the vehicle, since `already_verified` and
    // `turned_down` come before that's looked at.
    fits_vehicle = vehicle_refusal(repair, last_cycles, scan.report) is none
    if fits_vehicle and borrow_at_once(edit state, scan_id, scan) {
      return :refused_but_borrowed(reason.error())
    }

    return :refused(reason.error())
  }

  prove state.has_none_above(scan.report)
  prove if state.is_valid() { state.can_take(claim_id, scan.report) }

  append(edit state, claim_id, scan_id, scan)
  _ = borrow_at_once(edit state, scan_id, scan)
  :accepted
}
