// Decides whether a claim takes a scan, and files it.
import error
import ./claims
import ./codes { Code }
import ./progress { Progress }
import ./scan_format { Cycles, Report }
import ./state { any_value, Claim, history_grows, history_is_kept, Scan, State }

const max_scans = 1_000

type Refusal =
  | already_verified
  | turned_down
  | wrong_vehicle
  | cycles_went_down
  | before_scan_needed
  | code_not_shown
  | after_scan_needed
  | fault_seen_later
  | too_many_scans

fn Refusal.error(self) -> error.Error {
  reason: error.Sentence = match self {
    :already_verified => return claims.already_verified()
    :turned_down => "The claim has been turned down."
    :wrong_vehicle => "The export's VIN isn't the claim's."
    :cycles_went_down => "The drive-cycle count is lower than in this vehicle's last scan."
    :before_scan_needed => "A claim's first scan has to be from before the repair."
    :code_not_shown => "The before-repair scan has to show every claimed code."
    :after_scan_needed => "Upload the after-repair scan first."
    :fault_seen_later => "A claimed code was found after this after-repair scan was taken."
    :too_many_scans => "A claim may have at most {max_scans} scans."
  }

  error.conflict(reason, code: "{self}")
}

fn restarts_a_count(report: Report, repair: Claim) -> Bool {
  repair.progress.counts.any(count => count.is_running and report.codes.has(count.code))
}

// `last_cycles` is the count in the vehicle's last scan, whichever claim that was for.
// `is_outdated` means that this is an after-repair scan, and a code that it clears was found later.
fn refusal(
  repair: Claim,
  scan_count: Int,
  last_cycles: Cycles?,
  report: Report,
  is_outdated: Bool,
) -> Refusal? {
  claim if result is none {
    report.vin == repair.terms.vin and report.cycles >= (last_cycles else 0)
  }

  claim if result is some(:cycles_went_down) { last_cycles is some(last) and report.cycles < last }

  // The office never pays for a fault that the vehicle wasn't shown to have.
  claim if result is none and repair.progress.status is :awaiting_before {
    report.stage is :before and every code in repair.terms.codes { report.codes.has(code) }
  }

  // A repaired claim takes its vehicle's next scan, and can't be too full for a reappearance,
  // unless that's in an after-repair scan and the claim has been sent back.
  claim if repair.is_unfinished()
      and report.vin == repair.terms.vin
      and report.cycles >= (last_cycles else 0)
      and not is_outdated
      and repair.progress.status is not :awaiting_before | :awaiting_after
      and (scan_count < 1_000 or not repair.is_stopped_for(report))
      and (scan_count < 1_000
        or report.stage is not :after
        or repair.progress.status is not :sent_back) {
    result is none
  }

  if repair.verification is not none { return :already_verified }
  if repair.turned_down is not none { return :turned_down }
  if report.vin != repair.terms.vin { return :wrong_vehicle }
  if last_cycles is some(last) and report.cycles < last { return :cycles_went_down }
  if repair.progress.status is :awaiting_before {
    if report.stage is not :before { return :before_scan_needed }
    if not repair.terms.codes.all(code => report.codes.has(code)) { return :code_not_shown }
  }

  if report.stage is :drive and repair.progress.status is :awaiting_after {
    return :after_scan_needed
  }

  if is_outdated { return :fault_seen_later }

  if scan_count < max_scans { return none }

  // A new repair could start a count again, which would make room for another reappearance.
  if report.stage is :after and repair.progress.status is :sent_back { return :too_many_scans }

  // Filling a claim with scans mustn't keep a reappearance out of it.
  if restarts_a_count(report, repair) { none } else { :too_many_scans }
}

// Each upload that a full claim takes stops one of its counts and starts none. So it can take only
// as many more as it has codes.
pub proof fn full_claim_winds_down(
  repair: Claim,
  scans: [Report],
  scan_count: Size,
  last_cycles: Cycles?,
  report: Report,
  is_outdated: Bool,
  next: Progress,
) {
  require repair.agrees_with(scans), scan_count >= 1_000
  require next.is_true_of(scans + [report], repair.terms.codes, repair.terms.required_cycles)
  claim if refusal(repair, scan_count, last_cycles, report, is_outdated) is none {
    any at, was in repair.progress.counts { was.is_running and not next.counts[at].is_running }
      and every at, was in repair.progress.counts {
        was.is_running or not next.counts[at].is_running
      }
  }
}

// The only new scans have this report's VIN and count, and are in that vehicle's unverified claims.
// Nothing else has changed but those claims' progress.
spec fn only_files(report: Report, before: State, after: State) -> Bool {
  after.keeps_claims_but_for_progress(before) and every key: (Text, Text) {
    identical(before.scans.row(key), after.scans.row(key))
      or (before.scans.row(key) is none
        and after.scans.row(key) is some(added)
        and added.struck is none
        and added.report.vin == report.vin
        and added.report.cycles == report.cycles
        and before.claims.row(key.0) is some(repair)
        and repair.verification is none
        and repair.terms.vin == report.vin)
  }
}

fn append(edit state: State, claim_id: Str, scan_id: Str, take scan: Scan) {
  proved require state.claims.row(claim_id) is some(unverified)
    and unverified.verification is none
    and unverified.terms.vin == scan.report.vin
  proved require scan.struck is none
  claim only_files((old scan).report, old state, state)
  claim state.scans.size() >= (old state).scans.size()
  claim state.claims.differs_only_at(old state.claims, claim_id)
  claim state.scans.differs_only_at(old state.scans, (claim_id, scan_id))
  claim identical(state.history(claim_id), (old state).history(claim_id) + [(old scan).report])
  claim if (old state).is_valid() and (old state).can_take(claim_id, (old scan).report) {
    state.is_valid()
  }

  claim identical(state.scans.row((claim_id, scan_id)), some(old scan))
  claim state.claims.row(claim_id) is some(now) and now.is_stopped_for((old scan).report)
  claim state.claims.row(claim_id) is some(now)
    and every count in now.progress.counts { now.terms.codes.has(count.code) }

  if not state.would_be_latest(claim_id, scan_id) {
    panic("a new scan's id sorts before an old one's")
  }

  spec before = state
  spec added = scan
  state.scans.insert((claim_id, scan_id), scan)
  proof history_grows(before, state, claim_id, scan_id, added)
  var repair = state.claims.get(claim_id) else panic("a scan's claim is missing")
  repair.progress =
    progress.assess(state.reports(claim_id), repair.terms.codes, repair.terms.required_cycles)
  state.claims.put(claim_id, repair)
  prove every id: Text {
    if id != claim_id { identical(state.history(id), before.history(id)) }
  } by {
    history_is_kept(before, state, id)
  }

  prove if before.is_valid() and before.can_take(claim_id, added.report) {
    state.is_valid_at(claim_id)
  }
}

spec fn is_upload(state: State, key: (Text, Text), sha256: Str) -> Bool {
  state.scans.row(key) is some(scan) and not scan.is_borrowed and scan.file.sha256 == sha256
}

// Returns the id of the scan that was uploaded to this claim with this hash, struck or not.
pub fn find_export(state: State, claim_id: Str, sha256: Str) -> Text? {
  claim (result is not none) == any scan_id: Text { is_upload(state, (claim_id, scan_id), sha256) }
  claim if result is some(scan_id) { is_upload(state, (claim_id, scan_id), sha256) }

  state.scans.find(it => it.export, (claim_id, sha256)).map((((_, scan_id), _)) => copy scan_id)
}

// Like `find_export`, but none if that scan has been struck.
pub fn find_standing_export(state: State, claim_id: Str, sha256: Str) -> Text? {
  claim if result is not none { state.was_uploaded(claim_id, sha256) }

  scan_id = try find_export(state, claim_id, sha256)
  if state.scans.get((claim_id, scan_id))?.struck is none { scan_id } else { none }
}

// The scan stops a count in this claim, and has just those of the upload's codes that it names.
spec fn is_lent(scan: Scan, upload: Scan, repair: Claim) -> Bool {
  scan.is_borrowed
    and scan.is_record_of(upload)
    and scan.report.stage is :drive
    and not repair.is_stopped_for(upload.report)
    and every code: Code {
      scan.report.codes.has(code)
        == (upload.report.codes.has(code) and repair.terms.codes.has(code))
    }
}

// Each new scan is lent, and any claim that has changed is stopped for the upload's codes.
spec fn only_lends(scan_id: Str, upload: Scan, before: State, after: State) -> Bool {
  every key: (Text, Text) {
    if before.scans.row(key) is none and after.scans.row(key) is some(added) {
      key.1 == scan_id
        and before.claims.row(key.0) is some(repair)
        and is_lent(added, upload, repair)
    }
  }
    and every id: Text {
      identical(before.claims.row(id), after.claims.row(id))
        or (after.claims.row(id) is some(repair) and repair.is_stopped_for(upload.report))
    }
}

// A fault that comes back counts against every claim for it that could still be paid, whoever
// scanned the vehicle. That includes one that's turned down, since it may be reopened.
fn send_back_claims(edit state: State, scan_id: Str, scan: Scan) {
  proved require scan.struck is none
  claim only_files(scan.report, old state, state)
  claim state.scans.size() >= (old state).scans.size()
  spec was_valid = (old state).is_valid() and (old state).has_none_above(scan.report)
  claim if was_valid { state.is_valid() }
  claim only_lends(scan_id, scan, old state, state)
  claim state.heeds(scan, old state)

  ids = state.claims.all_with_key(it => it.listed, (any_value, scan.report.vin, any_value)).keys()
  for done, id in ids {
    invariant only_lends(scan_id, scan, old state, state)
    invariant every at in 0..done {
      state.claims.row(ids[at]) is some(seen)
        and (seen.verification is not none
          or seen.is_stopped_for(scan.report)
          or (old state).was_uploaded(ids[at], scan.file.sha256))
    }

    invariant only_files(scan.report, old state, state)
    invariant if was_valid { state.is_valid() }

    other = state.claims.get(id) else panic("an indexed claim is missing")
    if other.verification is not none or not restarts_a_count(scan.report, other) { continue }
    if find_standing_export(state, id, scan.file.sha256) is not none { continue }

    // The other garage learns only of its own codes, in its own order, and this isn't a scan of its
    // repair.
    codes = Set.of(other.terms.codes).intersection(scan.report.codes)
    report = Report { ..scan.report, stage: :drive, codes: Frozen.of(codes) }
    prove state.has_none_above(report) or not was_valid
    prove if was_valid { state.can_take(id, report) } by { prove state.is_valid_at(id) }
    append(edit state, id, scan_id, Scan { ..scan, report, is_borrowed: true })
  }
}

// Returns a 409 if the claim can't take this scan. Claims may have borrowed it even so, and then
// the caller has to save the change.
pub fn add_scan(edit state: State, claim_id: Str, scan_id: Str, scan: Scan) -> error.Error? {
  proved require scan.struck is none
  claim only_files(scan.report, old state, state)
  claim state.scans.size() >= (old state).scans.size()
  claim identical(state, old state)
    or scan.report.cycles >= ((old state).last_cycles(scan.report.vin) else 0)

  claim if (old state).is_valid() { state.is_valid() }

  // Whatever the reply, the fault counts, unless the export has the wrong VIN or too low a count.
  // The store would discard the edits of a call that failed.
  claim if fails { identical(state, old state) }
  claim if (old state).claims.row(claim_id)?.terms.vin == scan.report.vin
      and (old state).has_none_above(scan.report) {
    state.heeds(scan, old state)
  } else {
    identical(state, old state)
  }

  claim if succeeds and result is none {
    identical(state.scans.row((claim_id, scan_id)), some(scan))
      and state.heeds(scan, old state)
      and (old state).claims.row(claim_id) is some(repair)
      and repair.is_unfinished()
      and if scan.report.stage is :after {
        not (old state).overtakes(scan.report, repair.terms.codes)
      }
  }

  claim every key: (Text, Text) {
    if (old state).scans.row(key) is none and state.scans.row(key) is some(added) {
      (succeeds and result is none and key == (claim_id, scan_id) and identical(added, scan))
        or (key.1 == scan_id
          and (old state).claims.row(key.0) is some(other)
          and is_lent(added, scan, other))
    }
  }

  repair = error.found(state.claims.get(claim_id))
  last_cycles = state.last_cycles(scan.report.vin)
  scan_count = state.scans.count_under(claim_id)
  is_outdated =
    scan.report.stage is :after and state.has_later_fault(scan.report, repair.terms.codes)
  if refusal(repair, scan_count, last_cycles, scan.report, is_outdated) is some(reason) {
    if scan.report.vin == repair.terms.vin and scan.report.cycles >= (last_cycles else 0) {
      send_back_claims(edit state, scan_id, scan)
    }

    return reason.error()
  }

  prove state.has_none_above(scan.report)
  prove if state.is_valid() { state.can_take(claim_id, scan.report) }

  append(edit state, claim_id, scan_id, scan)
  prove state.has_none_above(scan.report)
  send_back_claims(edit state, scan_id, scan)
  none
}
