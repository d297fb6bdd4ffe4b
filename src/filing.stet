// Adds a scan to the end of a claim, and finds the exports that a claim already has.
import ./progress
import ./scan_format { Report }
import ./state { history_grows, history_is_kept, Scan, State }

// The only new scans have this report's VIN and count, and are in that vehicle's unverified claims.
// Nothing else has changed but those claims' progress.
pub spec fn only_files(report: Report, before: State, after: State) -> Bool {
  after.keeps_claims_but_for_progress(before) and every key: (Text, Text) {
    identical(before.scans.row(key), after.scans.row(key))
      or (before.scans.row(key) is none
        and after.scans.row(key) is some(added)
        and added.struck is none
        and added.report.vin == report.vin
        and added.report.cycles == report.cycles
        and before.claims.row(key.0) is some(repair)
        and repair.verification is none
        and repair.terms.vin == report.vin)
  }
}

pub fn append(edit state: State, claim_id: Str, scan_id: Str, take scan: Scan) {
  proved require state.claims.row(claim_id) is some(unverified)
    and unverified.verification is none
    and unverified.terms.vin == scan.report.vin
  proved require scan.struck is none
  claim only_files((old scan).report, old state, state)
  claim state.scans.size() > (old state).scans.size()
  claim state.claims.differs_only_at(old state.claims, claim_id)
  claim state.scans.differs_only_at(old state.scans, (claim_id, scan_id))
  claim identical(state.history(claim_id), (old state).history(claim_id) + [(old scan).report])
  claim if (old state).is_valid() and (old state).can_take(claim_id, (old scan).report) {
    state.is_valid()
  }

  claim identical(state.scans.row((claim_id, scan_id)), some(old scan))
  claim state.claims.row(claim_id) is some(now) and now.is_stopped_for((old scan).report)
  claim state.claims.row(claim_id) is some(now)
    and every count in now.progress.counts { now.terms.codes.has(count.code) }

  if not state.would_be_latest(claim_id, scan_id) {
    panic("a new scan's id sorts before an old one's")
  }

  spec before = state
  spec added = scan
  state.scans.insert((claim_id, scan_id), scan)
  proof history_grows(before, state, claim_id, scan_id, added)
  var repair = state.claims.get(claim_id) else panic("a scan's claim is missing")
  repair.progress =
    progress.assess(state.reports(claim_id), repair.terms.codes, repair.terms.required_cycles)
  state.claims.put(claim_id, repair)
  prove every id: Text {
    if id != claim_id { identical(state.history(id), before.history(id)) }
  } by {
    history_is_kept(before, state, id)
  }

  prove if before.is_valid() and before.can_take(claim_id, added.report) {
    state.is_valid_at(claim_id)
  }
}

spec fn is_upload(state: State, key: (Text, Text), sha256: Str) -> Bool {
  state.scans.row(key) is some(scan) and not scan.is_borrowed and scan.file.sha256 == sha256
}

// Returns the id of the scan that was uploaded to this claim with this hash, struck or not.
pub fn find_export(state: State, claim_id: Str, sha256: Str) -> Text? {
  claim (result is not none) == any scan_id: Text { is_upload(state, (claim_id, scan_id), sha256) }
  claim if result is some(scan_id) { is_upload(state, (claim_id, scan_id), sha256) }

  state.scans.find(it => it.export, (claim_id, sha256)).map((((_, scan_id), _)) => copy scan_id)
}

// Like `find_export`, but none if that scan has been struck.
pub fn find_standing_export(state: State, claim_id: Str, sha256: Str) -> Text? {
  claim if result is not none { state.was_uploaded(claim_id, sha256) }

  scan_id = try find_export(state, claim_id, sha256)
  if state.scans.get((claim_id, scan_id))?.struck is none { scan_id } else { none }
}
