// The stored data, and the rules that it follows. Rows are kept in memory, and each change is
// synced to a log on disk before its response is sent.
part history

import server/attachments
import server/saved_state { Tx }
import server/store
import ./access
import ./codes { Code, Vin }
import ./progress { Progress, Status }
import ./scan_format { Cycles, Report }

pub type RequiredCycles = Int where 1 <= it <= 1_000
pub type Description = Text where 1 <= it.size <= 2_000
pub type Reason = Text where 1 <= it.size <= 2_000

// What a garage claims, and what that's measured against. None of it changes later.
pub data Terms {
  garage_id: Text,
  garage_name: Text,
  vin: Vin,
  codes: List<Code>,
  description: Description,
  required_cycles: RequiredCycles,
  opened_at: Moment,
}

pub data Verification { reviewer_name: Text, verified_at: Moment }

// `by` is the name of an office account.
pub data Decision { by: Text, at: Moment, reason: Reason }

// `progress` is worked out again from all of the claim's standing scans whenever they change.
pub data Claim {
  terms: Terms,
  progress: Progress,
  verification: Verification? = none,
  turned_down: Decision? = none,
  reopened: Decision? = none,
}

pub fn Claim.new(take terms: Terms) -> Claim {
  Claim { progress: progress.assess([], terms.codes, terms.required_cycles), terms }
}

pub fn Claim.status(self) -> Status {
  if @verification is not none { return :verified }
  if @turned_down is not none { return :turned_down }
  @progress.status
}

pub fn Claim.is_unfinished(self) -> Bool { @verification is none and @turned_down is none }

// `is_borrowed` means that it was uploaded to another claim or refused, and a code of this one's
// reappeared in it. An upload and its borrowed copies share an id. A scan that isn't `struck` is
// standing.
pub data Scan {
  report: Report,
  file: attachments.File,
  received_at: Moment,
  is_borrowed: Bool = false,
  struck: Frozen<Decision>? = none,  // Shared, since each upload copies all of its claim's scans.
}

// Stands for a part of a `listed` key that a search leaves open.
pub const any_value = ""

// `listed` finds claims by garage, VIN and status.
pub data ClaimIndexes { listed: store.Index<(Text, Text, Text)> }

pub ClaimIndexes is store.Indexes<Text, Claim> {
  fn add_keys(edit self, _id: Text, repair: Claim) {
    claim every key: (Text, Text, Text) {
      @listed.has(key)
        == ((old @listed).has(key)
          or ((key.0 == repair.terms.garage_id or key.0 == any_value)
            and (key.1 == repair.terms.vin or key.1 == any_value)
            and (key.2 == repair.status().name or key.2 == any_value)))
    }

    for garage_id in [repair.terms.garage_id[..], any_value] {
      for vin in [repair.terms.vin[..], any_value] {
        for status in [repair.status().name, any_value] { @listed.add((garage_id, vin, status)) }
      }
    }
  }
}

// The first three find a vehicle's standing scans, and `accepted` does so by their ids. `export`
// leaves out borrowed scans, or a garage could test its guesses at another's export.
pub data ScanIndexes {
  cycles: store.Index<(Text, Int)>,
  taken: store.Index<(Text, Moment)>,
  accepted: store.Index<(Text, Text)>,
  export: store.Index<(Text, Text)>,
}

pub ScanIndexes is store.Indexes<(Text, Text), Scan> {
  fn add_keys(edit self, key: (Text, Text), scan: Scan) {
    if scan.struck is none {
      @cycles.add((scan.report.vin, scan.report.cycles))
      @taken.add((scan.report.vin, scan.report.taken_at))
      @accepted.add((scan.report.vin, key.1))
    }

    if not scan.is_borrowed { @export.add_unique((key.0, scan.file.sha256)) }
  }
}

// Stands in for a deleted claim until its scans have all been removed. They no longer count.
pub data Deletion { due_at: Moment }
pub data DeletionIndexes { due: store.Due }

pub DeletionIndexes is store.Indexes<Text, Deletion> {
  fn add_keys(edit self, _claim_id: Text, deletion: Deletion) { @due.add(deletion.due_at) }
}

// A scan's key is its claim's id and its own. Ids sort in the order that they were made.
pub type State {
  pub claims: store.Table<Text, Claim, store.InMemory, ClaimIndexes> = store.Table(),
  pub scans: store.Table<(Text, Text), Scan, store.InMemory, ScanIndexes> = store.Table(),
  pub deletions: store.Table<Text, Deletion, store.InMemory, DeletionIndexes> = store.Table(),
}

pub State is store.Tables

// Either of these may be `any_value`.
pub fn State.count_unfinished(self, garage_id: Str, vin: Str) -> Int {
  all = @claims.count_by(it => it.listed, (garage_id, vin, any_value))
  verified = @claims.count_by(it => it.listed, (garage_id, vin, Status.verified.name))
  turned_down = @claims.count_by(it => it.listed, (garage_id, vin, Status.turned_down.name))
  all - verified - turned_down
}

pub type ScanRow = ((Text, Text), Scan)

// A claim's standing scans, oldest first.
pub fn State.standing_scans(self, claim_id: Str) -> List<ScanRow> {
  claim identical(result, @filed(claim_id))

  var rows = @scans.all().under(claim_id).to_list()
  prove every later in 0..rows.size {
    every earlier in 0..later { rows[earlier].0 < rows[later].0 }
  }

  rows.retain(((_, scan)) => scan.struck is none)
  prove every later in 0..rows.size {
    every earlier in 0..later { rows[earlier].0 < rows[later].0 }
  }

  proof same_members_sorted(rows, @filed(claim_id), (one, other) => one.0 < other.0)
  rows
}

// Those that aren't borrowed.
pub fn State.uploads(self, claim_id: Str) -> List<ScanRow> {
  claim every (key, scan) in result { key.0 == claim_id and identical(@uploaded(key), some(scan)) }
  claim every scan_id: Text {
    @uploaded((claim_id, scan_id)) is none or any (key, _) in result { key.1 == scan_id }
  }

  claim every later in 0..result.size {
    every earlier in 0..later { result[earlier].0.1 < result[later].0.1 }
  }

  var rows = @standing_scans(claim_id)
  prove every later in 0..rows.size {
    every earlier in 0..later { rows[earlier].0.1 < rows[later].0.1 }
  }

  rows.retain(((_, scan)) => not scan.is_borrowed)
  rows
}

// What a claim's standing scans say, oldest first.
pub fn State.reports(self, claim_id: Str) -> List<Report> {
  claim identical(result, @history(claim_id))

  @standing_scans(claim_id).map(((_, scan)) => scan.report)
}

// A standing upload and each borrowed copy of it, apart from any whose claim has been deleted.
pub fn State.copies(self, vin: Str, scan_id: Str) -> List<ScanRow> {
  claim every (key, scan) in result {
    identical(@counted(key), some(scan)) and scan.report.vin == vin and key.1 == scan_id
  }

  claim every id: Text {
    if @counted((id, scan_id))?.report.vin == vin {
      any (key, _) in result { key.0 == id }
    }
  }

  claim result.strictly_sorted((one, other) => one.0 < other.0)

  var rows = @scans.all_with_key(it => it.accepted, (vin, scan_id)).to_list()
  rows.retain(((key, _)) => not @deletions.has(key.0))
  rows
}

// The same for all of the vehicle's scans, in the order that they were accepted.
pub fn State.vehicle_scans(self, vin: Str) -> List<ScanRow> {
  claim every (key, scan) in result {
    identical(@counted(key), some(scan)) and scan.report.vin == vin
  }

  claim every key: (Text, Text) {
    if @counted(key)?.report.vin == vin {
      any (found, _) in result { found == key }
    }
  }

  claim every later in 0..result.size {
    every earlier in 0..later { result[earlier].0.1 <= result[later].0.1 }
  }

  var rows = @scans.all_by(it => it.accepted).under(vin).to_list()
  prove every (key, scan) in rows {
    identical(@standing(key), some(scan)) and scan.report.vin == vin
  }

  prove every key: (Text, Text) {
    if @standing(key) is some(scan) and scan.report.vin == vin {
      any (found, _) in rows { found == key }
    }
  }

  prove every later in 0..rows.size {
    every earlier in 0..later { rows[earlier].0.1 <= rows[later].0.1 }
  }

  rows.retain(((key, _)) => not @deletions.has(key.0))
  rows
}

// Those, without this scan's copies.
pub fn State.other_scans(self, vin: Str, scan_id: Str) -> List<ScanRow> {
  claim every (key, scan) in result {
    identical(@counted(key), some(scan)) and scan.report.vin == vin and key.1 != scan_id
  }

  claim every key: (Text, Text) {
    if @counted(key)?.report.vin == vin and key.1 != scan_id {
      any (found, _) in result { found == key }
    }
  }

  claim every later in 0..result.size {
    every earlier in 0..later { result[earlier].0.1 <= result[later].0.1 }
  }

  var rows = @vehicle_scans(vin)
  rows.retain(((key, _)) => key.1 != scan_id)
  rows
}

// The id of the claim's latest standing scan that shows each of these codes. A list asks this of
// every claim that was sent back, so it reads no further back than it has to.
pub fn State.last_seen(self, claim_id: Str, wanted: [Code]) -> Map<Code, Text> {
  claim every code in wanted { @is_last_sighting(claim_id, code, result.get(code)) }

  var seen_in = Map<Code, Text>(), missing = copy wanted
  for row in @scans.all().under(claim_id).reversed() {
    invariant every code in wanted { missing.has(code) or seen_in.has(code) }
    invariant every code in missing { not seen_in.has(code) }
    invariant every code: Code {
      if seen_in.has(code) { @is_last_sighting(claim_id, code, seen_in.get(code)) }
    }

    invariant every code in missing {
      every id: Text {
        if @shows(claim_id, id, code) { _rest.rows_left().has((claim_id, id)) }
      }
    }

    if missing.is_empty() { break }
    scan = row.value()
    if scan.struck is not none { continue }
    shown = missing.filter(code => scan.report.codes.has(code))
    scan_id = copy row.key().1
    prove every code in shown { @is_last_sighting(claim_id, code, some(scan_id)) }
    spec before = seen_in
    for done, code in shown {
      invariant every other: Code {
        seen_in.get(other)
          == if shown[..done].has(other) { some(scan_id) } else { before.get(other) }
      }

      seen_in[code] = scan_id
    }

    missing.retain(code => not shown.has(code))
  }

  seen_in
}

// Whether a scan with this id would come after all that the claim has.
pub fn State.would_be_latest(self, claim_id: Str, scan_id: Str) -> Bool {
  claim result == every id: Text { id < scan_id or @scans.row((claim_id, id)) is none }

  later = @scans.all().under(claim_id).from((claim_id, scan_id)).keys()
  prove if later.first() is some((_, id)) {
    id >= scan_id and @scans.row((claim_id, id)) is not none
  }

  later.is_empty()
}

// Whether the claim's standing scans show the fault, and then that the repair has lasted. It
// doesn't trust `progress`.
pub fn State.supports(self, claim_id: Str, terms: Terms) -> Bool {
  spec history = @history(claim_id)
  spec is_earned = progress.begins_with_fault(history, terms.codes)
    and progress.has_stayed_fixed(history, terms.codes, terms.required_cycles)
  claim if result { is_earned }
  claim if is_earned and progress.never_goes_down(history) { result }

  reports = @reports(claim_id)
  reports.first() is some(first)
    and progress.shows_fault(first, terms.codes)
    and progress.status_of(reports, terms.codes, terms.required_cycles) is :ready
}

// Counts never go down, so the vehicle's highest is its last.
pub fn State.last_cycles(self, vin: Str) -> Cycles? {
  claim every key: (Text, Text) {
    if @counted(key) is some(scan) and scan.report.vin == vin {
      result is some(last) and scan.report.cycles <= last
    }
  }

  // A scan is never refused over a count that the vehicle didn't report.
  claim if result is some(last) {
    any key: (Text, Text) {
      @counted(key) is some(scan) and scan.report.vin == vin and scan.report.cycles == last
    }
  }

  if @deletions.size() == 0 {
    prove every id: Text { @deletions.row(id) is none }
    highest = @scans.all_by(it => it.cycles).under(vin).reversed().limit(1).values()
    return highest.first()?.report.cycles
  }

  // For a moment, there may be any number of scans to pass over.
  rows = @scans.all_by(it => it.cycles).under(vin).to_list()
  prove every (key, scan) in rows {
    identical(@standing(key), some(scan)) and scan.report.vin == vin
  }

  prove every key: (Text, Text) {
    if @standing(key) is some(scan) and scan.report.vin == vin {
      any (found, _) in rows { found == key }
    }
  }

  counted = rows.filter(((key, _)) => not @deletions.has(key.0))
  counted.map(((_, scan)) => scan.report.cycles).max()
}

// Whether a scan with the same count was taken after this one, and found a claimed code that this
// one lacks. It may be in any of the vehicle's claims.
pub fn State.has_later_fault(self, report: Report, claimed: [Code]) -> Bool {
  claim if @has_none_above(report) { result == @overtakes(report, claimed) }

  cleared = claimed.filter(code => not report.codes.has(code))
  later =
    @scans.all_by(it => it.taken).under(report.vin).after((report.vin, report.taken_at)).to_list()
  prove every (_, scan) in later { scan.report.vin == report.vin }
  prove every (_, scan) in later { scan.report.taken_at > report.taken_at }
  prove every key: (Text, Text) {
    if @standing(key) is some(scan)
        and scan.report.vin == report.vin
        and scan.report.taken_at > report.taken_at {
      any (found_key, found) in later { found_key == key and identical(found, scan) }
    }
  }

  later.any(((key, scan)) => {
    scan.report.cycles == report.cycles
      and not @deletions.has(key.0)
      and cleared.any(code => scan.report.codes.has(code))
  })
}

// A change needs memory for each scan that it removes, and a full service has little to spare.
pub const max_removed_scans = 20

pub const database = saved_state.Database<State>.new()

pub State is saved_state.Stored {
  keeps_members = true
  keeps_files = true

  // This runs after every change, whichever route made it. If a rule is broken, nothing is saved.
  fn rules(before: State, after: State, edit tx: Tx) {
    State { claims, scans, deletions: _ } = after

    terms_are_fixed = claims.all_changes(before.claims, (_, was, now) => match (was, now) {
      (some(earlier), some(later)) => earlier.terms == later.terms
      (none, some(opened)) => opened.terms.garage_id == tx.user_id
      (_, none) => true
    })

    kept_terms_are_fixed =
      tx.keeps_rule("a garage opens its own claims, and their terms never change", terms_are_fixed)
    proved require kept_terms_are_fixed

    verified_is_final = claims.all_old_rows(before.claims, repair => repair.verification is none)
    kept_verified_is_final = tx.keeps_rule("a verified claim never changes", verified_is_final)
    proved require kept_verified_is_final

    verified_by_office = claims.all_changes(before.claims, (_, _, now) => {
      now?.verification is none or access.is_office(tx.role)
    })

    kept_verified_by_office = tx.keeps_rule("only the office verifies a claim", verified_by_office)
    proved require kept_verified_by_office

    deleted_by_office =
      claims.all_changes(before.claims, (_, _, now) => now is not none or access.is_office(tx.role))

    kept_deleted_by_office = tx.keeps_rule("only the office deletes a claim", deleted_by_office)
    proved require kept_deleted_by_office

    // Each of these decisions takes the other's place, so a claim never has both.
    decided_by_office = claims.all_changes(before.claims, (_, was, now) => {
      some(Claim { turned_down, reopened, .. }) = now else return true
      if turned_down == was?.turned_down and reopened == was?.reopened { return true }
      access.is_office(tx.role)
        and if was?.turned_down is none {
          turned_down is not none and reopened is none
        } else {
          turned_down is none and reopened is not none
        }
    })

    kept_decided_by_office =
      tx.keeps_rule("only the office turns a claim down or reopens it, by turns", decided_by_office)
    proved require kept_decided_by_office

    turned_down_is_unpaid = claims.all_changes(before.claims, (_, was, now) => {
      now?.verification is none or (was?.turned_down is none and now?.turned_down is none)
    })

    kept_turned_down_is_unpaid =
      tx.keeps_rule("a turned-down claim is never verified", turned_down_is_unpaid)
    proved require kept_turned_down_is_unpaid

    // The rules on scans keep a change that verifies a claim from touching its own.
    verified_on_evidence = claims.all_changes(before.claims, (id, _, now) => {
      now is not some(repair) or repair.verification is none or before.supports(id, repair.terms)
    })

    kept_verified_on_evidence =
      tx.keeps_rule("a claim is verified only if its scans support it", verified_on_evidence)
    proved require kept_verified_on_evidence

    scans_have_claims = scans.all_changes(before.scans, ((claim_id, _), was, now) => {
      was is not none
        or (claims.get(claim_id) is some(repair)
          and repair.verification is none
          and (repair.turned_down is none or now?.is_borrowed == true))
    })

    kept_scans_have_claims = tx.keeps_rule(
      "a verified claim takes no scan, and a turned-down one only borrows",
      scans_have_claims,
    )
    proved require kept_scans_have_claims

    uploaded_by_owner = scans.all_changes(before.scans, ((claim_id, _), was, now) => {
      was is not none
        or now is not some(scan)
        or scan.is_borrowed
        or claims.get(claim_id)?.terms.garage_id == tx.user_id
    })

    kept_uploaded_by_owner = tx.keeps_rule("only a claim's garage uploads to it", uploaded_by_owner)
    proved require kept_uploaded_by_owner

    // Otherwise one garage's scan could count as another's repair, or show it other faults.
    borrows_little = scans.all_changes(before.scans, ((claim_id, _), was, now) => {
      if was is not none or now is not some(scan) or not scan.is_borrowed { return true }
      repair = claims.get(claim_id) else return false
      scan.report.stage is :drive and scan.report.codes.all(code => repair.terms.codes.has(code))
    })

    kept_borrows_little =
      tx.keeps_rule("a borrowed scan is a drive scan with only its claim's codes", borrows_little)
    proved require kept_borrows_little

    vins_match = scans.all_changes(before.scans, ((claim_id, _), was, now) => {
      was is not none or now?.report.vin == claims.get(claim_id)?.terms.vin
    })

    kept_vins_match = tx.keeps_rule("a scan has its claim's VIN", vins_match)
    proved require kept_vins_match

    scans_are_kept = scans.all_changes(before.scans, ((claim_id, _), was, now) => match (was, now) {
      (some(earlier), some(later)) => earlier.struck is none
        and earlier == Scan { ..later, struck: none }
      (some(_), none) => not claims.has(claim_id)
      (none, _) => true
    })

    kept_scans_are_kept = tx.keeps_rule(
      "a scan is kept as it came, but for one strike, while its claim exists",
      scans_are_kept,
    )
    proved require kept_scans_are_kept

    struck_by_office = scans.all_changes(before.scans, ((claim_id, _), _, now) => {
      now?.struck is none
        or (access.is_office(tx.role)
          and claims.get(claim_id) is some(repair)
          and repair.verification is none)
    })

    kept_struck_by_office = tx.keeps_rule(
      "only the office strikes a scan, and never a verified claim's",
      struck_by_office,
    )
    proved require kept_struck_by_office

    removes_few = before.scans.size() - scans.size() <= max_removed_scans
    kept_removes_few = tx.keeps_rule("a change is small enough for a full service", removes_few)
    proved require kept_removes_few

    // A copy that's borrowed late takes its upload's place in the order.
    cycles_in_order = scans.all_changes(before.scans, ((_, scan_id), was, now) => {
      if was is not none { return true }
      scan = now else return true
      Report { vin, cycles, .. } = scan.report
      (scan.is_borrowed
          and before.copies(vin, scan_id).any(((_, other)) => other.report.cycles == cycles))
        or cycles >= (before.last_cycles(vin) else 0)
    })

    kept_cycles_in_order =
      tx.keeps_rule("a vehicle's drive-cycle count never goes down", cycles_in_order)
    proved require kept_cycles_in_order

    // These are proved and never run, since they would do a route's work a second time.
    if not tx.skips_proof {
      proved require if before.is_valid() { after.is_valid() }
      proved require after.heeds_new_uploads(before)
      proved require after.borrows_truly(before)
        or (not access.is_office(tx.role) and after.lends_one_export(before))
      proved require after.strikes_every_copy(before)
      proved require after.hides_nothing(before)
      proved require after.misses_nothing(before)
      proved require after.reopens_alone(before)
      proved require after.clears_no_later_fault(before)
      proved require if before.is_valid() { after.pays_once(before) }
      proved require after.pays_for_no_jump(before)
      proved require after.pays_no_contested_claim(before)
    }
  }
}
