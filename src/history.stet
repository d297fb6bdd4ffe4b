// Defines the terms that the proofs use, a subject at a time. None of this runs. A function that
// takes `before` describes a change, from that state to this one.
part of state

// --- Which scans are meant ---

// Each of these three gives the scan that's stored under a key, or none if it leaves that one out.
//
//   Term       Leaves out                          For rules about
//   standing   struck scans                        one claim's status and counts
//   counted    struck scans and deleted claims'    a vehicle's scans, across its claims
//   uploaded   struck scans and borrowed ones      what a claim's own garage sent to it

pub spec fn State.standing(self, key: (Text, Text)) -> Scan? {
  if @scans.row(key)?.struck is none { @scans.row(key) } else { none }
}

pub spec fn State.counted(self, key: (Text, Text)) -> Scan? {
  if @deletions.row(key.0) is none { @standing(key) } else { none }
}

pub spec fn State.uploaded(self, key: (Text, Text)) -> Scan? {
  if @standing(key)?.is_borrowed == false { @standing(key) } else { none }
}

// A claim's standing scans, in the order of their ids.
pub spec fn State.filed(self, claim_id: Str) -> [ScanRow] {
  claim result.strictly_sorted((one, other) => one.0 < other.0)
  claim every (key, scan) in result { key.0 == claim_id and identical(@standing(key), some(scan)) }
  claim every scan_id: Text {
    @standing((claim_id, scan_id)) is none or any (key, _) in result { key.1 == scan_id }
  }

  @scans.entries().filter(((key, scan)) => key.0 == claim_id and scan.struck is none)
}

// What all of a claim's standing scans say, in the order of their ids.
pub spec fn State.history(self, claim_id: Str) -> [Report] {
  @filed(claim_id).map(((_, scan)) => scan.report)
}

// --- Valid states ---

// The saved progress is true of these scans, and they are ones that this claim may have.
pub spec fn Claim.agrees_with(self, scans: [Report]) -> Bool {
  @progress.is_true_of(scans, @terms.codes, @terms.required_cycles)
    and (@verification is none or @progress.status is :ready)
    and (@turned_down is none or @reopened is none)
    and (scans.size == 0
      or @turned_down is not none
      or progress.begins_with_fault(scans, @terms.codes))
    and progress.never_goes_down(scans)
    and every scan in scans { scan.vin == @terms.vin }
}

pub spec fn State.is_valid_at(self, id: Str) -> Bool {
  match @claims.row(id) {
    some(repair) => repair.agrees_with(@history(id)) and @deletions.row(id) is none
    none => @history(id).size == 0 or @deletions.row(id) is not none
  }
}

// What callers are shown of each claim is true of its stored scans, and every scan has a claim or
// is waiting to be removed. `State.rules` proves that each change keeps this so.
pub spec fn State.is_valid(self) -> Bool {
  every id: Text { @is_valid_at(id) }
}

// No claim has been opened or deleted, and all that has changed in any is an unverified one's
// progress.
pub spec fn State.keeps_claims_but_for_progress(self, before: State) -> Bool {
  identical(before.deletions, @deletions) and every id: Text {
    match (before.claims.row(id), @claims.row(id)) {
      (some(was), some(now)) => identical(was, now)
        or (was.verification is none and identical(now, Claim { ..was, progress: now.progress }))
      (none, none) => true
      else => false
    }
  }
}

pub proof fn new_state_is_valid() { claim State {}.is_valid() }

pub proof fn history_is_kept(before: State, after: State, claim_id: Str) {
  require every id: Text {
    identical(before.scans.row((claim_id, id)), after.scans.row((claim_id, id)))
  }

  claim identical(after.history(claim_id), before.history(claim_id))

  same_members_sorted(
    before.filed(claim_id),
    after.filed(claim_id),
    (one, other) => one.0 < other.0,
  )
}

pub proof fn history_grows(before: State, after: State, claim_id: Text, scan_id: Text, scan: Scan) {
  require after.scans.differs_only_at(before.scans, (claim_id, scan_id))
  require identical(after.standing((claim_id, scan_id)), some(scan))
  require every id: Text { id < scan_id or before.scans.row((claim_id, id)) is none }
  claim identical(after.history(claim_id), before.history(claim_id) + [scan.report])

  grown = before.filed(claim_id) + [((claim_id, scan_id), scan)]
  same_members_sorted(grown, after.filed(claim_id), (one, other) => one.0 < other.0)
}

// A claim keeps its first scan, if any that it has gained or lost came after one that stood before.
proof fn first_is_kept(before: State, after: State, claim_id: Str) {
  require before.history(claim_id).size > 0
  require every id: Text {
    identical(before.standing((claim_id, id)), after.standing((claim_id, id)))
      or any earlier: Text {
        earlier < id and before.standing((claim_id, earlier)) is not none
      }
  }

  claim after.history(claim_id).size > 0
  claim identical(after.history(claim_id)[0], before.history(claim_id)[0])

  spec first = before.filed(claim_id)[0]
  prove every id: Text { before.standing((claim_id, id)) is none or first.0.1 <= id }
  prove identical(after.standing(first.0), some(first.1))
  prove every id: Text { after.standing((claim_id, id)) is none or first.0.1 <= id }
  prove after.filed(claim_id)[0].0 == first.0
}

proof fn vin_is_kept(before: State, after: State, claim_id: Str, vin: Str) {
  require every report in before.history(claim_id) { report.vin == vin }
  require every id: Text {
    if after.standing((claim_id, id)) is some(scan) {
      scan.report.vin == vin or identical(before.standing((claim_id, id)), some(scan))
    }
  }

  claim every report in after.history(claim_id) { report.vin == vin }
}

// A state stays valid when one unverified claim gains or loses standing scans of its vehicle, and
// is then worked out again. Unless it's turned down, it has to keep a first scan that shows its
// fault.
pub proof fn reworked_claim_is_valid(before: State, after: State, id: Str) {
  require before.is_valid(), identical(before.deletions, after.deletions)
  require after.claims.differs_only_at(before.claims, id)
  require every key: (Text, Text) {
    key.0 == id or identical(before.scans.row(key), after.scans.row(key))
  }

  require before.claims.row(id) is some(was)
    and after.claims.row(id) is some(now)
    and identical(now.terms, was.terms)
    and now.verification is none
    and (now.turned_down is none or now.reopened is none)
    and now.progress.is_true_of(after.history(id), now.terms.codes, now.terms.required_cycles)
    and progress.never_goes_down(after.history(id))
    and (now.turned_down is not none
      or before.history(id).size == 0
      or progress.begins_with_fault(before.history(id), now.terms.codes))
    and every scan_id: Text {
      identical(before.standing((id, scan_id)), after.standing((id, scan_id)))
        or ((after.standing((id, scan_id)) is not some(scan) or scan.report.vin == now.terms.vin)
          and (now.turned_down is not none or any earlier: Text {
            earlier < scan_id and before.standing((id, earlier)) is not none
          }))
    }

  claim after.is_valid()

  prove every other: Text {
    if other != id { identical(after.history(other), before.history(other)) }
  } by {
    history_is_kept(before, after, other)
  }

  prove before.is_valid_at(id)

  if after.claims.row(id) is some(now) {
    vin_is_kept(before, after, id, now.terms.vin)
    if now.turned_down is none {
      if before.history(id).size > 0 {
        first_is_kept(before, after, id)
      } else {
        prove every scan_id: Text { before.standing((id, scan_id)) is none }
        prove after.filed(id).first() is none
      }
    }
  }

  prove after.is_valid_at(id)
}

// --- The order of scans ---

// No stored scan of this report's vehicle has a higher count.
pub spec fn State.has_none_above(self, report: Report) -> Bool {
  every key: (Text, Text) {
    if @counted(key) is some(scan) and scan.report.vin == report.vin {
      scan.report.cycles <= report.cycles
    }
  }
}

// The report may come next in the claim's history.
pub spec fn State.can_take(self, claim_id: Str, report: Report) -> Bool {
  @claims.row(claim_id) is some(repair)
    and (@history(claim_id).size > 0 or progress.begins_with_fault([report], repair.terms.codes))
    and every earlier in @history(claim_id) { earlier.cycles <= report.cycles }
}

// The count says which of two scans is later, and if it's the same, so does when they were taken.
spec fn is_later(one: Report, other: Report) -> Bool {
  one.cycles > other.cycles or (one.cycles == other.cycles and one.taken_at > other.taken_at)
}

// A stored scan of the vehicle is later than this report, and shows one of these codes that it
// lacks.
pub spec fn State.overtakes(self, report: Report, claimed: [Code]) -> Bool {
  any key: (Text, Text) {
    @counted(key) is some(scan)
      and scan.report.vin == report.vin
      and is_later(scan.report, report)
      and any code in claimed { scan.report.codes.has(code) and not report.codes.has(code) }
  }
}

// No new after-repair scan says that a claimed code is gone, when it's known to have come back
// since.
spec fn State.clears_no_later_fault(self, before: State) -> Bool {
  every key: (Text, Text) {
    if before.scans.row(key) is none
        and @scans.row(key) is some(scan)
        and scan.report.stage is :after
        and @claims.row(key.0) is some(repair) {
      not before.overtakes(scan.report, repair.terms.codes)
    }
  }
}

// --- Where a code was seen ---

pub spec fn State.shows(self, claim_id: Str, scan_id: Str, code: Code) -> Bool {
  @standing((claim_id, scan_id)) is some(scan) and scan.report.codes.has(code)
}

// This is the claim's latest standing scan that shows the code, or none if none does.
pub spec fn State.is_last_sighting(self, claim_id: Str, code: Code, seen_in: Text?) -> Bool {
  match seen_in {
    some(id) => @shows(claim_id, id, code)
      and every later: Text { later <= id or not @shows(claim_id, later, code) }
    none => every id: Text { not @shows(claim_id, id, code) }
  }
}

// The claim has a standing scan that shows the code, and that's no older than its scan `start_id`.
// So the code's count can't run from that one.
pub spec fn State.has_seen_since(self, claim_id: Str, start_id: Str, code: Code) -> Bool {
  any scan_id: Text { start_id <= scan_id and @shows(claim_id, scan_id, code) }
}

// --- A new scan's faults, and borrowing ---

// None of the claim's counts is running for a code that the report shows.
pub spec fn Claim.is_stopped_for(self, report: Report) -> Bool {
  every count in @progress.counts { not (count.is_running and report.codes.has(count.code)) }
}

// A claim that's stopped for one of its codes has a count of zero for it, and can't be verified.
pub proof fn stopped_claim_waits(repair: Claim, scans: [Report], report: Report, at: Int) {
  require repair.agrees_with(scans), repair.is_stopped_for(report)
  require 0 <= at < repair.terms.codes.size, report.codes.has(repair.terms.codes[at])
  claim repair.progress.counts[at].clear_cycles == 0
  claim repair.status() is :awaiting_before | :awaiting_after | :sent_back | :turned_down
  claim not progress.has_stayed_fixed(scans, repair.terms.codes, repair.terms.required_cycles)
}

// One of the claim's own uploads is this export, and stands.
pub spec fn State.was_uploaded(self, claim_id: Str, sha256: Str) -> Bool {
  any scan_id: Text {
    @standing((claim_id, scan_id)) is some(scan)
      and not scan.is_borrowed
      and scan.file.sha256 == sha256
  }
}

// The scan has stopped its codes' counts in each of the vehicle's claims that could still be paid,
// unless it was one of that claim's own standing uploads `before`. A count stops only by a scan
// that the claim holds, so deleting another claim can't then lose the fault.
pub spec fn State.heeds(self, scan: Scan, before: State) -> Bool {
  every id: Text {
    if @claims.row(id) is some(repair)
        and repair.verification is none
        and repair.terms.vin == scan.report.vin {
      repair.is_stopped_for(scan.report) or before.was_uploaded(id, scan.file.sha256)
    }
  }
}

// Each new upload has stopped its codes' counts across its vehicle.
spec fn State.heeds_new_uploads(self, before: State) -> Bool {
  every key: (Text, Text) {
    if before.scans.row(key) is none and @scans.row(key) is some(scan) and not scan.is_borrowed {
      @heeds(scan, before)
    }
  }
}

// It has the upload's export, vehicle, count and times.
pub spec fn Scan.is_copy_of(self, upload: Scan) -> Bool {
  identical(@file, upload.file)
    and @report.vin == upload.report.vin
    and @report.cycles == upload.report.cycles
    and @report.taken_at == upload.report.taken_at
    and @received_at == upload.received_at
}

// Each new borrowed scan is a copy of a standing upload, or of a standing copy that was there
// before. It's all that's left of that upload if the other claim is deleted.
spec fn State.borrows_truly(self, before: State) -> Bool {
  every key: (Text, Text) {
    if before.scans.row(key) is none and @scans.row(key) is some(scan) and scan.is_borrowed {
      any source: (Text, Text) {
        source.1 == key.1
          and @standing(source) is some(other)
          and (not other.is_borrowed or before.counted(source) is not none)
          and scan.is_copy_of(other)
      }
    }
  }
}

// The only new scans are borrowed copies of one export, which is what a refusal leaves.
spec fn State.borrows_one_export(self, before: State) -> Bool {
  every one: (Text, Text) {
    every other: (Text, Text) {
      if before.scans.row(one) is none
          and @scans.row(one) is some(scan)
          and before.scans.row(other) is none
          and @scans.row(other) is some(twin) {
        scan.is_borrowed and one.1 == other.1 and scan.is_copy_of(twin)
      }
    }
  }
}

// --- Strikes and reopenings ---

// None of the claimed codes that were `found` can be counted from the claim's scan `start_id`,
// unless the claim had that very scan `before`, or the same export as an upload of its own.
pub spec fn State.answers_for(
  self,
  claim_id: Str,
  claimed: [Code],
  start_id: Str,
  found_id: Str,
  found: Scan,
  before: State,
) -> Bool {
  before.scans.row((claim_id, found_id)) is not none
    or @was_uploaded(claim_id, found.file.sha256)
    or every code in claimed {
      not found.report.codes.has(code) or @has_seen_since(claim_id, start_id, code)
    }
}

// The claim answers for every standing scan of its vehicle that came after one of its repairs.
pub spec fn State.answers_for_all(self, claim_id: Str, terms: Terms, before: State) -> Bool {
  every start_id: Text {
    every source: (Text, Text) {
      if @counted((claim_id, start_id)) is some(start)
          and start.report.stage is :after
          and start.report.vin == terms.vin
          and before.counted(source) is some(found)
          and @standing(source) is not none
          and found.report.vin == terms.vin
          and start_id < source.1 {
        @answers_for(claim_id, terms.codes, start_id, source.1, found, before)
      }
    }
  }
}

pub spec fn State.has_struck(self, key: (Text, Text), before: State) -> Bool {
  before.standing(key) is not none and @scans.row(key)?.struck is not none
}

// No copy of a scan that has just been struck is left to count.
pub spec fn State.strikes_every_copy(self, before: State) -> Bool {
  every key: (Text, Text) {
    if @has_struck(key, before) {
      every id: Text {
        @counted((id, key.1))?.report.vin != before.scans.row(key)?.report.vin
      }
    }
  }
}

// Each unfinished claim that has just had a scan struck answers for all of its vehicle's standing
// scans, so no count runs past a fault that the struck one kept out.
pub spec fn State.strike_hides_no_fault(self, before: State) -> Bool {
  every key: (Text, Text) {
    if @has_struck(key, before)
        and @claims.row(key.0) is some(repair)
        and repair.verification is none
        and repair.turned_down is none {
      @answers_for_all(key.0, repair.terms, before)
    }
  }
}

pub spec fn State.has_reopened(self, id: Str, before: State) -> Bool {
  before.claims.row(id)?.turned_down is not none
    and @claims.row(id) is some(repair)
    and repair.turned_down is none
}

// Each claim that has just been reopened answers for all of its vehicle's standing scans, so no
// count runs past a fault that it missed while it was turned down.
pub spec fn State.reopening_misses_no_fault(self, before: State) -> Bool {
  every id: Text {
    if @has_reopened(id, before) and @claims.row(id) is some(repair) {
      @answers_for_all(id, repair.terms, before)
    }
  }
}

// No other claim has changed, nor has any scan, and only this claim may have new ones.
pub spec fn State.touches_only(self, id: Str, before: State) -> Bool {
  identical(@deletions, before.deletions)
    and every other: Text {
      other == id or identical(@claims.row(other), before.claims.row(other))
    }
    and every key: (Text, Text) {
      identical(@scans.row(key), before.scans.row(key))
        or (key.0 == id and before.scans.row(key) is none)
    }
}

// A change that reopens a claim touches no other.
spec fn State.reopens_alone(self, before: State) -> Bool {
  every id: Text {
    if @has_reopened(id, before) { @touches_only(id, before) }
  }
}

// --- Payment ---

spec fn State.has_verified(self, id: Str, before: State) -> Bool {
  before.claims.row(id)?.verification is none and @claims.row(id)?.verification is not none
}

// Both claims name a code on one vehicle, and the second is verified. The first has no scan that
// shows the fault to have come back since.
pub spec fn State.repeats(self, id: Str, paid_id: Str) -> Bool {
  @claims.row(id) is some(repair)
    and @claims.row(paid_id) is some(paid)
    and paid.verification is not none
    and paid.terms.vin == repair.terms.vin
    and any code in repair.terms.codes {
      paid.terms.codes.has(code)
        and not progress.has_come_back(@history(id), code, @history(paid_id))
    }
}

// No claim that has just been verified repeats another.
spec fn State.pays_once(self, before: State) -> Bool {
  every id: Text {
    if @has_verified(id, before) {
      every paid_id: Text { paid_id == id or not @repeats(id, paid_id) }
    }
  }
}

// The count is more than 100 above the claim's previous upload, plus 100 for each whole 24 hours by
// which it was taken later.
pub spec fn State.jumps(self, claim_id: Str, scan_id: Str) -> Bool {
  @uploaded((claim_id, scan_id)) is some(scan) and any previous_id: Text {
    previous_id < scan_id
      and @uploaded((claim_id, previous_id)) is some(previous)
      and every id: Text {
        id <= previous_id or scan_id <= id or @uploaded((claim_id, id)) is none
      }
      and scan.report.cycles - previous.report.cycles
        > 100 + 100 * (max(scan.report.taken_at - previous.report.taken_at, 0s) / 24h)
  }
}

// No claim that has just been verified has an upload that jumps.
spec fn State.pays_for_no_jump(self, before: State) -> Bool {
  every id: Text {
    if @has_verified(id, before) {
      every scan_id: Text { not @jumps(id, scan_id) }
    }
  }
}

// Another garage's claim is counting or ready, for one of these terms' codes on their vehicle.
pub spec fn State.competes(self, rival_id: Str, terms: Terms) -> Bool {
  @claims.row(rival_id) is some(rival)
    and rival.verification is none
    and rival.turned_down is none
    and rival.progress.status is :counting | :ready
    and rival.terms.garage_id != terms.garage_id
    and rival.terms.vin == terms.vin
    and any code in terms.codes { rival.terms.codes.has(code) }
}

// No claim that has just been verified had a rival's competing with it.
spec fn State.pays_no_contested_claim(self, before: State) -> Bool {
  every id: Text {
    if @has_verified(id, before) and @claims.row(id) is some(repair) {
      every rival_id: Text { not before.competes(rival_id, repair.terms) }
    }
  }
}
