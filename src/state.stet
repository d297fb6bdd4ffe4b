// The stored data. Rows are kept in memory, and each change is synced to a log on disk before its
// response is sent. This file has the saved types and their indexes, and the module has three more:
// - queries.stet reads them.
// - rules.stet has the rules that every change has to pass.
// - history.stet defines the terms that the proofs use.
part queries, rules, history

import server/attachments
import server/saved_state { Tx }
import server/store
import ./access
import ./codes { Code, Vin }
import ./progress { Progress, Status }
import ./scan_format { Cycles, Report }

pub type RequiredCycles = Int where 1 <= it <= 1_000
pub type Description = Text where 1 <= it.size <= 2_000
pub type Reason = Text where 1 <= it.size <= 2_000

// What a garage claims, and what that's measured against. None of it changes later.
pub data Terms {
  garage_id: Text,
  garage_name: Text,
  vin: Vin,
  codes: List<Code>,
  description: Description,
  required_cycles: RequiredCycles,
  opened_at: Moment,
}

pub data Verification { reviewer_name: Text, verified_at: Moment }

// `by` is the name of an office account.
pub data Decision { by: Text, at: Moment, reason: Reason }

// `progress` is worked out again from all of the claim's standing scans whenever they change.
pub data Claim {
  terms: Terms,
  progress: Progress,
  verification: Verification? = none,
  turned_down: Decision? = none,
  reopened: Decision? = none,
}

pub fn Claim.new(take terms: Terms) -> Claim {
  Claim { progress: progress.assess([], terms.codes, terms.required_cycles), terms }
}

pub fn Claim.status(self) -> Status {
  if @verification is not none { return :verified }
  if @turned_down is not none { return :turned_down }
  @progress.status
}

pub fn Claim.is_unfinished(self) -> Bool { @verification is none and @turned_down is none }

pub fn Claim.is_counting_a_code_in(self, report: Report) -> Bool {
  @progress.counts.any(count => count.is_running and report.codes.has(count.code))
}

// `is_borrowed` means that it was uploaded to another claim or refused, and a code of this one's
// reappeared in it. An upload and its borrowed copies share an id. A scan that isn't `struck` is
// standing.
pub data Scan {
  report: Report,
  file: attachments.File,
  received_at: Moment,
  is_borrowed: Bool = false,
  struck: Frozen<Decision>? = none,  // Shared, since each upload copies all of its claim's scans.
}

// Stands for a part of a `listed` key that a search leaves open.
pub const any_value = ""

// `listed` finds claims by garage, VIN and status.
pub data ClaimIndexes { listed: store.Index<(Text, Text, Text)> }

pub ClaimIndexes is store.Indexes<Text, Claim> {
  fn add_keys(edit self, _id: Text, repair: Claim) {
    claim every key: (Text, Text, Text) {
      @listed.has(key)
        == ((old @listed).has(key)
          or ((key.0 == repair.terms.garage_id or key.0 == any_value)
            and (key.1 == repair.terms.vin or key.1 == any_value)
            and (key.2 == repair.status().name or key.2 == any_value)))
    }

    for garage_id in [repair.terms.garage_id[..], any_value] {
      for vin in [repair.terms.vin[..], any_value] {
        for status in [repair.status().name, any_value] { @listed.add((garage_id, vin, status)) }
      }
    }
  }
}

// The first three find a vehicle's standing scans, and `accepted` does so by their ids. `export`
// leaves out borrowed scans, or a garage could test its guesses at another's export.
pub data ScanIndexes {
  cycles: store.Index<(Text, Int)>,
  taken: store.Index<(Text, Moment)>,
  accepted: store.Index<(Text, Text)>,
  export: store.Index<(Text, Text)>,
}

pub ScanIndexes is store.Indexes<(Text, Text), Scan> {
  fn add_keys(edit self, key: (Text, Text), scan: Scan) {
    if scan.struck is none {
      @cycles.add((scan.report.vin, scan.report.cycles))
      @taken.add((scan.report.vin, scan.report.taken_at))
      @accepted.add((scan.report.vin, key.1))
    }

    if not scan.is_borrowed { @export.add_unique((key.0, scan.file.sha256)) }
  }
}

// Stands in for a deleted claim until its scans have all been removed. They no longer count.
pub data Deletion { due_at: Moment }
pub data DeletionIndexes { due: store.Due }

pub DeletionIndexes is store.Indexes<Text, Deletion> {
  fn add_keys(edit self, _claim_id: Text, deletion: Deletion) { @due.add(deletion.due_at) }
}

// A scan's key is its claim's id and its own. Ids sort in the order that they were made.
pub type State {
  pub claims: store.Table<Text, Claim, store.InMemory, ClaimIndexes> = store.Table(),
  pub scans: store.Table<(Text, Text), Scan, store.InMemory, ScanIndexes> = store.Table(),
  pub deletions: store.Table<Text, Deletion, store.InMemory, DeletionIndexes> = store.Table(),
}

pub State is store.Tables

pub const database = saved_state.Database<State>.new()
