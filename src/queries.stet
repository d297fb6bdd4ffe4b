// Reads the claims and their scans. The terms in these claims are defined in history.stet.
part of state

// Either of these may be `any_value`.
pub fn State.count_unfinished(self, garage_id: Str, vin: Str) -> Int {
  all = @claims.count_by(it => it.listed, (garage_id, vin, any_value))
  verified = @claims.count_by(it => it.listed, (garage_id, vin, Status.verified.name))
  turned_down = @claims.count_by(it => it.listed, (garage_id, vin, Status.turned_down.name))
  all - verified - turned_down
}

pub type ScanRow = ((Text, Text), Scan)

// A claim's standing scans, oldest first.
pub fn State.standing_scans(self, claim_id: Str) -> List<ScanRow> {
  claim identical(result, @filed(claim_id))

  var rows = @scans.all().under(claim_id).to_list()
  prove every later in 0..rows.size {
    every earlier in 0..later { rows[earlier].0 < rows[later].0 }
  }

  rows.retain(((_, scan)) => scan.struck is none)
  prove every later in 0..rows.size {
    every earlier in 0..later { rows[earlier].0 < rows[later].0 }
  }

  proof same_members_sorted(rows, @filed(claim_id), (one, other) => one.0 < other.0)
  rows
}

// A claim's standing scans that aren't borrowed, oldest first.
pub fn State.uploads(self, claim_id: Str) -> List<ScanRow> {
  claim every (key, scan) in result { key.0 == claim_id and identical(@uploaded(key), some(scan)) }
  claim every scan_id: Text {
    @uploaded((claim_id, scan_id)) is none or any (key, _) in result { key.1 == scan_id }
  }

  claim every later in 0..result.size {
    every earlier in 0..later { result[earlier].0.1 < result[later].0.1 }
  }

  var rows = @standing_scans(claim_id)
  prove every later in 0..rows.size {
    every earlier in 0..later { rows[earlier].0.1 < rows[later].0.1 }
  }

  rows.retain(((_, scan)) => not scan.is_borrowed)
  rows
}

// What a claim's standing scans say, oldest first.
pub fn State.reports(self, claim_id: Str) -> List<Report> {
  claim identical(result, @history(claim_id))

  @standing_scans(claim_id).map(((_, scan)) => scan.report)
}

// A standing upload and each borrowed copy of it, apart from any whose claim has been deleted.
pub fn State.copies(self, vin: Str, scan_id: Str) -> List<ScanRow> {
  claim every (key, scan) in result {
    identical(@counted(key), some(scan)) and scan.report.vin == vin and key.1 == scan_id
  }

  claim every id: Text {
    if @counted((id, scan_id))?.report.vin == vin {
      any (key, _) in result { key.0 == id }
    }
  }

  claim result.strictly_sorted((one, other) => one.0 < other.0)

  var rows = @scans.all_with_key(it => it.accepted, (vin, scan_id)).to_list()
  rows.retain(((key, _)) => not @deletions.has(key.0))
  rows
}

// The vehicle's standing scans, in the order that they were accepted, apart from any whose claim
// has been deleted.
pub fn State.vehicle_scans(self, vin: Str) -> List<ScanRow> {
  claim every (key, scan) in result {
    identical(@counted(key), some(scan)) and scan.report.vin == vin
  }

  claim every key: (Text, Text) {
    if @counted(key)?.report.vin == vin {
      any (found, _) in result { found == key }
    }
  }

  claim every later in 0..result.size {
    every earlier in 0..later { result[earlier].0.1 <= result[later].0.1 }
  }

  var rows = @scans.all_by(it => it.accepted).under(vin).to_list()
  prove every (key, scan) in rows {
    identical(@standing(key), some(scan)) and scan.report.vin == vin
  }

  prove every key: (Text, Text) {
    if @standing(key) is some(scan) and scan.report.vin == vin {
      any (found, _) in rows { found == key }
    }
  }

  prove every later in 0..rows.size {
    every earlier in 0..later { rows[earlier].0.1 <= rows[later].0.1 }
  }

  rows.retain(((key, _)) => not @deletions.has(key.0))
  rows
}

// Like `vehicle_scans`, but without this scan and its copies.
pub fn State.other_scans(self, vin: Str, scan_id: Str) -> List<ScanRow> {
  claim every (key, scan) in result {
    identical(@counted(key), some(scan)) and scan.report.vin == vin and key.1 != scan_id
  }

  claim every key: (Text, Text) {
    if @counted(key)?.report.vin == vin and key.1 != scan_id {
      any (found, _) in result { found == key }
    }
  }

  claim every later in 0..result.size {
    every earlier in 0..later { result[earlier].0.1 <= result[later].0.1 }
  }

  var rows = @vehicle_scans(vin)
  rows.retain(((key, _)) => key.1 != scan_id)
  rows
}

// The id of the claim's latest standing scan that shows each of these codes. A list asks this of
// every claim that was sent back, so it reads no further back than it has to.
pub fn State.last_seen(self, claim_id: Str, wanted: [Code]) -> Map<Code, Text> {
  claim every code in wanted { @is_last_sighting(claim_id, code, result.get(code)) }

  var seen_in = Map<Code, Text>(), missing = copy wanted
  for row in @scans.all().under(claim_id).reversed() {
    invariant every code in wanted { missing.has(code) or seen_in.has(code) }
    invariant every code in missing { not seen_in.has(code) }
    invariant every code: Code {
      if seen_in.has(code) { @is_last_sighting(claim_id, code, seen_in.get(code)) }
    }

    invariant every code in missing {
      every id: Text {
        if @shows(claim_id, id, code) { _rest.rows_left().has((claim_id, id)) }
      }
    }

    if missing.is_empty() { break }
    scan = row.value()
    if scan.struck is not none { continue }
    shown = missing.filter(code => scan.report.codes.has(code))
    scan_id = copy row.key().1
    prove every code in shown { @is_last_sighting(claim_id, code, some(scan_id)) }
    spec before = seen_in
    for done, code in shown {
      invariant every other: Code {
        seen_in.get(other)
          == if shown[..done].has(other) { some(scan_id) } else { before.get(other) }
      }

      seen_in[code] = scan_id
    }

    missing.retain(code => not shown.has(code))
  }

  seen_in
}

// Whether a scan with this id would come after all that the claim has.
pub fn State.would_be_latest(self, claim_id: Str, scan_id: Str) -> Bool {
  claim result == every id: Text { id < scan_id or @scans.row((claim_id, id)) is none }

  later = @scans.all().under(claim_id).from((claim_id, scan_id)).keys()
  prove if later.first() is some((_, id)) {
    id >= scan_id and @scans.row((claim_id, id)) is not none
  }

  later.is_empty()
}

// Whether the claim's standing scans show the fault, and then that the repair has lasted. It
// doesn't trust `progress`.
pub fn State.supports(self, claim_id: Str, terms: Terms) -> Bool {
  spec history = @history(claim_id)
  spec is_earned = progress.begins_with_fault(history, terms.codes)
    and progress.has_stayed_fixed(history, terms.codes, terms.required_cycles)
  claim if result { is_earned }
  claim if is_earned and progress.never_goes_down(history) { result }

  reports = @reports(claim_id)
  reports.first() is some(first)
    and progress.shows_fault(first, terms.codes)
    and progress.status_of(reports, terms.codes, terms.required_cycles) is :ready
}

// Counts never go down, so the vehicle's highest is its last.
pub fn State.last_cycles(self, vin: Str) -> Cycles? {
  claim every key: (Text, Text) {
    if @counted(key) is some(scan) and scan.report.vin == vin {
      result is some(last) and scan.report.cycles <= last
    }
  }

  // A scan is never refused over a count that the vehicle didn't report.
  claim if result is some(last) {
    any key: (Text, Text) {
      @counted(key) is some(scan) and scan.report.vin == vin and scan.report.cycles == last
    }
  }

  if @deletions.size() == 0 {
    prove every id: Text { @deletions.row(id) is none }
    highest = @scans.all_by(it => it.cycles).under(vin).reversed().limit(1).values()
    return highest.first()?.report.cycles
  }

  // For a moment, there may be any number of scans to pass over.
  rows = @scans.all_by(it => it.cycles).under(vin).to_list()
  prove every (key, scan) in rows {
    identical(@standing(key), some(scan)) and scan.report.vin == vin
  }

  prove every key: (Text, Text) {
    if @standing(key) is some(scan) and scan.report.vin == vin {
      any (found, _) in rows { found == key }
    }
  }

  counted = rows.filter(((key, _)) => not @deletions.has(key.0))
  counted.map(((_, scan)) => scan.report.cycles).max()
}

// Whether a scan with the same count was taken after this one, and found a claimed code that this
// one lacks. It may be in any of the vehicle's claims.
pub fn State.has_later_fault(self, report: Report, claimed: [Code]) -> Bool {
  claim if @has_none_above(report) { result == @overtakes(report, claimed) }

  cleared = claimed.filter(code => not report.codes.has(code))
  later =
    @scans.all_by(it => it.taken).under(report.vin).after((report.vin, report.taken_at)).to_list()
  prove every (_, scan) in later { scan.report.vin == report.vin }
  prove every (_, scan) in later { scan.report.taken_at > report.taken_at }
  prove every key: (Text, Text) {
    if @standing(key) is some(scan)
        and scan.report.vin == report.vin
        and scan.report.taken_at > report.taken_at {
      any (found_key, found) in later { found_key == key and identical(found, scan) }
    }
  }

  later.any(((key, scan)) => {
    scan.report.cycles == report.cycles
      and not @deletions.has(key.0)
      and cleared.any(code => scan.report.codes.has(code))
  })
}
