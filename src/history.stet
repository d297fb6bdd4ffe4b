// Describes each claim's stored scans, for the proofs about them. None of this runs.
part of state

spec fn State.filed(self, claim_id: Str) -> [((Text, Text), Scan)] {
  claim result.strictly_sorted((one, other) => one.0 < other.0)
  claim every (key, scan) in result { key.0 == claim_id and identical(@scans.row(key), some(scan)) }
  claim every scan_id: Text {
    @scans.row((claim_id, scan_id)) is none or any (key, _) in result { key.1 == scan_id }
  }

  @scans.entries().filter(((key, _)) => key.0 == claim_id)
}

// What all of a claim's stored scans say, in the order of their ids.
pub spec fn State.history(self, claim_id: Str) -> [Report] {
  @filed(claim_id).map(((_, scan)) => scan.report)
}
