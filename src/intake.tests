import ./scan_format { Stage }
import ./state { Terms }

const terms = Terms {
  garage_id: "ann",
  garage_name: "Ann's Autos",
  vin: "1HGCM82633A004352",
  codes: ["P0301"],
  description: "New coil",
  required_cycles: 10,
  opened_at: Moment.epoch(),
}

fn report(stage: Stage, shown: List<Code>) -> Report {
  found = Frozen.of(Set.of(shown))
  Report { vin: terms.vin, stage, taken_at: Moment.epoch(), cycles: 5, codes: found }
}

test "a full claim takes only a scan in which a code reappears" {
  scans = [report(:before, ["P0301"]), report(:after, [])]
  repair = Claim { terms, progress: progress.assess(scans, terms.codes, terms.required_cycles) }
  expect refusal(repair, 999, 5, report(:drive, []), is_outdated: false) is none
  expect refusal(repair, 1_000, 5, report(:drive, ["B1000"]), is_outdated: false) == :too_many_scans
  expect refusal(repair, 1_000, 5, report(:drive, ["P0301"]), is_outdated: false) is none
}
