import server/attachments
import ./scan_format { Stage }
import ./state { Terms }

const terms = Terms {
  garage_id: "ann",
  garage_name: "Ann's Autos",
  vin: "1HGCM82633A004352",
  codes: ["P0301"],
  description: "New coil",
  required_cycles: 10,
  opened_at: Moment.epoch(),
}

fn report(stage: Stage, shown: List<Code>) -> Report {
  found = Frozen.of(Set.of(shown))
  Report { vin: terms.vin, stage, taken_at: Moment.epoch(), cycles: 5, codes: found }
}

test "a full claim takes only a scan in which a code reappears" {
  scans = [report(:before, ["P0301"]), report(:after, [])]
  repair = Claim { terms, progress: progress.assess(scans, terms.codes, terms.required_cycles) }
  expect refusal(repair, 999, 5, report(:drive, []), is_outdated: false) is none
  expect refusal(repair, 1_000, 5, report(:drive, ["B1000"]), is_outdated: false) == :too_many_scans
  expect refusal(repair, 1_000, 5, report(:drive, ["P0301"]), is_outdated: false) is none
}

const two_codes: List<Code> = ["P0301", "P0420"]

test "a full claim refuses an after-repair scan with a reappearance only once it's sent back" {
  var scans: List<Report> = [report(:before, two_codes), report(:after, [])]
  is_sent_back = each(false, true)
  if is_sent_back { scans.push(report(:drive, ["P0301"])) }
  repair = Claim {
    terms: Terms { ..terms, codes: two_codes },
    progress: progress.assess(scans, two_codes, terms.required_cycles),
  }

  expect refusal(repair, 999, 5, report(:after, ["P0420"]), is_outdated: false) is none
  expect refusal(repair, 1_000, 5, report(:drive, ["P0420"]), is_outdated: false) is none
  expect refusal(repair, 1_000, 5, report(:after, ["P0420"]), is_outdated: false)
    == if is_sent_back { some(Refusal.too_many_scans) } else { none }
}

// It goes to the claim that's being filled, or else to a rival's.
data Upload { stage: Stage, shows_first: Bool, shows_second: Bool, is_rivals: Bool }

fn file(edit state: State, claim_id: Str, stage: Stage, shown: List<Code>) {
  scan_id = state.scans.size().zero_pad(4)
  _ = add_scan(edit state, claim_id, scan_id, Scan {
    report: report(stage, shown),
    file: attachments.fake_file(scan_id),
    received_at: Moment.epoch(),
  })
}

test "whatever is sent, a claim ends up with at most 1,000 scans and one for each code" (
  uploads: List<Upload>,
) {
  var state = State {}
  for id in ["own", "rival"] {
    state.claims.insert(id, Claim(Terms { ..terms, codes: two_codes }))
    file(edit state, id, :before, two_codes)
  }

  file(edit state, "own", :after, [])
  filler = state.scans.get(("own", "0002")) else panic("the after-repair scan was accepted")
  while state.scans.count_under("own") < 999 {
    state.scans.insert(("own", state.scans.size().zero_pad(4)), Scan {
      ..filler,
      is_borrowed: true,
    })
  }

  // Whatever lets a claim grow for good has to work again when it's repeated.
  for sent in uploads + uploads + uploads + uploads {
    shown =
      two_codes.filter(code => if code == "P0301" { sent.shows_first } else { sent.shows_second })
    file(edit state, if sent.is_rivals { "rival" } else { "own" }, sent.stage, shown)
    expect state.scans.count_under("own") <= 1_002
  }
}
