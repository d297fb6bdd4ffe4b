import server/attachments
import ./codes { Code }
import ./fixtures { report, scan, terms, two_codes }
import ./scan_format { Stage }
import ./state { Terms }

test "a full claim takes only a scan in which a code reappears" {
  scans = [report(:before, 5, ["P0301"]), report(:after, 5)]
  repair = Claim { terms, progress: progress.assess(scans, terms.codes, terms.required_cycles) }
  expect refusal(repair, 999, 5, report(:drive, 5), is_outdated: false) is none
  expect refusal(repair, 1_000, 5, report(:drive, 5, ["B1000"]), is_outdated: false)
    == :too_many_scans
  expect refusal(repair, 1_000, 5, report(:drive, 5, ["P0301"]), is_outdated: false) is none
}

test "a full claim refuses an after-repair scan with a reappearance only once it's sent back" {
  var scans: List<Report> = [report(:before, 5, two_codes), report(:after, 5)]
  is_sent_back = each(false, true)
  if is_sent_back { scans.push(report(:drive, 5, ["P0301"])) }
  repair = Claim {
    terms: Terms { ..terms, codes: two_codes },
    progress: progress.assess(scans, two_codes, terms.required_cycles),
  }

  expect refusal(repair, 999, 5, report(:after, 5, ["P0420"]), is_outdated: false) is none
  expect refusal(repair, 1_000, 5, report(:drive, 5, ["P0420"]), is_outdated: false) is none
  expect refusal(repair, 1_000, 5, report(:after, 5, ["P0420"]), is_outdated: false)
    == if is_sent_back { some(Refusal.too_many_scans) } else { none }
}

// It goes to the claim that's being filled, or else to a rival's.
data Upload { stage: Stage, shows_first: Bool, shows_second: Bool, is_rivals: Bool }

fn file(edit state: State, claim_id: Str, stage: Stage, shown: List<Code>) {
  scan_id = state.scans.size().zero_pad(4)
  sent = Scan { ..scan(stage, 5, shown), file: attachments.fake_file(scan_id) }
  _ = add_scan(edit state, claim_id, scan_id, sent)
}

test "whatever is sent, a claim ends up with at most 1,000 scans and one for each code" (
  uploads: List<Upload>,
) {
  var state = State {}
  for id in ["own", "rival"] {
    state.claims.insert(id, Claim(Terms { ..terms, codes: two_codes }))
    file(edit state, id, :before, two_codes)
  }

  file(edit state, "own", :after, [])
  filler = state.scans.get(("own", "0002")) else panic("the after-repair scan was accepted")
  while state.scans.count_under("own") < 999 {
    state.scans.insert(("own", state.scans.size().zero_pad(4)), Scan {
      ..filler,
      is_borrowed: true,
    })
  }

  // Whatever lets a claim grow for good has to work again when it's repeated.
  for sent in uploads + uploads + uploads + uploads {
    shown =
      two_codes.filter(code => if code == "P0301" { sent.shows_first } else { sent.shows_second })
    file(edit state, if sent.is_rivals { "rival" } else { "own" }, sent.stage, shown)
    expect state.scans.count_under("own") <= 1_002
  }
}
