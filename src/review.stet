// The routes by which the office verifies, turns down or reopens a claim, or strikes a scan.
import error
import json { Json }
import server/http { Request, Response, Staff }
import server/saved_state { Tx }
import server/verbs { Verbs }
import ./claims
import ./progress { Status }
import ./reopening
import ./scan_format { Report }
import ./state { any_value, database, Decision, Reason, State, Terms, Verification }
import ./strikes

pub fn add_routes(edit router: http.Router<Text>) {
  router.write("POST /claims/:id/verification", verify)
  router.write("POST /claims/:id/turn-down", turn_down)

  // These go through all of a vehicle's scans, and a strike may do so for each of its claims.
  router.with(http.Options { cpu: 20s }, group => {
    group.write("POST /claims/:id/scans/:scan_id/strike", strike)
    group.write("POST /claims/:id/reopen", reopen)
  })
}

// Returns a verified claim that has already paid for this one's repair.
fn find_payment(state: State, id: Str, terms: Terms) -> Text? {
  proved require state.claims.row(id) is some(repair) and identical(repair.terms, terms)
  claim if state.is_valid() {
    match result {
      some(paid_id) => state.repeats(id, paid_id)
      none => every paid_id: Text { not state.repeats(id, paid_id) }
    }
  }

  key = (any_value, terms.vin, Status.verified.name)
  verified = state.claims.all_with_key(it => it.listed, key).keys()
  for done, paid_id in verified {
    invariant if state.is_valid() {
      every at in 0..done { not state.repeats(id, verified[at]) }
    }

    paid = state.claims.get(paid_id) else panic("an indexed claim is missing")
    last = state.reports(paid_id).last()?.cycles else panic("a verified claim has no scans")
    prove if state.is_valid() {
      every scan in state.history(paid_id) { scan.cycles <= last }
    }

    reports = state.reports(id)
    shared = terms.codes.filter(code => paid.terms.codes.has(code))
    has_come_back = shared.all(code => {
      reports.any(seen => seen.cycles >= last and seen.codes.has(code))
    })

    if not has_come_back { return paid_id }
  }

  none
}

// A vehicle may be driven this many cycles in each day or part of one.
const max_daily_cycles = 100

fn is_too_far(previous: Report, next: Report) -> Bool {
  whole_days = max(next.taken_at - previous.taken_at, 0s) / 24h
  next.cycles - previous.cycles > max_daily_cycles * (whole_days + 1)
}

// Returns the first of the claim's own standing uploads that's too far above the one before it.
fn find_jump(state: State, id: Str) -> Text? {
  claim if result is some(scan_id) { state.jumps(id, scan_id) }
  claim every other: Text {
    if state.jumps(id, other) { result is some(scan_id) and scan_id <= other }
  }

  uploads = state.uploads(id)
  for at in 1..uploads.size {
    ((_, scan_id), scan) = uploads[at]
    prove every between: Text {
      between <= uploads[at - 1].0.1 or scan_id <= between or state.uploaded((id, between)) is none
    }

    if is_too_far(uploads[at - 1].1.report, scan.report) { return scan_id }
  }

  none
}

// Returns the oldest claim in which another garage is counting cycles for the same fault.
fn find_rival(state: State, terms: Terms) -> Text? {
  claim if result is some(rival_id) { state.competes(rival_id, terms) }
  claim every other: Text {
    if state.competes(other, terms) { result is some(rival_id) and rival_id <= other }
  }

  ids = state.claims.all_with_key(it => it.listed, (any_value, terms.vin, any_value)).keys()
  for done, id in ids {
    invariant every at in 0..done { not state.competes(ids[at], terms) }

    other = state.claims.get(id) else panic("an indexed claim is missing")
    if other.status() is :counting | :ready
        and other.terms.garage_id != terms.garage_id
        and terms.codes.any(code => other.terms.codes.has(code)) {
      return id
    }
  }

  none
}

// An `error.Error` can't have an id in its message.
data Refusal is Json { error: Text, message: Text }

fn refuse(code: Str, message: Str) -> Response {
  http.json(409, json.encode(Refusal { error: code, message }))
}

fn reviewer_name(tx: Tx) -> Text {
  tx.members.get(tx.user_id)?.name else panic("the caller has no account")
}

fn verify(office: Staff<Text>, request: Request, id: Str) -> Response {
  database.write(request, office, (state, tx) => {
    var repair = claims.unverified(state, id)
    if repair.turned_down is not none or not state.supports(id, repair.terms) {
      fail error.conflict("The claim isn't ready: it's {repair.status()}.", code: "not_ready")
    }

    if find_payment(state, id, repair.terms) is some(paid_id) {
      return refuse(
        "repair_already_verified",
        "Claim {paid_id} was verified, and this one doesn't show that its fault came back.",
      )
    }

    if find_jump(state, id) is some(scan_id) {
      return refuse(
        "count_too_high",
        "Scan {scan_id} has a drive-cycle count that's too far above the previous upload's.",
      )
    }

    if find_rival(state, repair.terms) is some(rival_id) {
      return refuse(
        "competing_claim",
        "Claim {rival_id} is another garage's, for the same fault. Turn one of them down.",
      )
    }

    repair.verification = Verification { reviewer_name: reviewer_name(tx), verified_at: tx.now }
    state.claims.put(id, repair)
    http.json_of(200, claims.view(state, id, repair))
  })
}

data Grounds is Json { reason: Reason }

fn decide(tx: Tx, grounds: Grounds) -> Decision {
  Decision { by: reviewer_name(tx), at: tx.now, reason: grounds.reason }
}

fn turn_down(office: Staff<Text>, request: Request, id: Str, grounds: Grounds) -> Response {
  database.write(request, office, (state, tx) => {
    var repair = claims.unverified(state, id)
    if repair.turned_down is not none {
      fail error.conflict("The claim has already been turned down.", code: "turned_down")
    }

    repair.turned_down = decide(tx, grounds)
    repair.reopened = none
    state.claims.put(id, repair)
    http.json_of(200, claims.view(state, id, repair))
  })
}

fn reopen(office: Staff<Text>, request: Request, id: Str, grounds: Grounds) -> Response {
  database.write(request, office, (state, tx) => {
    reopening.reopen(edit state, id, decide(tx, grounds))
    repair = state.claims.get(id) else panic("reopening removed its claim")
    http.json_of(200, claims.view(state, id, repair))
  })
}

fn strike(
  office: Staff<Text>,
  request: Request,
  id: Str,
  scan_id: Str,
  grounds: Grounds,
) -> Response {
  database.write(request, office, (state, tx) => {
    strikes.strike(edit state, id, scan_id, decide(tx, grounds))
    repair = state.claims.get(id) else panic("a strike removed its claim")
    http.json_of(200, claims.view(state, id, repair))
  })
}
