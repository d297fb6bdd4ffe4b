// Decides whether the office may pay for a claim that's ready.
import json { Json }
import server/http { Response }
import ./progress { Status }
import ./scan_format { Report }
import ./state { any_value, State, Terms }

// Each has the id of the claim or the scan that stands in the way.
pub type Refusal = repair_already_verified(Text) | count_too_high(Text) | competing_claim(Text)

data ErrorBody is Json { error: Text, message: Text }

// This isn't an `error.Error`, since one of those can't have an id in its message.
pub fn Refusal.response(self) -> Response {
  body = match self {
    :repair_already_verified(id) => ErrorBody {
      error: "repair_already_verified",
      message: "Claim {id} was verified, and this one doesn't show that its fault came back.",
    }
    :count_too_high(id) => ErrorBody {
      error: "count_too_high",
      message: "Scan {id} has a drive-cycle count that's too far above the previous upload's.",
    }
    :competing_claim(id) => ErrorBody {
      error: "competing_claim",
      message: "Claim {id} is another garage's, for the same fault. Turn one of them down.",
    }
  }

  http.json(409, json.encode(body))
}

pub fn refusal(state: State, id: Str, terms: Terms) -> Refusal? {
  proved require state.claims.row(id) is some(repair) and identical(repair.terms, terms)

  if find_payment(state, id, terms) is some(paid_id) { return :repair_already_verified(paid_id) }
  if find_jump(state, id) is some(scan_id) { return :count_too_high(scan_id) }
  if find_rival(state, terms) is some(rival_id) { return :competing_claim(rival_id) }
  none
}

// Returns a verified claim that has already paid for this one's repair.
fn find_payment(state: State, id: Str, terms: Terms) -> Text? {
  proved require state.claims.row(id) is some(repair) and identical(repair.terms, terms)
  claim if state.is_valid() {
    match result {
      some(paid_id) => state.repeats(id, paid_id)
      none => every paid_id: Text { not state.repeats(id, paid_id) }
    }
  }

  key = (any_value, terms.vin, Status.verified.name)
  verified = state.claims.all_with_key(it => it.listed, key).keys()
  for done, paid_id in verified {
    invariant if state.is_valid() {
      every at in 0..done { not state.repeats(id, verified[at]) }
    }

    paid = state.claims.get(paid_id) else panic("an indexed claim is missing")
    last = state.reports(paid_id).last()?.cycles else panic("a verified claim has no scans")
    prove if state.is_valid() {
      every scan in state.history(paid_id) { scan.cycles <= last }
    }

    reports = state.reports(id)
    shared = terms.codes.filter(code => paid.terms.codes.has(code))
    has_come_back = shared.all(code => {
      reports.any(seen => seen.cycles >= last and seen.codes.has(code))
    })

    if not has_come_back { return paid_id }
  }

  none
}

// A vehicle may be driven this many cycles in each day or part of one.
const max_daily_cycles = 100

fn is_too_far(previous: Report, next: Report) -> Bool {
  whole_days = max(next.taken_at - previous.taken_at, 0s) / 24h
  next.cycles - previous.cycles > max_daily_cycles * (whole_days + 1)
}

// Returns the first of the claim's own standing uploads that's too far above the one before it.
fn find_jump(state: State, id: Str) -> Text? {
  claim if result is some(scan_id) { state.jumps(id, scan_id) }
  claim every other: Text {
    if state.jumps(id, other) { result is some(scan_id) and scan_id <= other }
  }

  uploads = state.uploads(id)
  for at in 1..uploads.size {
    ((_, scan_id), scan) = uploads[at]
    prove every between: Text {
      between <= uploads[at - 1].0.1 or scan_id <= between or state.uploaded((id, between)) is none
    }

    if is_too_far(uploads[at - 1].1.report, scan.report) { return scan_id }
  }

  none
}

// Returns the oldest claim in which another garage is counting cycles for the same fault.
fn find_rival(state: State, terms: Terms) -> Text? {
  claim if result is some(rival_id) { state.competes(rival_id, terms) }
  claim every other: Text {
    if state.competes(other, terms) { result is some(rival_id) and rival_id <= other }
  }

  ids = state.claims.all_with_key(it => it.listed, (any_value, terms.vin, any_value)).keys()
  for done, id in ids {
    invariant every at in 0..done { not state.competes(ids[at], terms) }

    other = state.claims.get(id) else panic("an indexed claim is missing")
    if other.status() is :counting | :ready
        and other.terms.garage_id != terms.garage_id
        and terms.codes.any(code => other.terms.codes.has(code)) {
      return id
    }
  }

  none
}
