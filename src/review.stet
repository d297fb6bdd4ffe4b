// The routes by which the office ends a claim.
import error
import json { Json }
import server/http { Request, Response, Staff }
import server/verbs { Verbs }
import ./claims
import ./progress { Status }
import ./state { any_value, Claim, database, history_is_kept, State, Terms, Verification }

pub fn add_routes(edit router: http.Router<Text>) {
  router.write("POST /claims/:id/verification", verify)
  router.write("DELETE /claims/:id", delete)
}

fn unfinished_claim(state: State, id: Str) -> Claim {
  repair = error.found(state.claims.get(id))
  if repair.verification is not none {
    fail error.conflict("The claim has been verified, and is final.", code: "already_verified")
  }

  repair
}

// Returns a verified claim that has already paid for this one's repair.
fn find_payment(state: State, id: Str, terms: Terms) -> Text? {
  proved require state.claims.row(id) is some(repair) and identical(repair.terms, terms)
  claim if state.is_valid() {
    match result {
      some(paid_id) => state.repeats(id, paid_id)
      none => every paid_id: Text { not state.repeats(id, paid_id) }
    }
  }

  reports = state.reports(id)
  key = (any_value, terms.vin, Status.verified.name)
  verified = state.claims.all_with_key(it => it.listed, key).keys()
  for done, paid_id in verified {
    invariant if state.is_valid() {
      every at in 0..done { not state.repeats(id, verified[at]) }
    }

    paid = state.claims.get(paid_id) else panic("an indexed claim is missing")
    last = state.reports(paid_id).last() else panic("a verified claim has no scans")
    prove if state.is_valid() {
      every scan in state.history(paid_id) { scan.cycles <= last.cycles }
    } by {
      prove state.is_valid_at(paid_id)
    }

    shared = terms.codes.filter(code => paid.terms.codes.has(code))
    has_come_back = shared.all(code => {
      reports.any(seen => seen.cycles >= last.cycles and seen.codes.has(code))
    })

    if not has_come_back { return paid_id }
  }

  none
}

// An `error.Error` can't have an id in its message.
data Refusal is Json { error: Text, message: Text }

fn refuse_repeat(paid_id: Str) -> Response {
  message = "Claim {paid_id} was verified, and this one doesn't show that its fault came back."
  http.json(409, json.encode(Refusal { error: "repair_already_verified", message }))
}

fn verify(office: Staff<Text>, request: Request, id: Str) -> Response {
  database.write(request, office, (state, tx) => {
    var repair = unfinished_claim(state, id)
    if not state.supports(id, repair.terms) {
      fail error.conflict("The claim isn't ready: it's {repair.status()}.", code: "not_ready")
    }

    if find_payment(state, id, repair.terms) is some(paid_id) { return refuse_repeat(paid_id) }
    reviewer = tx.members.get(tx.user_id) else panic("the caller has no account")
    repair.verification = Verification { reviewer_name: reviewer.name, verified_at: tx.now }
    state.claims.put(id, repair)
    http.json_of(200, claims.view(id, repair))
  })
}

fn remove_with_scans(edit state: State, id: Str) {
  claim state.claims.row(id) is none and state.history(id).size == 0
  claim if (old state).is_valid() { state.is_valid() }

  spec before = state
  state.claims.remove(id)
  _ = state.scans.remove_range(:under(id))
  prove state.history(id).size == 0
  prove every other: Text {
    if other != id and before.is_valid_at(other) { state.is_valid_at(other) }
  } by {
    history_is_kept(before, state, other)
  }
}

// A garage can't do this, since it could then erase a scan in which a code reappeared.
fn delete(office: Staff<Text>, request: Request, id: Str) -> Response {
  database.write(request, office, (state, _) => {
    _ = unfinished_claim(state, id)
    remove_with_scans(edit state, id)
    http.empty(204)
  })
}
