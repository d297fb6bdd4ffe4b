// The routes by which the office ends a claim.
import error
import server/http { Request, Response, Staff }
import server/verbs { Verbs }
import ./claims
import ./state { Claim, database, history_is_kept, State, Verification }

pub fn add_routes(edit router: http.Router<Text>) {
  router.write("POST /claims/:id/verification", verify)
  router.write("DELETE /claims/:id", delete)
}

fn unfinished_claim(state: State, id: Str) -> Claim {
  repair = error.found(state.claims.get(id))
  if repair.verification is not none {
    fail error.conflict("The claim has been verified, and is final.", code: "already_verified")
  }

  repair
}

fn verify(office: Staff<Text>, request: Request, id: Str) -> Response {
  database.write(request, office, (state, tx) => {
    var repair = unfinished_claim(state, id)
    if not state.supports(id, repair.terms) {
      fail error.conflict("The claim isn't ready: it's {repair.status()}.", code: "not_ready")
    }

    reviewer = tx.members.get(tx.user_id) else panic("the caller has no account")
    repair.verification = Verification { reviewer_name: reviewer.name, verified_at: tx.now }
    state.claims.put(id, repair)
    http.json_of(200, claims.view(id, repair))
  })
}

fn remove_with_scans(edit state: State, id: Str) {
  claim state.claims.row(id) is none and state.history(id).size == 0
  claim if (old state).is_valid() { state.is_valid() }

  spec before = state
  state.claims.remove(id)
  _ = state.scans.remove_range(:under(id))
  prove state.history(id).size == 0
  prove every other: Text {
    if other != id and before.is_valid_at(other) { state.is_valid_at(other) }
  } by {
    history_is_kept(before, state, other)
  }
}

// A garage can't do this, since it could then erase a scan in which a code reappeared.
fn delete(office: Staff<Text>, request: Request, id: Str) -> Response {
  database.write(request, office, (state, _) => {
    _ = unfinished_claim(state, id)
    remove_with_scans(edit state, id)
    http.empty(204)
  })
}
