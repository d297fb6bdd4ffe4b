// The routes by which the office ends a claim.
import error
import server/http { Request, Response, Staff }
import server/verbs { Verbs }
import ./claims
import ./state { Claim, database, State, Verification }

pub fn add_routes(edit router: http.Router<Text>) {
  router.write("POST /claims/:id/verification", verify)
  router.write("DELETE /claims/:id", delete)
}

fn unfinished_claim(state: State, id: Str) -> Claim {
  repair = error.found(state.claims.get(id))
  if repair.verification is not none {
    fail error.conflict("The claim has been verified, and is final.", code: "already_verified")
  }

  repair
}

fn verify(office: Staff<Text>, request: Request, id: Str) -> Response {
  database.write(request, office, (state, tx) => {
    var repair = unfinished_claim(state, id)
    if not state.supports(id, repair.terms) {
      fail error.conflict("The claim isn't ready: it's {repair.status()}.", code: "not_ready")
    }

    reviewer = tx.members.get(tx.user_id) else panic("the caller has no account")
    repair.verification = Verification { reviewer_name: reviewer.name, verified_at: tx.now }
    state.claims.put(id, repair)
    http.json_of(200, claims.view(id, repair))
  })
}

// A garage can't do this, since it could then erase a scan in which a code reappeared.
fn delete(office: Staff<Text>, request: Request, id: Str) -> Response {
  database.write(request, office, (state, _) => {
    _ = unfinished_claim(state, id)
    state.claims.remove(id)
    _ = state.scans.remove_range(:under(id))
    http.empty(204)
  })
}
