// The routes by which the office verifies, turns down or reopens a claim, or strikes a scan.
import error
import json { Json }
import server/http { Request, Response, Staff }
import server/saved_state { Tx }
import server/verbs { Verbs }
import ./claims
import ./payment
import ./reopening
import ./state { database, Decision, Reason, Verification }
import ./strikes

pub fn add_routes(edit router: http.Router<Text>) {
  router.write("POST /claims/:id/verification", verify)
  router.write("POST /claims/:id/turn-down", turn_down)

  // These go through all of a vehicle's scans, and a strike may do so for each of its claims.
  router.with(http.Options { cpu: 20s }, group => {
    group.write("POST /claims/:id/scans/:scan_id/strike", strike)
    group.write("POST /claims/:id/reopen", reopen)
  })
}

fn reviewer_name(tx: Tx) -> Text {
  tx.members.get(tx.user_id)?.name else panic("the caller has no account")
}

fn verify(office: Staff<Text>, request: Request, id: Str) -> Response {
  database.write(request, office, (state, tx) => {
    var repair = claims.unverified(state, id)
    if repair.turned_down is not none or not state.supports(id, repair.terms) {
      fail error.conflict("The claim isn't ready: it's {repair.status()}.", code: "not_ready")
    }

    if payment.refusal(state, id, repair.terms) is some(reason) { return reason.response() }
    repair.verification = Verification { reviewer_name: reviewer_name(tx), verified_at: tx.now }
    state.claims.put(id, repair)
    http.json_of(200, claims.view(state, id, repair))
  })
}

data Grounds is Json { reason: Reason }

fn decide(tx: Tx, grounds: Grounds) -> Decision {
  Decision { by: reviewer_name(tx), at: tx.now, reason: grounds.reason }
}

fn turn_down(office: Staff<Text>, request: Request, id: Str, grounds: Grounds) -> Response {
  database.write(request, office, (state, tx) => {
    var repair = claims.unverified(state, id)
    if repair.turned_down is not none {
      fail error.conflict("The claim has already been turned down.", code: "turned_down")
    }

    repair.turned_down = decide(tx, grounds)
    repair.reopened = none
    state.claims.put(id, repair)
    http.json_of(200, claims.view(state, id, repair))
  })
}

fn reopen(office: Staff<Text>, request: Request, id: Str, grounds: Grounds) -> Response {
  database.write(request, office, (state, tx) => {
    reopening.reopen(edit state, id, decide(tx, grounds))
    repair = state.claims.get(id) else panic("reopening removed its claim")
    http.json_of(200, claims.view(state, id, repair))
  })
}

fn strike(
  office: Staff<Text>,
  request: Request,
  id: Str,
  scan_id: Str,
  grounds: Grounds,
) -> Response {
  database.write(request, office, (state, tx) => {
    strikes.strike(edit state, id, scan_id, decide(tx, grounds))
    repair = state.claims.get(id) else panic("a strike removed its claim")
    http.json_of(200, claims.view(state, id, repair))
  })
}
