// The routes for warranty claims. `claim` is a keyword, so a variable that holds one is `repair`.
import error
import json { Json }
import settings
import server/http { Created, Reply, Request, Response, SignedIn }
import server/verbs { Verbs }
import ./access
import ./codes { Code, Vin }
import ./progress { Status }
import ./state { any_value, Claim, database, Decision, Description, RequiredCycles, State, Terms }

// What the office asks of new claims.
pub data Policy { required_cycles: RequiredCycles }

pub fn add_routes(edit router: http.Router<Text>) {
  router.write("POST /claims", open)
  router.read("GET /claims", list)
  router.read("GET /claims/:id", show)
}

pub fn already_verified() -> error.Error {
  error.conflict("The claim has been verified, and is final.", code: "already_verified")
}

// Fails with 404 if there's no such claim, or with 409 if it has been verified.
pub fn unverified(state: State, id: Str) -> Claim {
  repair = error.found(state.claims.get(id))
  if repair.verification is not none { fail already_verified() }
  repair
}

pub data CodeView is Json { code: Text, clear_cycles: Int, seen_in: Text? }

pub data DecisionView is Json { by: Text, at: Moment, reason: Text? }

pub fn decision_view(decision: Decision) -> DecisionView {
  DecisionView { by: decision.by, at: decision.at, reason: decision.reason }
}

pub data ClaimView is Json {
  id: Text,
  garage: Text,
  vin: Text,
  status: Status,
  codes: List<CodeView>,
  description: Text,
  required_cycles: Int,
  opened_at: Moment,
  verified_at: Moment?,
  turned_down: DecisionView?,
  reopened: DecisionView?,
}

pub fn view(state: State, id: Str, repair: Claim) -> ClaimView {
  claim result.status == match (repair.verification, repair.turned_down) {
    (some(_), _) => Status.verified
    (none, some(_)) => Status.turned_down
    (none, none) => repair.progress.status
  }

  claim result.codes.size == repair.progress.counts.size
  claim every at, count in repair.progress.counts {
    result.codes[at].code == count.code and result.codes[at].clear_cycles == count.clear_cycles
  }

  claim every at, count in repair.progress.counts {
    if result.status is :sent_back and not count.is_running {
      state.is_last_sighting(id, count.code, result.codes[at].seen_in)
    }
  }

  stopped =
    repair.progress.counts.filter(count => not count.is_running).map(count => copy count.code)
  seen_in = if repair.status() is :sent_back { state.last_seen(id, stopped) } else { Map() }
  Terms { garage_name, vin, description, required_cycles, opened_at, .. } = repair.terms
  ClaimView {
    id,
    garage: garage_name,
    vin,
    status: repair.status(),
    codes: repair.progress.counts.map(count => CodeView {
      code: count.code,
      clear_cycles: count.clear_cycles,
      seen_in: seen_in.get(count.code),
    }),
    description,
    required_cycles,
    opened_at,
    verified_at: repair.verification?.verified_at,
    turned_down: repair.turned_down.map(decision_view),
    reopened: repair.reopened.map(decision_view),
  }
}

type CodeTexts = List<Text> where 1 <= it.size <= 50, "must have 1 to 50 codes"
data NewClaim is Json { vin: Vin, codes: CodeTexts, description: Description }

// A code that's named twice is claimed once.
fn parse_codes(texts: [Text]) -> List<Code> {
  var claimed = List<Code>()
  for at, text in texts {
    claimed.push_unique(
      error.check_field(
        "codes[{at}]",
        codes.parse(text),
        "must be P, C, B or U and then four hexadecimal digits",
      )
    )
  }

  claimed
}

// An upload may have to work out again each unverified claim on its vehicle, and this limits one
// garage's unfinished ones. It doesn't bound that work: turned-down claims borrow too, and nothing
// limits how many of those, or how many garages, a vehicle has.
const max_unfinished_per_vehicle = 20
const max_unfinished = 10_000

pub fn check_quota(state: State, garage_id: Str, vin: Str) {
  if state.count_unfinished(garage_id, vin) >= max_unfinished_per_vehicle
      or state.count_unfinished(garage_id, any_value) >= max_unfinished {
    fail error.conflict("The garage has too many unfinished claims.", code: "too_many_claims")
  }
}

fn open(caller: SignedIn<Text>, request: Request, new: NewClaim) -> Response {
  claimed = parse_codes(new.codes)
  required_cycles = settings.Given<Policy>.get().required_cycles
  database.write(request, caller, (state, tx) => {
    garage_id = access.writer_for(tx).garage_id()
    check_quota(state, garage_id, new.vin)
    garage = tx.members.get(garage_id) else panic("the caller has no account")
    terms = Terms {
      garage_id,
      garage_name: garage.name,
      vin: new.vin,
      codes: claimed,
      description: new.description,
      required_cycles,
      opened_at: tx.now,
    }

    (id, repair) = (tx.new_id(), Claim(terms))
    if state.deletions.has(id) { panic("a new claim has a deleted one's id") }
    state.claims.insert(id, repair)
    Created(view(state, id, repair)).respond()
  })
}

fn show(caller: SignedIn<Text>, request: Request, id: Str) -> ClaimView {
  database.read(
    request,
    state => view(state, id, access.visible_claim(state, access.viewer_for(caller), id)),
  )
}

pub type PageSize = Int where 1 <= it <= 200
data Wanted is http.Query { vin: Vin?, status: Status?, from: Text = "", limit: PageSize = 50 }

data ClaimList { claims: List<ClaimView>, next: Text? }
ClaimList is Json { writes_null = true }

fn list(caller: SignedIn<Text>, request: Request, wanted: Wanted) -> ClaimList {
  database.read(request, state => {
    viewer = access.viewer_for(caller)

    key = (
      viewer.own_garage() else any_value,
      wanted.vin else any_value,
      wanted.status?.name else any_value,
    )
    rows = state.claims.all_with_key(it => it.listed, key)
    page = rows.page(wanted.from, wanted.limit, (id, repair) => {
      if viewer.may_see(repair) { view(state, id, repair) } else { none }
    })

    ClaimList { claims: page.items, next: page.next }
  })
}
