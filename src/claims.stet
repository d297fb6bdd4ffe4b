// The routes for warranty claims. `claim` is a keyword, so a variable that holds one is `repair`.
import error
import json { Json }
import settings
import server/http { Created, Reply, Request, Response, SignedIn }
import server/verbs { Verbs }
import ./access
import ./codes { Code, Vin }
import ./state { Claim, database, Description, RequiredCycles, Terms }

// What the office asks of new claims.
pub data Policy { required_cycles: RequiredCycles }

pub fn add_routes(edit router: http.Router<Text>) { router.write("POST /claims", open) }

data ClaimView is Json {
  id: Text,
  vin: Text,
  codes: List<Code>,
  description: Text,
  required_cycles: Int,
  opened_at: Moment,
}

fn view(id: Str, repair: Claim) -> ClaimView {
  Terms { vin, codes: claimed, description, required_cycles, opened_at, .. } = repair.terms
  ClaimView { id, vin, codes: claimed, description, required_cycles, opened_at }
}

type CodeTexts = List<Text> where 1 <= it.size <= 50, "must have 1 to 50 codes"
data NewClaim is Json { vin: Vin, codes: CodeTexts, description: Description }

// A code that's named twice is claimed once.
fn parse_codes(texts: [Text]) -> List<Code> {
  var claimed = List<Code>()
  for at, text in texts {
    claimed.push_unique(
      error.check_field(
        "codes[{at}]",
        codes.parse(text),
        "must be P, C, B or U and then four hexadecimal digits",
      )
    )
  }

  claimed
}

fn open(caller: SignedIn<Text>, request: Request, new: NewClaim) -> Response {
  claimed = parse_codes(new.codes)
  required_cycles = settings.Given<Policy>.get().required_cycles
  database.write(request, caller, (state, tx) => {
    terms = Terms {
      garage_id: access.writer_for(tx).garage_id(),
      vin: new.vin,
      codes: claimed,
      description: new.description,
      required_cycles,
      opened_at: tx.now,
    }

    (id, repair) = (tx.new_id(), Claim { terms })
    state.claims.insert(id, repair)
    Created(view(id, repair)).respond()
  })
}
