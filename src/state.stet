// The stored data, and the rules that it follows. Rows are kept in memory, and each change is
// synced to a log on disk before its response is sent.
import server/saved_state { Tx }
import server/store
import ./codes { Code, Vin }

pub type RequiredCycles = Int where 1 <= it <= 1_000
pub type Description = Text where 1 <= it.size <= 2_000

// What a garage claims, and what that's measured against. None of it changes later.
pub data Terms {
  garage_id: Text,
  garage_name: Text,
  vin: Vin,
  codes: List<Code>,
  description: Description,
  required_cycles: RequiredCycles,
  opened_at: Moment,
}

pub data Claim { terms: Terms }

// Stands for a part of a `listed` key that a search leaves open.
pub const any_value = ""

// `listed` finds claims by garage and VIN.
pub data ClaimIndexes { listed: store.Index<(Text, Text)> }

pub ClaimIndexes is store.Indexes<Text, Claim> {
  fn add_keys(edit self, _id: Text, repair: Claim) {
    for garage_id in [repair.terms.garage_id[..], any_value] {
      for vin in [repair.terms.vin[..], any_value] { @listed.add((garage_id, vin)) }
    }
  }
}

pub type State {
  pub claims: store.Table<Text, Claim, store.InMemory, ClaimIndexes> = store.Table(),
}

pub State is store.Tables

pub const database = saved_state.Database<State>.new()

pub State is saved_state.Stored {
  keeps_members = true

  // This runs after every change, whichever route made it. If a rule is broken, nothing is saved.
  fn rules(before: State, after: State, edit tx: Tx) {
    State { claims } = after

    terms_are_fixed = claims.all_changes(before.claims, (_, was, now) => match (was, now) {
      (some(earlier), some(later)) => earlier.terms == later.terms
      (none, some(opened)) => opened.terms.garage_id == tx.user_id
      (_, none) => true
    })

    tx.guard_rule("a garage opens its own claims, and their terms never change", terms_are_fixed)
  }
}
