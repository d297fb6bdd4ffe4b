// Deletes a claim at once, and then removes its scans a few at a time.
import server/http { Request, Response, Staff }
import server/jobs
import server/rules
import server/saved_state { Tx }
import server/verbs { Verbs }
import ./claims
import ./state { database, Deletion, max_removed_scans, State }

pub fn add_routes(edit router: http.Router<Text>) {
  router.write("DELETE /claims/:id", delete)
  router.background(() => {
    jobs.when_due(database, state => state.deletions.times(it => it.due), remove_some_scans)
  })
}

// A garage can't do this, since it could then erase a scan in which a code reappeared.
fn delete(office: Staff<Text>, request: Request, id: Str) -> Response {
  response = database.write(request, office, (state, tx) => {
    _ = claims.unverified(state, id)
    remove_claim(edit state, id, tx.now)
    remove_some_scans(edit state, edit tx, id)
    http.empty(204)
  })

  // The reply waits until the room has been made. If a step fails, the claim is still deleted, and
  // the background task does the rest.
  while database.state().deletions.has(id) {
    database.change(
      rules.no_caller(),
      (state, tx) => remove_some_scans(edit state, edit tx, id),
    ) catch _ {
      break
    }
  }

  response
}

// From here on the claim is gone, and its scans don't count, however many are still to be removed.
fn remove_claim(edit state: State, id: Str, now: Moment) {
  claim state.claims.row(id) is none
    and every scan_id: Text { state.counted((id, scan_id)) is none }
  claim if (old state).is_valid() { state.is_valid() }

  state.claims.remove(id)
  state.deletions.put(id, Deletion { due_at: now })
}

// Takes the next step of a deletion, if it isn't over.
fn remove_some_scans(edit state: State, edit tx: Tx, id: Str) {
  claim identical(state.claims, (old state).claims)
  claim (old state).scans.size() - state.scans.size() <= max_removed_scans
  claim every key: (Text, Text) {
    identical(state.scans.row(key), (old state).scans.row(key))
      or (key.0 == id and state.scans.row(key) is none and state.claims.row(id) is none)
  }

  claim if (old state).is_valid() { state.is_valid() }

  deletion = state.deletions.get(id) else return
  if state.claims.has(id) { panic("a deleted claim is still there") }
  tx.allow_when_full()
  spec before = state
  for done, (_, scan_id) in state.scans.all().under(id).limit(max_removed_scans).keys() {
    invariant before.scans.size() - state.scans.size() <= done

    state.scans.remove((id, scan_id))
  }

  if state.scans.count_under(id) == 0 {
    prove every scan_id: Text { state.scans.row((id, scan_id)) is none }
    state.deletions.remove(id)
    prove state.filed(id).first() is none
    prove state.history(id).size == 0
  } else {
    state.deletions.put(id, Deletion { due_at: deletion.due_at + 1ms })
  }

  prove every other: Text {
    if other != id and before.is_valid_at(other) { state.is_valid_at(other) }
  }
}
