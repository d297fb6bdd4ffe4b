// Keys for a garage's scan tools. A key acts as its garage, but only the upload route accepts one.
import json { Json }
import server/account
import server/api_keys
import server/http { Request, Response, SignedIn }
import server/members
import server/verbs { Verbs }
import ./access
import ./state { database }

pub fn add_routes(edit router: http.Router<Text>) {
  router.with(members.slow, group => group.write("POST /keys", create))
  router.read("GET /keys", list)
  router.write("DELETE /keys/:id", revoke)
}

// It takes the password, so that a stolen session can't make a key that outlasts it.
data NewKey is Json { label: Text, password: account.Password }

fn create(caller: SignedIn<Text>, request: Request, new: NewKey) -> Response {
  _ = access.viewer_for(caller).garage_id()
  api_keys.create(
    request,
    caller,
    new.password,
    new.label,
    database,
    password_grace: 0s,
    prefix: "scan_",
    respond: (_, _, key) => { http.json_of(201, key) },
  )
}

data KeyList is Json { keys: List<api_keys.Key> }

fn list(caller: SignedIn<Text>) -> KeyList {
  KeyList { keys: api_keys.list(database.members(), :member(caller.id)) }
}

fn revoke(caller: SignedIn<Text>, request: Request, id: Str) -> Response {
  database.write(request, caller, (_, tx) => {
    api_keys.revoke(edit tx, :member(tx.caller_id), id)
    http.empty(204)
  })
}
