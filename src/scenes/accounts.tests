// Scenes about the office's and the garages' accounts.
import runtime
import tasks
import server/scenarios { anonymous, as_user }
import ./clients {
  credentials, log_in, new_garage, post_claim, ready_claim, restart_as, verify, with_server,
}

test "only the office adds garages, and it can't open a claim itself" with scenarios {
  with_server(() => {
    expect anonymous().post("/garages", credentials("bo")).status() == 401
    expect new_garage("ann").post("/garages", credentials("bo")).status() == 403
    expect post_claim(log_in("office")).status() == 403
  })
}

test "a new password ends a garage's sessions, whoever sets it" with scenarios {
  with_server(() => {
    ann = new_garage("ann")
    changed = ann.put("/password", `{"password":"ann password","new_password":"only ann knows"}`)
    renewed = as_user("ann").with_login(changed)
    expect post_claim(ann).status() == 401
    expect post_claim(renewed).status() == 201

    listed = log_in("office").get("/garages")
    expect listed.int_at("garages.size") == 1
    path = "/garages/{listed.text_at("garages.0.id")}/password"
    expect log_in("office").put(path, `{"password":"ann password"}`).status() == 204
    expect post_claim(renewed).status() == 401
    expect post_claim(log_in("ann")).status() == 201
  })
}

// Returns the paths of the accounts `office` and `second`.
fn add_second_office() -> (Text, Text) {
  restart_as("second")
  listed = log_in("office").get("/office-accounts")
  expect listed.text_at("accounts.0.name") == "office"
    and listed.text_at("accounts.1.name") == "second"
  (
    "/office-accounts/{listed.text_at("accounts.0.id")}",
    "/office-accounts/{listed.text_at("accounts.1.id")}",
  )
}

test "the office shuts out another of its accounts for good, and pages keep its name"
    with scenarios {
  with_server(() => {
    (own_path, seconds_path) = add_second_office()
    (ann, office, second) = (new_garage("ann"), log_in("office"), log_in("second"))
    path = ready_claim(ann)
    expect verify(second, path).status() == 200
    expect office.get("/office-accounts").int_at("accounts.size") == 2
    expect ann.get("/office-accounts").status() == 403 and ann.delete(seconds_path).status() == 403

    refused = office.delete(own_path)
    expect refused.status() == 409 and refused.text_at("error") == "own_account"
    anns_id = office.get("/garages").text_at("garages.0.id")
    expect office.delete("/office-accounts/{anns_id}").status() == 404
    expect office.delete("/office-accounts/nobody").status() == 404
    expect office.delete(seconds_path).status() == 204
    expect office.delete(seconds_path).status() == 404

    for name in ["", "second", "SECOND"] {
      if name != "" { restart_as(name) }
      expect second.get("/claims").status() == 401 and second.delete(own_path).status() == 401
      expect anonymous().post("/login", credentials("second")).text_at("error") == "shut_out"
      expect anonymous().post("/login", credentials("SECOND")).status() == 401
    }

    listed = office.get("/office-accounts")
    expect listed.int_at("accounts.size") == 1 and listed.text_at("accounts.0.name") == "office"
    expect ann.get("{path}/verification").body.contains("<dd>2027-03-01 by second</dd>")
    expect office.post("/garages", credentials("second")).text_at("error") == "taken"
  })
}

test "an account can be shut out when memory is short" with scenarios {
  with_server(() => {
    (_, seconds_path) = add_second_office()
    (office, second) = (log_in("office"), log_in("second"))
    runtime.simulate_memory_shortage(true)
    expect office.delete(seconds_path).status() == 204
    expect second.get("/claims").status() == 401
  })
}

test "of two office accounts that shut each other out at the same time, one remains"
    with scenarios {
  with_server(() => {
    (offices_path, seconds_path) = add_second_office()
    (accounts, targets) = ([log_in("office"), log_in("second")], [seconds_path, offices_path])
    statuses =
      simulate(only: [], () => tasks.map_index(2, i => accounts[i].delete(targets[i]).status()))
    expect statuses.sorted() == [204, 401]
    winner = accounts[if statuses[0] == 204 { 0 } else { 1 }]
    listed = winner.get("/office-accounts")
    expect listed.int_at("accounts.size") == 1 and listed.text_at("accounts.0.name") == winner.name
  })
}
