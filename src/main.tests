// Tests of the whole service, which run the real server on a simulated network, disk and clock. The
// scenes about each subject are in scenes/.
import json
import server/access_test { Customer }
import server/request_search
import server/scenarios
import ./clerk
import ./scenes/clients {
  log_in, new_garage, post_key, ready_claim, restart_as, tool_with, verify, with_server,
}

test "claims on shared vehicles agree with a clerk's tallies" (actions: clerk.Actions)
    with scenarios {
  set_time_limit(5m)
  with_server(() => clerk.play(actions))
}

fn set_up_customer(name: Str) -> Customer {
  restart_as("{name}-clerk")
  _ = new_garage(name).put(
    "/password",
    json.object()
      .put("password", "{name} password")
      .put("new_password", "{name} password")
      .finish(),
  )
  (garage, spare) = (log_in(name), log_in(name))
  vin = "{name.upper_ascii().replace("I", "1").replace("O", "0").replace("Q", "9")}".pad_end(
    17,
    '7',
  )
  office = log_in("office")
  expect verify(office, ready_claim(garage, vin)).status() == 200
  _ = ready_claim(garage, vin[..16] + "8")
  tool = tool_with(post_key(garage))
  listed = office.get("/office-accounts")
  clerk_id = listed.text_at("accounts.{listed.int_at("accounts.size") - 1}.id")
  Customer {
    people: [garage, tool],
    refused: [(tool, "/* except /claims/:id/scans /login /healthz")],
    staff: [office],
    staff_only: [
      "/garages/*",
      "/office-accounts/*",
      "POST /claims/:id/verification",
      "POST /claims/:id/turn-down",
      "POST /claims/:id/reopen",
      "POST /claims/:id/scans/:scan_id/strike",
      "DELETE /claims/:id",
    ],
    leavers: [
      (spare, spare.new_request("POST", "/logout", "")),
      (log_in("{name}-clerk"), office.new_request("DELETE", "/office-accounts/{clerk_id}", "")),
    ],
  }
}

test "each route keeps garages apart" with scenarios {
  set_time_limit(5m)
  access_test.run(with_server, set_up_customer)
}

test "no sequence of requests breaks a rule" (seed: request_search.Seed) with scenarios {
  set_time_limit(5m)
  request_search.run(with_server, seed, set_up_customer)
}
