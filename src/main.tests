// These tests run the real server on a simulated network, disk and clock.
import json
import server/access_test { Customer }
import server/request_search
import server/scenarios { Reply, TestClient, anonymous, as_user, kill, start }

const car = "1HGCM82633A004352"

fn with_server(scene: fn()) { scenarios.run(main, scene) }

fn new_garage(name: Str) -> TestClient {
  as_user(name).with_login(anonymous().post("/join", "name={name}&password={name}+password", :form))
}

fn log_in(name: Str) -> TestClient {
  as_user(name)
    .with_login(anonymous().post("/login", "name={name}&password={name}+password", :form))
}

fn post_claim(garage: TestClient, codes: List<Text> = ["P0301"], vin: Str = car) -> Reply {
  body = json.object().put("vin", vin).put("codes", codes).put("description", "By {garage.name}")
  garage.post("/claims", body.finish())
}

test "a garage opens a claim, with each code once" with scenarios {
  with_server(() => {
    opened = post_claim(new_garage("ann"), ["P0a1f", "U0100", "P0A1F"])
    expect opened.status() == 201
    expect opened.json_at("codes") == `["P0A1F","U0100"]`
    expect opened.int_at("required_cycles") == 10
  })
}

test "a claim needs a VIN and well-formed codes" with scenarios {
  with_server(() => {
    ann = new_garage("ann")
    expect post_claim(ann, ["P0301", "X0301"]).text_at("field") == "codes[1]"
    expect post_claim(ann, []).text_at("field") == "codes"
    expect post_claim(ann, vin: "123").text_at("field") == "vin"
  })
}

fn set_up_customer(name: Str) -> Customer {
  (garage, spare) = (new_garage(name), log_in(name))
  _ = post_claim(garage)
  Customer { people: [garage], leavers: [(spare, spare.new_request("POST", "/logout", ""))] }
}

test "each route keeps garages apart" with scenarios {
  set_time_limit(5m)
  access_test.run(with_server, set_up_customer)
}

test "no sequence of requests breaks a rule" (seed: request_search.Seed) with scenarios {
  request_search.run(with_server, seed, set_up_customer)
}
