// These tests run the real server on a simulated network, disk and clock.
import json
import server/access_test { Customer }
import server/request_search
import server/scenarios { Reply, TestClient, anonymous, as_user, kill, start }

const car = "1HGCM82633A004352"
const van = "WDB9066331S123456"

fn with_server(scene: fn()) {
  scenarios.run(main, settings: ["OFFICE_NAME=office", "OFFICE_PASSWORD=office password"], scene)
}

fn credentials(name: Str) -> Text {
  json.object().put("name", name).put("password", "{name} password").finish()
}

fn log_in(name: Str) -> TestClient {
  as_user(name).with_login(anonymous().post("/login", credentials(name)))
}

fn new_garage(name: Str) -> TestClient {
  expect log_in("office").post("/garages", credentials(name)).status() == 201
  log_in(name)
}

fn post_claim(garage: TestClient, codes: List<Text> = ["P0301"], vin: Str = car) -> Reply {
  body = json.object().put("vin", vin).put("codes", codes).put("description", "By {garage.name}")
  garage.post("/claims", body.finish())
}

test "only the office adds garages, and it can't open a claim itself" with scenarios {
  with_server(() => {
    expect anonymous().post("/garages", credentials("bo")).status() == 401
    expect new_garage("ann").post("/garages", credentials("bo")).status() == 403
    expect post_claim(log_in("office")).status() == 403
  })
}

test "a new password ends a garage's sessions, whoever sets it" with scenarios {
  with_server(() => {
    ann = new_garage("ann")
    changed = ann.put("/password", `{"password":"ann password","new_password":"only ann knows"}`)
    renewed = as_user("ann").with_login(changed)
    expect post_claim(ann).status() == 401
    expect post_claim(renewed).status() == 201

    listed = log_in("office").get("/garages")
    expect listed.int_at("garages.size") == 1
    path = "/garages/{listed.text_at("garages.0.id")}/password"
    expect log_in("office").put(path, `{"password":"ann password"}`).status() == 204
    expect post_claim(renewed).status() == 401
    expect post_claim(log_in("ann")).status() == 201
  })
}

test "a garage opens a claim, with each code once" with scenarios {
  with_server(() => {
    opened = post_claim(new_garage("ann"), ["P0a1f", "U0100", "P0A1F"])
    expect opened.status() == 201
    expect opened.json_at("codes") == `["P0A1F","U0100"]`
    expect opened.int_at("required_cycles") == 10
  })
}

test "a claim needs a VIN and well-formed codes" with scenarios {
  with_server(() => {
    ann = new_garage("ann")
    expect post_claim(ann, ["P0301", "X0301"]).text_at("field") == "codes[1]"
    expect post_claim(ann, []).text_at("field") == "codes"
    expect post_claim(ann, vin: "123").text_at("field") == "vin"
  })
}

test "a garage sees its own claims, and the office sees everyone's" with scenarios {
  with_server(() => {
    (ann, bo, office) = (new_garage("ann"), new_garage("bo"), log_in("office"))
    id = post_claim(ann).text_at("id")
    _ = post_claim(ann, vin: van)
    _ = post_claim(bo)

    expect ann.get("/claims/{id}").text_at("garage") == "ann"
    expect office.get("/claims/{id}").text_at("vin") == car
    expect bo.get("/claims/{id}").status() == 404
    expect ann.get("/claims").int_at("claims.size") == 2
    expect ann.get("/claims?vin={car}").int_at("claims.size") == 1
    expect office.get("/claims?vin={car}").int_at("claims.size") == 2

    first = office.get("/claims?limit=2")
    expect first.text_at("claims.0.id") == id
    rest = office.get("/claims?from={first.text_at("next")}")
    expect rest.int_at("claims.size") == 1 and rest.text_at("claims.0.garage") == "bo"
  })
}

test "a claim keeps the required cycles that it was opened under" with scenarios {
  with_server(() => {
    ann = new_garage("ann")
    id = post_claim(ann).text_at("id")
    kill()
    start(["REQUIRED_CYCLES=3"])
    expect ann.get("/claims/{id}").int_at("required_cycles") == 10
    expect post_claim(ann).int_at("required_cycles") == 3
  })
}

fn set_up_customer(name: Str) -> Customer {
  _ = new_garage(name).put(
    "/password",
    json.object()
      .put("password", "{name} password")
      .put("new_password", "{name} password")
      .finish(),
  )
  (garage, spare) = (log_in(name), log_in(name))
  _ = post_claim(garage)
  Customer {
    people: [garage],
    staff: [log_in("office")],
    staff_only: ["/garages/*"],
    leavers: [(spare, spare.new_request("POST", "/logout", ""))],
  }
}

test "each route keeps garages apart" with scenarios {
  set_time_limit(5m)
  access_test.run(with_server, set_up_customer)
}

test "no sequence of requests breaks a rule" (seed: request_search.Seed) with scenarios {
  request_search.run(with_server, seed, set_up_customer)
}
