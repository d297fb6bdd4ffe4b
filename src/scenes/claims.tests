// Scenes in which claims are opened and listed.
import server/scenarios { kill, start }
import ./clients { car, log_in, new_garage, post_claim, ready_claim, van, verify, with_server }

test "a garage opens a claim, with each code once" with scenarios {
  with_server(() => {
    opened = post_claim(new_garage("ann"), ["P0a1f", "U0100", "P0A1F"])
    expect opened.status() == 201
    expect opened.text_at("status") == "awaiting_before"
    expect opened.json_at("codes")
      == `[{"code":"P0A1F","clear_cycles":0},{"code":"U0100","clear_cycles":0}]`
    expect opened.int_at("required_cycles") == 10
  })
}

test "a claim needs a VIN and well-formed codes" with scenarios {
  with_server(() => {
    ann = new_garage("ann")
    expect post_claim(ann, ["P0301", "X0301"]).text_at("field") == "codes[1]"
    expect post_claim(ann, []).text_at("field") == "codes"
    expect post_claim(ann, vin: "123").text_at("field") == "vin"
  })
}

test "a garage sees its own claims, and the office sees everyone's" with scenarios {
  with_server(() => {
    (ann, bo, office) = (new_garage("ann"), new_garage("bo"), log_in("office"))
    id = post_claim(ann).text_at("id")
    _ = post_claim(ann, vin: van)
    _ = post_claim(bo)

    expect ann.get("/claims/{id}").text_at("garage") == "ann"
    expect office.get("/claims/{id}").text_at("vin") == car
    expect bo.get("/claims/{id}").status() == 404
    expect ann.get("/claims").int_at("claims.size") == 2
    expect ann.get("/claims?vin={car}").int_at("claims.size") == 1
    expect office.get("/claims?vin={car}").int_at("claims.size") == 2

    first = office.get("/claims?limit=2")
    expect first.text_at("claims.0.id") == id
    rest = office.get("/claims?from={first.text_at("next")}")
    expect rest.int_at("claims.size") == 1 and rest.text_at("claims.0.garage") == "bo"
  })
}

test "a claim keeps the required cycles that it was opened under" with scenarios {
  with_server(() => {
    ann = new_garage("ann")
    id = post_claim(ann).text_at("id")
    kill()
    start(["REQUIRED_CYCLES=3"])
    expect ann.get("/claims/{id}").int_at("required_cycles") == 10
    expect post_claim(ann).int_at("required_cycles") == 3
  })
}

test "a garage may have 20 unfinished claims on a vehicle" with scenarios {
  with_server(() => {
    ann = new_garage("ann")
    path = ready_claim(ann)
    for _ in 1..20 { expect post_claim(ann).status() == 201 }
    expect post_claim(ann).text_at("error") == "too_many_claims"
    expect post_claim(ann, vin: van).status() == 201
    expect verify(log_in("office"), path).status() == 200
    expect post_claim(ann).status() == 201
  })
}

test "a claim's scans come in pages, and a list refuses a bad limit or status" with scenarios {
  with_server(() => {
    ann = new_garage("ann")
    path = ready_claim(ann)
    first = ann.get("{path}/scans?limit=2")
    expect first.int_at("scans.size") == 2
    expect first.text_at("scans.0.stage") == "before" and first.text_at("scans.1.stage") == "after"
    rest = ann.get("{path}/scans?from={first.text_at("next")}")
    expect rest.int_at("scans.size") == 1 and rest.text_at("scans.0.stage") == "drive"
    expect rest.json_at("next") == "null"

    for limit in [0, 201] {
      expect ann.get("{path}/scans?limit={limit}").status() == 400
      expect ann.get("/claims?limit={limit}").status() == 400
    }

    expect ann.get("/claims?status=paid").status() == 400
  })
}
