// Each of these scenes is run twice, with a secret of Bo's that differs, and Ann's replies have to
// be the same. She may learn when a scan that she borrows was taken, so Bo's two are taken at one
// time.
import server/scenarios { TestClient, anonymous }
import server/two_worlds
import ./clients {
  car, export, log_in, new_garage, open_claim, outcome, post_key, ready_claim, reopen,
  repaired_claim, strike, tool_with, turn_down, upload, van, verify, with_server,
}

// Ann has a claim of her own on the car, and goes on with it after each secret.
fn carry_on(ann: TestClient, path: Str) {
  _ = upload(ann, path, export("after", 120))
  _ = upload(ann, path, export("drive", 130))
  _ = verify(log_in("office"), path)
  expect ann.get("{path}/verification").status() == 200
  _ = open_claim(ann)
}

const filtered_lists: List<Text> = [
  "/claims?limit=1",
  "/claims?vin={car}&limit=1",
  "/claims?vin={van}",
  "/claims?status=verified",
  "/claims?status=awaiting_before&limit=1",
]

test "a garage can't tell what another has done with a vehicle that it doesn't scan"
    with scenarios {
  set_time_limit(5m)
  two_worlds.run(with_server, worlds => {
    (ann, bo, office) = (new_garage("ann"), new_garage("bo"), log_in("office"))
    (path, tool) = (repaired_claim(ann), tool_with(post_key(ann)))
    hidden = worlds.secretly(owner: bo, outsiders: [ann, tool, anonymous()], () => {
      _ = post_key(bo)
      bos_path = ready_claim(bo, van)
      verify(office, bos_path)
    })

    hidden_path = "/claims/{hidden.text_at("id")}"
    _ = upload(ann, hidden_path, export("drive", 111, [], van))
    _ = upload(tool, hidden_path, "not an export")
    _ = open_claim(ann, vin: van)
    carry_on(ann, path)
    worlds.also_get(filtered_lists)
  })
}

test "a garage can't tell that its vehicle has other claims, or scans without its codes"
    with scenarios {
  set_time_limit(5m)
  two_worlds.run(with_server, worlds => {
    (ann, bo) = (new_garage("ann"), new_garage("bo"))
    path = repaired_claim(ann)
    _ = worlds.secretly(owner: bo, outsiders: [ann], () => {
      for _ in 1..20 { _ = open_claim(bo) }
      bos_path = open_claim(bo, ["C0035"])
      _ = upload(bo, bos_path, export("before", 105, ["C0035"]))
      upload(bo, bos_path, export("after", 120))  // Ann sends the very same export.
    })

    _ = ann.get(path)
    carry_on(ann, path)
    worlds.also_get(filtered_lists)
  })
}

test "a scan that sends a claim back tells its garage only the times, the count and its own codes"
    with scenarios {
  set_time_limit(5m)
  claimed: List<Text> = ["P0301", "P0420"]
  one = export("before", 105, ["C0035", "P0301", "P0420"], at: 4m)
  other = export("after", 105, ["P0420 pending", "B1000", "P0301 permanent"], at: 4m) + "# Misfire"
  two_worlds.run(with_server, worlds => {
    (ann, bo) = (new_garage("ann"), new_garage("bo"))
    (path, bos_path) = (open_claim(ann, claimed), open_claim(bo, ["C0035"]))
    _ = upload(bo, bos_path, export("before", 100, ["C0035"]))
    _ = upload(ann, path, export("before", 100, ["P0301", "P0420"]))
    _ = upload(ann, path, export("after", 100))
    _ = worlds.secretly_either(
      owner: bo,
      outsiders: [ann],
      () => upload(bo, bos_path, one),
      () => upload(bo, bos_path, other),
    )

    expect ann.get(path).text_at("status") == "sent_back"

    // She can't test a guess at what Bo sent, in this claim or through another.
    expect outcome(ann, path, export("after", 105, at: 4m)) == "counting"
    _ = upload(ann, open_claim(ann, claimed), one)
    _ = ann.get(path)
    _ = upload(ann, path, one)
    carry_on(ann, path)
  })
}

test "a garage can't tell whether a scan that it borrowed was accepted or refused" with scenarios {
  set_time_limit(5m)
  two_worlds.run(with_server, worlds => {
    (ann, bo) = (new_garage("ann"), new_garage("bo"))
    (path, bos_path) = (repaired_claim(ann), open_claim(bo, ["C0035"]))
    _ = worlds.secretly_either(
      owner: bo,
      outsiders: [ann],
      () => upload(bo, bos_path, export("before", 105, ["C0035", "P0301"])),
      () => upload(bo, bos_path, export("drive", 105, ["P0301 pending"])),
    )

    expect ann.get(path).text_at("status") == "sent_back"
    carry_on(ann, path)
  })
}

test "a garage can't tell why a scan that it borrowed was struck, or why another's claim ended"
    with scenarios {
  set_time_limit(5m)
  two_worlds.run(with_server, worlds => {
    (ann, bo, office) = (new_garage("ann"), new_garage("bo"), log_in("office"))
    (path, bos_path) = (repaired_claim(ann), open_claim(bo))
    found = upload(bo, bos_path, export("before", 105, ["P0301"])).text_at("id")
    _ = worlds.secretly(owner: bo, outsiders: [ann], () => turn_down(office, open_claim(bo)))
    expect turn_down(office, bos_path).status() == 200
    _ = worlds.secretly_either(
      owner: bo,
      outsiders: [ann],
      () => strike(office, bos_path, found, "Forged"),
      () => strike(office, bos_path, found, "From another car"),
    )

    expect ann.get("{path}/scans").text_at("scans.2.struck.by") == "office"
    carry_on(ann, path)
    worlds.also_get(["/claims?status=turned_down"])
  })
}

test "a scan that's borrowed late tells its garage no more than one that's borrowed at once"
    with scenarios {
  set_time_limit(5m)
  claimed: List<Text> = ["P0301", "P0420"]
  one = export("before", 105, ["C0035", "P0301", "P0420"], at: 4m)
  other = export("after", 105, ["P0420 pending", "B1000", "P0301 permanent"], at: 4m) + "# Misfire"
  two_worlds.run(with_server, worlds => {
    (ann, bo) = (new_garage("ann"), new_garage("bo"))
    (path, bos_path) = (open_claim(ann, claimed), open_claim(bo, ["C0035"]))
    _ = upload(bo, bos_path, export("before", 100, ["C0035"]))
    _ = upload(ann, path, export("before", 100, ["P0301", "P0420"]))
    _ = upload(ann, path, export("after", 100))
    false_scan = upload(ann, path, export("drive", 101, ["P0301", "P0420"]))
    _ = worlds.secretly_either(
      owner: bo,
      outsiders: [ann],
      () => upload(bo, bos_path, one),
      () => upload(bo, bos_path, other),
    )

    // A right guess at what Bo sent doesn't keep his scan out.
    _ = upload(ann, path, one)
    expect strike(log_in("office"), path, false_scan.text_at("id")).status() == 200
    expect ann.get("{path}/scans").json_at("scans.3.from_other_claim") == "true"
    carry_on(ann, path)
  })
}

test "a reopened claim tells its garage no more than if it had never been turned down"
    with scenarios {
  set_time_limit(5m)
  one = export("before", 105, ["C0035", "P0301"], at: 4m)
  other = export("after", 105, ["B1000", "P0301 permanent"], at: 4m) + "# Misfire"
  two_worlds.run(with_server, worlds => {
    (ann, bo, office) = (new_garage("ann"), new_garage("bo"), log_in("office"))
    (path, bos_path) = (repaired_claim(ann), open_claim(bo, ["C0035"]))
    expect turn_down(office, path).status() == 200
    _ = upload(bo, bos_path, export("before", 100, ["C0035"]))
    _ = worlds.secretly_either(
      owner: bo,
      outsiders: [ann],
      () => {
        _ = upload(bo, bos_path, one)
        _ = upload(bo, bos_path, export("before", 110, ["P0301"]))
        _ = turn_down(office, bos_path)
        reopen(office, bos_path)
      },
      () => upload(bo, bos_path, other),
    )

    expect reopen(office, path).status() == 200
    expect ann.get("{path}/scans").json_at("scans.2.from_other_claim") == "true"
    carry_on(ann, path)
  })
}
