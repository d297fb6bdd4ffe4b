// These tests run the real server on a simulated network, disk and clock.
import json
import tasks
import server/access_test { Customer }
import server/request_search
import server/scenarios { TestClient, anonymous, kill, move_clock, power_loss, start, wait }
import server/two_worlds
import ./clerk
import ./scenes/clients {
  car, export, log_in, new_garage, open_claim, outcome, post_key, race_upload, ready_claim, reopen,
  repair_exports, repaired_claim, restart_as, status_and_counts, strike, tool_with, turn_down,
  upload, upload_to_each, van, verify, with_server,
}

test "a code that reappears in any state sends the claim back, and restarts its count"
    with scenarios {
  state = each("stored", "pending", "permanent")
  with_server(() => {
    ann = new_garage("ann")
    path = repaired_claim(ann)
    expect outcome(ann, path, export("drive", 109)) == "counting"
    expect ann.get(path).int_at("codes.0.clear_cycles") == 9
    expect outcome(ann, path, export("drive", 109, ["P0301 {state}"])) == "sent_back"
    expect outcome(ann, path, export("drive", 130)) == "sent_back"
    expect ann.get(path).int_at("codes.0.clear_cycles") == 0

    expect outcome(ann, path, export("after", 131)) == "counting"
    expect outcome(ann, path, export("drive", 140)) == "counting"
    expect outcome(ann, path, export("drive", 141)) == "ready"
  })
}

test "a claim that's sent back names the latest scan that shows each stopped code" with scenarios {
  with_server(() => {
    ann = new_garage("ann")
    path = open_claim(ann, ["P0301", "P0420", "C0035"])
    faults: List<Text> = ["P0301", "P0420", "C0035"]
    expect outcome(ann, path, export("before", 100, faults)) == "awaiting_after"
    expect not ann.get(path).contains("seen_in")
    expect outcome(ann, path, export("after", 100)) == "counting"
    both = upload(ann, path, export("drive", 101, faults[..2])).text_at("id")
    one = upload(ann, path, export("drive", 102, ["P0420 pending"])).text_at("id")
    expect outcome(ann, path, export("drive", 103)) == "sent_back"

    shown = ann.get(path)
    expect shown.text_at("codes.0.seen_in") == both and shown.text_at("codes.1.seen_in") == one
    expect shown.json_at("codes.2") == `{"code":"C0035","clear_cycles":3}`
    expect ann.get("/claims").json_at("claims.0") == shown.body
    expect not turn_down(log_in("office"), path).contains("seen_in")
  })
}

test "a claim takes its own vehicle's scans, in order, from its own garage" with scenarios {
  with_server(() => {
    ann = new_garage("ann")
    path = open_claim(ann, ["P0301", "P0A1F"])
    faults: List<Text> = ["P0301", "P0a1f pending"]
    expect upload(new_garage("bo"), path, export("before", 5, faults)).status() == 404
    expect upload(log_in("office"), path, export("before", 5, faults)).status() == 403
    expect outcome(ann, path, export("before", 5, faults, van)) == "wrong_vehicle"
    expect outcome(ann, path, export("after", 5)) == "before_scan_needed"
    expect outcome(ann, path, export("before", 5, ["P0301"])) == "code_not_shown"
    expect outcome(ann, path, export("before", 5, faults)) == "awaiting_after"
    expect outcome(ann, path, export("drive", 50)) == "after_scan_needed"
    expect outcome(ann, path, export("after", 4)) == "cycles_went_down"
    expect outcome(ann, path, export("after", 5)) == "counting"
  })
}

test "a count can't be below the vehicle's last, even in another garage's claim" with scenarios {
  with_server(() => {
    _ = repaired_claim(new_garage("ann"))
    bo = new_garage("bo")
    (same_car, other_car) = (open_claim(bo, ["C0035"]), open_claim(bo, ["C0035"], van))
    expect outcome(bo, same_car, export("before", 99, ["C0035"])) == "cycles_went_down"
    expect outcome(bo, same_car, export("before", 100, ["C0035"])) == "awaiting_after"
    expect outcome(bo, other_car, export("before", 0, ["C0035"], van)) == "awaiting_after"
  })
}

test "a bad entry is refused with its line number" with scenarios {
  with_server(() => {
    ann = new_garage("ann")
    path = open_claim(ann)
    refused = upload(ann, path, export("before", 5, ["P0301", "Z0420"]))
    expect refused.status() == 400 and refused.int_at("line") == 7
    expect refused.text_at("message").starts_with("line 7: a trouble code is")
    expect ann.get(path).text_at("status") == "awaiting_before"
  })
}

test "an export that's sent again doesn't count as a second repair" with scenarios {
  with_server(() => {
    ann = new_garage("ann")
    path = repaired_claim(ann)
    expect outcome(ann, path, export("drive", 100, ["P0301 pending"])) == "sent_back"
    again = upload(ann, path, export("after", 100))
    expect again.status() == 200 and again.text_at("claim_status") == "sent_back"
  })
}

test "an after-repair scan from before a code came back isn't a repair in a new claim"
    with scenarios {
  with_server(() => {
    ann = new_garage("ann")
    first = repaired_claim(ann)
    expect outcome(ann, first, export("drive", 100, ["P0301 pending"], at: 5m)) == "sent_back"

    second = open_claim(ann)
    expect outcome(ann, second, export("before", 100, ["P0301"])) == "awaiting_after"
    expect outcome(ann, second, export("after", 100)) == "fault_seen_later"
    expect outcome(ann, second, export("after", 100, at: 6m)) == "counting"
  })
}

test "an after-repair scan that arrives late doesn't clear a code that was found since"
    with scenarios {
  is_found_by_bo = each(false, true)
  with_server(() => {
    (ann, bo) = (new_garage("ann"), new_garage("bo"))
    path = open_claim(ann)
    expect outcome(ann, path, export("before", 100, ["P0301"])) == "awaiting_after"
    (finder, finders_path) = if is_found_by_bo { (bo, open_claim(bo)) } else { (ann, path) }
    found = export("before", 100, ["P0301 pending"], at: 30m)
    expect upload(finder, finders_path, found).status() == 201
    expect outcome(ann, path, export("after", 100, at: 29m)) == "fault_seen_later"
    expect status_and_counts(ann, path) == ("awaiting_after", [0])

    // A higher count is later, whatever the tools' clocks say.
    expect outcome(ann, path, export("after", 101, at: 29m)) == "counting"
  })
}

test "an after-repair scan clears a code that was found at the very same time" with scenarios {
  with_server(() => {
    ann = new_garage("ann")
    path = open_claim(ann)
    expect outcome(ann, path, export("before", 100, ["P0301"], at: 0s)) == "awaiting_after"
    expect outcome(ann, path, export("after", 100, at: 0s)) == "counting"
  })
}

test "a borrowed scan keeps its times, and refuses an older repair once its source is deleted"
    with scenarios {
  with_server(() => {
    (ann, bo, office) = (new_garage("ann"), new_garage("bo"), log_in("office"))
    (path, bos_path) = (open_claim(ann), open_claim(bo))
    expect outcome(ann, path, export("before", 100, ["P0301"])) == "awaiting_after"
    expect outcome(ann, path, export("after", 100, at: 60m)) == "counting"
    wait(3h)
    found = export("before", 105, ["P0301"], at: 180m)
    expect outcome(bo, bos_path, found) == "awaiting_after"
    expect status_and_counts(ann, path) == ("sent_back", [0])

    (borrowed, source) = (ann.get("{path}/scans"), bo.get("{bos_path}/scans"))
    for field in ["taken_at", "received_at"] {
      expect borrowed.text_at("scans.2.{field}") == source.text_at("scans.0.{field}")
    }

    expect office.delete(bos_path).status() == 204
    expect outcome(ann, path, export("after", 105, at: 150m)) == "fault_seen_later"
    expect outcome(ann, path, export("after", 105, at: 210m)) == "counting"
  })
}

test "the office reviews a claim's scans, and gets each export as it was sent" with scenarios {
  with_server(() => {
    (ann, office) = (new_garage("ann"), log_in("office"))
    path = repaired_claim(ann)
    sent = export("drive", 104, ["B1a00", "P0301 pending"]) + "# Rough idle\r\n"
    id = upload(ann, path, sent).text_at("id")

    listed = office.get("{path}/scans")
    expect listed.int_at("scans.size") == 3 and listed.text_at("scans.1.stage") == "after"
    expect listed.json_at("scans.2.claimed_codes") == `["P0301"]`
    expect listed.json_at("scans.2.other_codes") == `["B1A00"]`
    expect office.get("{path}/scans/{id}").body == sent
    expect ann.get("{path}/scans/{id}").body == sent
    expect new_garage("bo").get("{path}/scans/{id}").status() == 404
  })
}

test "scans that arrive together are filed in the order of their counts" with scenarios {
  with_server(() => {
    ann = new_garage("ann")
    path = repaired_claim(ann)
    exports: List<Text> = [export("drive", 103), export("drive", 107), export("drive", 107)]
    statuses =
      simulate(only: [], () => tasks.map_index(3, i => upload(ann, path, exports[i]).status()))
    expect statuses[1..].sorted() == [200, 201]

    listed = ann.get("{path}/scans")
    filed = List.filled_by(listed.int_at("scans.size"), i => listed.int_at("scans.{i}.cycles"))
    if statuses[0] == 201 {
      expect filed == [100, 100, 103, 107]
    } else {
      expect statuses[0] == 409 and filed == [100, 100, 107]
    }
  })
}

test "a scan counts as the latest even if the clock was set back before it" with scenarios {
  is_restarted = each(false, true)
  with_server(() => {
    ann = new_garage("ann")
    path = ready_claim(ann)
    if is_restarted { kill() }
    move_clock(-1h)
    if is_restarted { start([]) }
    expect outcome(ann, path, export("drive", 110, ["P0301 pending"])) == "sent_back"
    expect ann.get("{path}/scans").json_at("scans.3.claimed_codes") == `["P0301"]`
  })
}

test "whatever fails, an accepted export is kept and a retry doesn't file it twice" with scenarios {
  set_time_limit(5m)
  with_server(() => {
    ann = new_garage("ann")
    path = repaired_claim(ann)
    sent = export("drive", 104, ["P0301 pending"])
    first = simulate(() => upload(ann, path, sent))
    if first.end is :status(201) {
      expect ann.get("{path}/scans/{first.text_at("id")}").body == sent
    }

    retry = upload(ann, path, sent)
    expect retry.text_at("claim_status") == "sent_back"
    expect ann.get("{path}/scans/{retry.text_at("id")}").body == sent
    expect ann.get("{path}/scans").int_at("scans.size") == 3
  })
}

test "the office verifies a claim once it's ready, and it's then final" with scenarios {
  with_server(() => {
    (ann, office) = (new_garage("ann"), log_in("office"))
    path = repaired_claim(ann)
    expect outcome(ann, path, export("drive", 109)) == "counting"
    expect verify(office, path).text_at("error") == "not_ready"
    expect office.get("/claims?status=ready").int_at("claims.size") == 0

    expect outcome(ann, path, export("drive", 110)) == "ready"
    expect office.get("/claims?status=ready").int_at("claims.size") == 1
    expect verify(ann, path).status() == 403
    expect verify(office, path).text_at("status") == "verified"

    power_loss()
    start([])
    expect ann.get("/claims?status=verified").int_at("claims.size") == 1
    expect verify(office, path).text_at("error") == "already_verified"
    expect office.delete(path).text_at("error") == "already_verified"
    expect outcome(ann, path, export("drive", 111)) == "already_verified"
  })
}

test "of a review and a reappearance at the same time, only one gets through" with scenarios {
  with_server(() => {
    (ann, office) = (new_garage("ann"), log_in("office"))
    path = ready_claim(ann)
    statuses = race_upload(
      () => upload(ann, path, export("drive", 111, ["P0301 pending"])),
      () => verify(office, path),
    )

    ending = (statuses[0], statuses[1], copy ann.get(path).text_at("status"))
    expect ending == (201, 409, "sent_back") or ending == (409, 200, "verified")
  })
}

test "a code that another garage finds sends the claim back too" with scenarios {
  with_server(() => {
    (ann, bo, office) = (new_garage("ann"), new_garage("bo"), log_in("office"))
    (path, van_path, bos_path) =
      (ready_claim(ann), ready_claim(ann, van), open_claim(bo, ["C0035"]))
    expect outcome(bo, bos_path, export("before", 150, ["C0035"])) == "awaiting_after"
    expect ann.get(path).int_at("codes.0.clear_cycles") == 10  // A clear scan isn't Ann's evidence.

    sent = export("after", 151, ["B1000", "P0301 pending"])
    expect outcome(bo, bos_path, sent) == "counting"
    expect ann.get(path).text_at("status") == "sent_back"
    expect ann.get(van_path).text_at("status") == "ready"
    expect verify(office, path).text_at("error") == "not_ready"

    listed = ann.get("{path}/scans")
    expect listed.json_at("scans.3.from_other_claim") == "true" and not listed.contains("B1000")
    export_path = "{path}/scans/{listed.text_at("scans.3.id")}"
    expect ann.get(export_path).status() == 403
    hash = office.get("{path}/scans").text_at("scans.3.sha256")
    expect hash == bo.get("{bos_path}/scans").text_at("scans.1.sha256")
      and not listed.contains(hash)

    // Ann's claim still cites the export.
    expect office.delete(bos_path).status() == 204
    wait(1h)
    expect office.get(export_path).body == sent
  })
}

test "a verified claim stays verified when its code is found later" with scenarios {
  with_server(() => {
    (ann, office) = (new_garage("ann"), log_in("office"))
    path = ready_claim(ann)
    expect verify(office, path).status() == 200
    expect outcome(ann, open_claim(ann), export("before", 900, ["P0301"])) == "awaiting_after"
    expect ann.get(path).text_at("status") == "verified"
  })
}

test "only a verified claim has a page, which shows its codes and scans" with scenarios {
  with_server(() => {
    (ann, office) = (new_garage("<b>ann"), log_in("office"))
    path = ready_claim(ann)
    expect ann.get("{path}/verification").text_at("error") == "not_verified"
    expect outcome(ann, path, export("drive", 112)) == "ready"
    expect verify(office, path).status() == 200
    expect new_garage("bo").get("{path}/verification").status() == 404

    printed = ann.get("{path}/verification")
    expect printed.header("content-type").starts_with("text/html")
    for part in [
      "10 drive cycles after the repair",
      "<dd>{car}</dd>",
      "<dd>2027-03-01 by office</dd>",
      "<tr><td>P0301</td><td>12</td></tr>",
      "<td>Before repair</td><td>2027-03-01</td><td>100</td>\n<td>P0301</td>",
      "<td>After driving</td><td>2027-03-01</td><td>112</td>\n<td>None</td>",
      "<dd>By &lt;b&gt;ann</dd>",
    ] {
      expect printed.body.contains(part)
    }

    expect not printed.body.contains("<b>")
  })
}

test "claims on shared vehicles agree with a clerk's tallies" (actions: clerk.Actions)
    with scenarios {
  set_time_limit(5m)
  with_server(() => clerk.play(actions))
}

test "one scan sends several claims back, each for its own codes, and spares a verified one"
    with scenarios {
  with_server(() => {
    (ann, bo, office) = (new_garage("ann"), new_garage("bo"), log_in("office"))
    paths = [
      open_claim(ann, ["P0301", "P0420"]),
      open_claim(ann, ["P0420", "U0100", "C0035"]),
      open_claim(ann, ["U0100"]),
      open_claim(ann, ["P0420"]),
    ]

    upload_to_each(ann, paths, repair_exports(100, ["P0301", "P0420", "U0100", "C0035"]))
    expect verify(office, paths[3]).status() == 200
    found = export("before", 114, ["B1000", "C0035 pending", "P0420 pending"])
    expect outcome(bo, open_claim(bo, ["B1000"]), found) == "awaiting_after"
    expect status_and_counts(ann, paths[0]) == ("sent_back", [14, 0])
    expect status_and_counts(ann, paths[1]) == ("sent_back", [0, 14, 0])
    expect status_and_counts(ann, paths[2]) == ("ready", [10])
    expect status_and_counts(ann, paths[3]) == ("verified", [10])
    expect ann.get("{paths[1]}/scans").json_at("scans.3.claimed_codes") == `["P0420","C0035"]`
  })
}

test "an export doesn't send back a claim that it was already uploaded to" with scenarios {
  with_server(() => {
    ann = new_garage("ann")
    (path, first) = (repaired_claim(ann), export("before", 100, ["P0301"]))
    expect outcome(ann, open_claim(ann), first) == "awaiting_after"
    expect status_and_counts(ann, path) == ("counting", [0])
    expect outcome(ann, open_claim(ann), first + "# Scanned again") == "awaiting_after"
    expect status_and_counts(ann, path) == ("sent_back", [0])
  })
}

test "of a review and another garage's scan at the same time, the first decides" with scenarios {
  with_server(() => {
    (ann, bo, office) = (new_garage("ann"), new_garage("bo"), log_in("office"))
    (path, bos_path) = (ready_claim(ann), open_claim(bo))
    statuses = race_upload(
      () => upload(bo, bos_path, export("before", 111, ["P0301 pending"])),
      () => verify(office, path),
    )

    expect statuses[0] == 201
    ending = (statuses[1], status_and_counts(ann, path))
    expect ending == (409, ("sent_back", [0])) or ending == (200, ("verified", [10]))
  })
}

fn set_up_customer(name: Str) -> Customer {
  restart_as("{name}-clerk")
  _ = new_garage(name).put(
    "/password",
    json.object()
      .put("password", "{name} password")
      .put("new_password", "{name} password")
      .finish(),
  )
  (garage, spare) = (log_in(name), log_in(name))
  vin = "{name.upper_ascii().replace("I", "1").replace("O", "0").replace("Q", "9")}".pad_end(
    17,
    '7',
  )
  office = log_in("office")
  expect verify(office, ready_claim(garage, vin)).status() == 200
  _ = ready_claim(garage, vin[..16] + "8")
  tool = tool_with(post_key(garage))
  listed = office.get("/office-accounts")
  clerk_id = listed.text_at("accounts.{listed.int_at("accounts.size") - 1}.id")
  Customer {
    people: [garage, tool],
    refused: [(tool, "/* except /claims/:id/scans /login /healthz")],
    staff: [office],
    staff_only: [
      "/garages/*",
      "/office-accounts/*",
      "POST /claims/:id/verification",
      "POST /claims/:id/turn-down",
      "POST /claims/:id/reopen",
      "POST /claims/:id/scans/:scan_id/strike",
      "DELETE /claims/:id",
    ],
    leavers: [
      (spare, spare.new_request("POST", "/logout", "")),
      (log_in("{name}-clerk"), office.new_request("DELETE", "/office-accounts/{clerk_id}", "")),
    ],
  }
}

test "each route keeps garages apart" with scenarios {
  set_time_limit(5m)
  access_test.run(with_server, set_up_customer)
}

test "no sequence of requests breaks a rule" (seed: request_search.Seed) with scenarios {
  set_time_limit(5m)
  request_search.run(with_server, seed, set_up_customer)
}

// Ann has a claim of her own on the car, and goes on with it after each secret.
fn carry_on(ann: TestClient, path: Str) {
  _ = upload(ann, path, export("after", 120))
  _ = upload(ann, path, export("drive", 130))
  _ = verify(log_in("office"), path)
  expect ann.get("{path}/verification").status() == 200
  _ = open_claim(ann)
}

const filtered_lists: List<Text> = [
  "/claims?limit=1",
  "/claims?vin={car}&limit=1",
  "/claims?vin={van}",
  "/claims?status=verified",
  "/claims?status=awaiting_before&limit=1",
]

test "a garage can't tell what another has done with a vehicle that it doesn't scan"
    with scenarios {
  set_time_limit(5m)
  two_worlds.run(with_server, worlds => {
    (ann, bo, office) = (new_garage("ann"), new_garage("bo"), log_in("office"))
    (path, tool) = (repaired_claim(ann), tool_with(post_key(ann)))
    hidden = worlds.secretly(owner: bo, outsiders: [ann, tool, anonymous()], () => {
      _ = post_key(bo)
      bos_path = ready_claim(bo, van)
      verify(office, bos_path)
    })

    hidden_path = "/claims/{hidden.text_at("id")}"
    _ = upload(ann, hidden_path, export("drive", 111, [], van))
    _ = upload(tool, hidden_path, "not an export")
    _ = open_claim(ann, vin: van)
    carry_on(ann, path)
    worlds.also_get(filtered_lists)
  })
}

test "a garage can't tell that its vehicle has other claims, or scans without its codes"
    with scenarios {
  set_time_limit(5m)
  two_worlds.run(with_server, worlds => {
    (ann, bo) = (new_garage("ann"), new_garage("bo"))
    path = repaired_claim(ann)
    _ = worlds.secretly(owner: bo, outsiders: [ann], () => {
      for _ in 1..20 { _ = open_claim(bo) }
      bos_path = open_claim(bo, ["C0035"])
      _ = upload(bo, bos_path, export("before", 105, ["C0035"]))
      upload(bo, bos_path, export("after", 120))  // Ann sends the very same export.
    })

    _ = ann.get(path)
    carry_on(ann, path)
    worlds.also_get(filtered_lists)
  })
}

test "a scan that sends a claim back tells its garage only the times, the count and its own codes"
    with scenarios {
  set_time_limit(5m)
  claimed: List<Text> = ["P0301", "P0420"]
  one = export("before", 105, ["C0035", "P0301", "P0420"], at: 4m)
  other = export("after", 105, ["P0420 pending", "B1000", "P0301 permanent"], at: 4m) + "# Misfire"
  two_worlds.run(with_server, worlds => {
    (ann, bo) = (new_garage("ann"), new_garage("bo"))
    (path, bos_path) = (open_claim(ann, claimed), open_claim(bo, ["C0035"]))
    _ = upload(bo, bos_path, export("before", 100, ["C0035"]))
    _ = upload(ann, path, export("before", 100, ["P0301", "P0420"]))
    _ = upload(ann, path, export("after", 100))
    _ = worlds.secretly_either(
      owner: bo,
      outsiders: [ann],
      () => upload(bo, bos_path, one),
      () => upload(bo, bos_path, other),
    )

    expect ann.get(path).text_at("status") == "sent_back"

    // She can't test a guess at what Bo sent, in this claim or through another.
    expect outcome(ann, path, export("after", 105, at: 4m)) == "counting"
    _ = upload(ann, open_claim(ann, claimed), one)
    _ = ann.get(path)
    _ = upload(ann, path, one)
    carry_on(ann, path)
  })
}

test "a garage can't tell whether a scan that it borrowed was accepted or refused" with scenarios {
  set_time_limit(5m)
  two_worlds.run(with_server, worlds => {
    (ann, bo) = (new_garage("ann"), new_garage("bo"))
    (path, bos_path) = (repaired_claim(ann), open_claim(bo, ["C0035"]))
    _ = worlds.secretly_either(
      owner: bo,
      outsiders: [ann],
      () => upload(bo, bos_path, export("before", 105, ["C0035", "P0301"])),
      () => upload(bo, bos_path, export("drive", 105, ["P0301 pending"])),
    )

    expect ann.get(path).text_at("status") == "sent_back"
    carry_on(ann, path)
  })
}

test "a garage can't tell why a scan that it borrowed was struck, or why another's claim ended"
    with scenarios {
  set_time_limit(5m)
  two_worlds.run(with_server, worlds => {
    (ann, bo, office) = (new_garage("ann"), new_garage("bo"), log_in("office"))
    (path, bos_path) = (repaired_claim(ann), open_claim(bo))
    found = upload(bo, bos_path, export("before", 105, ["P0301"])).text_at("id")
    _ = worlds.secretly(owner: bo, outsiders: [ann], () => turn_down(office, open_claim(bo)))
    expect turn_down(office, bos_path).status() == 200
    _ = worlds.secretly_either(
      owner: bo,
      outsiders: [ann],
      () => strike(office, bos_path, found, "Forged"),
      () => strike(office, bos_path, found, "From another car"),
    )

    expect ann.get("{path}/scans").text_at("scans.2.struck.by") == "office"
    carry_on(ann, path)
    worlds.also_get(["/claims?status=turned_down"])
  })
}

test "a scan that's borrowed late tells its garage no more than one that's borrowed at once"
    with scenarios {
  set_time_limit(5m)
  claimed: List<Text> = ["P0301", "P0420"]
  one = export("before", 105, ["C0035", "P0301", "P0420"], at: 4m)
  other = export("after", 105, ["P0420 pending", "B1000", "P0301 permanent"], at: 4m) + "# Misfire"
  two_worlds.run(with_server, worlds => {
    (ann, bo) = (new_garage("ann"), new_garage("bo"))
    (path, bos_path) = (open_claim(ann, claimed), open_claim(bo, ["C0035"]))
    _ = upload(bo, bos_path, export("before", 100, ["C0035"]))
    _ = upload(ann, path, export("before", 100, ["P0301", "P0420"]))
    _ = upload(ann, path, export("after", 100))
    false_scan = upload(ann, path, export("drive", 101, ["P0301", "P0420"]))
    _ = worlds.secretly_either(
      owner: bo,
      outsiders: [ann],
      () => upload(bo, bos_path, one),
      () => upload(bo, bos_path, other),
    )

    // A right guess at what Bo sent doesn't keep his scan out.
    _ = upload(ann, path, one)
    expect strike(log_in("office"), path, false_scan.text_at("id")).status() == 200
    expect ann.get("{path}/scans").json_at("scans.3.from_other_claim") == "true"
    carry_on(ann, path)
  })
}

test "a reopened claim tells its garage no more than if it had never been turned down"
    with scenarios {
  set_time_limit(5m)
  one = export("before", 105, ["C0035", "P0301"], at: 4m)
  other = export("after", 105, ["B1000", "P0301 permanent"], at: 4m) + "# Misfire"
  two_worlds.run(with_server, worlds => {
    (ann, bo, office) = (new_garage("ann"), new_garage("bo"), log_in("office"))
    (path, bos_path) = (repaired_claim(ann), open_claim(bo, ["C0035"]))
    expect turn_down(office, path).status() == 200
    _ = upload(bo, bos_path, export("before", 100, ["C0035"]))
    _ = worlds.secretly_either(
      owner: bo,
      outsiders: [ann],
      () => {
        _ = upload(bo, bos_path, one)
        _ = upload(bo, bos_path, export("before", 110, ["P0301"]))
        _ = turn_down(office, bos_path)
        reopen(office, bos_path)
      },
      () => upload(bo, bos_path, other),
    )

    expect reopen(office, path).status() == 200
    expect ann.get("{path}/scans").json_at("scans.2.from_other_claim") == "true"
    carry_on(ann, path)
  })
}
