// Scenes in which the office turns a claim down, strikes a scan or reopens a claim.
import tasks
import server/scenarios { TestClient, power_loss, start, wait }
import ./clients {
  double_claim, upload_to_each, race_upload, conflict, export, id_at, listing, send, log_in,
  new_garage, open_claim, outcome, post_claim, ready_claim, reopen, repaired_claim,
  status_and_counts, strike, turn_down, upload, verify, with_server,
}

test "the office turns a claim down at any status, and its garage reads why" with scenarios {
  scan_count = each(0..=4)
  exports: List<Text> = [
    export("before", 100, ["P0301"]),
    export("after", 100),
    export("drive", 110),
    export("drive", 111, ["P0301 pending"]),
  ]

  with_server(() => {
    (ann, office) = (new_garage("ann"), log_in("office"))
    path = open_claim(ann)
    upload_to_each(ann, [path], exports[..scan_count])
    expect not ann.get(path).contains("turned_down")
    expect not ann.get("/claims").contains("turned_down")

    wait(1h)
    decided = turn_down(office, path, "Not covered")
    expect decided.status() == 200 and decided.text_at("status") == "turned_down"
    expect decided.text_at("turned_down.by") == "office"
    expect decided.text_at("turned_down.at").starts_with("2027-03-01T10:")
    expect decided.text_at("turned_down.reason") == "Not covered"

    power_loss()
    start([])
    expect ann.get(path).body == decided.body
    expect ann.get("/claims?status=turned_down").json_at("claims") == "[{decided.body}]"
    expect conflict(turn_down(office, path)) == "turned_down"
    expect conflict(verify(office, path)) == "not_ready"
    expect outcome(ann, path, export("after", 120)) == "turned_down"
    for text in exports[..scan_count] { expect upload(ann, path, text).status() == 200 }
    expect office.delete(path).status() == 204
  })
}

test "turning down takes the office, a reason of 1 to 2,000 bytes and an unverified claim"
    with scenarios {
  with_server(() => {
    (ann, office) = (new_garage("ann"), log_in("office"))
    (paid, path) = (ready_claim(ann), open_claim(ann))
    expect verify(office, paid).status() == 200
    expect conflict(turn_down(office, paid)) == "already_verified"
    expect turn_down(ann, path).status() == 403
    expect turn_down(office, "/claims/nothing").status() == 404
    expect turn_down(office, path, "").status() == 400
    expect turn_down(office, path, "é".repeat(1_000) + ".").status() == 400
    expect turn_down(office, path, "é".repeat(1_000)).status() == 200
  })
}

test "turning a claim down frees its place among the garage's 20 on a vehicle" with scenarios {
  with_server(() => {
    ann = new_garage("ann")
    paths = List.filled_by(20, _ => open_claim(ann))
    expect conflict(post_claim(ann)) == "too_many_claims"
    expect turn_down(log_in("office"), paths[0]).status() == 200
    expect post_claim(ann).status() == 201
    expect conflict(post_claim(ann)) == "too_many_claims"
  })
}

test "of verifying a claim and turning it down at the same time, only one gets through"
    with scenarios {
  with_server(() => {
    (ann, office) = (new_garage("ann"), log_in("office"))
    path = ready_claim(ann)
    statuses = simulate(only: [], () => tasks.map_index(2, i => {
      if i == 0 { verify(office, path).status() } else { turn_down(office, path).status() }
    }))

    ending = (statuses[0], statuses[1], copy ann.get(path).text_at("status"))
    expect ending == (200, 409, "verified") or ending == (409, 200, "turned_down")
  })
}

test "a mistyped count is struck, and is kept as evidence" with scenarios {
  with_server(() => {
    (ann, office) = (new_garage("ann"), log_in("office"))
    path = repaired_claim(ann)
    mistyped = send(ann, path, "drive", 4180)
    expect status_and_counts(ann, path) == ("ready", [4080])
    expect outcome(ann, path, export("drive", 108)) == "cycles_went_down"
    expect not ann.get("{path}/scans").contains("struck")

    struck = strike(office, path, mistyped)
    expect struck.status() == 200 and struck.body == ann.get(path).body
    expect status_and_counts(ann, path) == ("counting", [0])
    listed = ann.get("{path}/scans")
    expect listed.int_at("scans.size") == 3 and listed.text_at("scans.2.struck.by") == "office"
    expect listed.text_at("scans.2.struck.reason") == "Mistyped"
    expect ann.get("{path}/scans/{mistyped}").body == export("drive", 4180)
    again = upload(ann, path, export("drive", 4180))
    expect again.status() == 200 and again.text_at("id") == mistyped
    expect again.text_at("claim_status") == "counting"

    expect outcome(ann, path, export("drive", 108)) == "counting"
    expect outcome(ann, path, export("drive", 110)) == "ready"
    expect verify(office, path).status() == 200
    printed = ann.get("{path}/verification").body
    expect printed.contains("<tr><td>P0301</td><td>10</td></tr>")
    expect printed.contains("Struck out</strong></td><td>2027-03-01</td><td>4180</td>")
    expect printed.count("Struck out") == 1 and not printed.contains("Mistyped")

    next = open_claim(ann)
    _ = send(ann, next, "before", 110, ["P0301"])
    _ = send(ann, next, "after", 110)
    _ = send(ann, next, "drive", 120)
    expect verify(office, next).status() == 200
  })
}

test "a rival's false first scan is struck once its claim is turned down" with scenarios {
  with_server(() => {
    (ann, bo, office) = (new_garage("ann"), new_garage("bo"), log_in("office"))
    (path, bos_path) = (ready_claim(ann), open_claim(bo))
    found = send(bo, bos_path, "before", 112, ["P0301"])
    expect ann.get(path).text_at("codes.0.seen_in") == found
    for through in [path, bos_path] {
      expect conflict(strike(office, through, found)) == "first_scan"
    }

    expect turn_down(office, bos_path).status() == 200
    expect status_and_counts(ann, path) == ("sent_back", [0])

    struck = strike(office, path, found, "A false scan")
    expect struck.status() == 200 and not struck.contains("seen_in")
    expect status_and_counts(ann, path) == ("ready", [10])
    decision = bo.get("{bos_path}/scans").json_at("scans.0.struck")
    expect office.get("{path}/scans").json_at("scans.3.struck") == decision
    expect decision.ends_with(`,"reason":"A false scan"}`)
    expect ann.get("{path}/scans").json_at("scans.3.struck")
      == decision.replace(`,"reason":"A false scan"`, "")
    expect verify(office, path).status() == 200
  })
}

test "a deleted claim's first scan is struck through a claim that borrowed it" with scenarios {
  with_server(() => {
    (ann, bo, office) = (new_garage("ann"), new_garage("bo"), log_in("office"))
    (path, bos_path) = (ready_claim(ann), open_claim(bo))
    found = send(bo, bos_path, "before", 112, ["P0301"])
    expect office.delete(bos_path).status() == 204
    expect strike(office, bos_path, found).status() == 404
    expect strike(office, path, found).text_at("status") == "ready"
  })
}

test "striking after-repair scans moves a claim back" with scenarios {
  with_server(() => {
    (ann, office) = (new_garage("ann"), log_in("office"))
    path = repaired_claim(ann)
    _ = send(ann, path, "drive", 105)
    second = send(ann, path, "after", 106)
    expect outcome(ann, path, export("drive", 110)) == "ready"
    expect strike(office, path, id_at(ann, path, 1)).status() == 200
    expect status_and_counts(ann, path) == ("counting", [4])
    expect strike(office, path, second).status() == 200
    expect status_and_counts(ann, path) == ("awaiting_after", [0])
    expect outcome(ann, path, export("drive", 111)) == "after_scan_needed"
  })
}

test "a struck scan no longer refuses an earlier repair" with scenarios {
  with_server(() => {
    (ann, bo, office) = (new_garage("ann"), new_garage("bo"), log_in("office"))
    (path, bos_path) = (open_claim(ann), open_claim(bo, ["C0035"]))
    expect upload(bo, bos_path, export("before", 100, ["C0035"])).status() == 201
    found = upload(bo, bos_path, export("after", 100, ["P0301"], at: 240m)).text_at("id")
    expect upload(ann, path, export("before", 100, ["P0301"], at: 60m)).status() == 201
    expect outcome(ann, path, export("after", 100, at: 120m)) == "fault_seen_later"
    expect strike(office, bos_path, found).status() == 200
    expect outcome(ann, path, export("after", 100, at: 120m)) == "counting"
  })
}

test "each decision is refused for a verified claim, a garage or a repeat, and outlasts a restart"
    with scenarios {
  with_server(() => {
    (ann, bo, office) = (new_garage("ann"), new_garage("bo"), log_in("office"))
    (path, bos_path) = (repaired_claim(ann), open_claim(bo, ["C0035"]))
    _ = send(bo, bos_path, "before", 100, ["C0035"])
    found = send(bo, bos_path, "after", 105, ["P0301"])
    expect status_and_counts(ann, path) == ("sent_back", [0])
    _ = send(ann, path, "after", 106)
    _ = send(ann, path, "drive", 116)
    expect verify(office, path).status() == 200

    expect conflict(strike(office, bos_path, found)) == "already_verified"
    expect conflict(strike(office, path, id_at(ann, path, 0))) == "already_verified"
    expect conflict(turn_down(office, path)) == "already_verified"
    expect strike(bo, bos_path, found).status() == 403 and turn_down(bo, bos_path).status() == 403
    expect strike(office, bos_path, found, "").status() == 400
    expect strike(office, bos_path, found, "x".repeat(2_001)).status() == 400
    expect strike(office, bos_path, "nothing").status() == 404

    driven = send(bo, bos_path, "drive", 120)
    expect strike(office, path, driven).status() == 404
    expect strike(office, bos_path, driven).status() == 200
    expect conflict(strike(office, bos_path, driven)) == "already_struck"
    expect turn_down(office, bos_path).status() == 200
    expect conflict(turn_down(office, bos_path)) == "turned_down"

    reads = [path, "{path}/scans", bos_path, "{bos_path}/scans"]
    bodies = reads.map(read => copy office.get(read).body)
    power_loss()
    start([])
    expect reads.map(read => copy office.get(read).body) == bodies
  })
}

// Ann's drive 112 has sent her claim back, so it hasn't borrowed Bo's drive 115. Both show P0301.
data KeptOut { path: Text, bos_path: Text, at_112: Text, at_115: Text }

fn keep_out(ann: TestClient, bo: TestClient) -> KeptOut {
  bos_path = open_claim(bo, ["C0035"])
  _ = send(bo, bos_path, "before", 90, ["C0035"])
  _ = send(bo, bos_path, "after", 90)
  path = ready_claim(ann)
  at_112 = send(ann, path, "drive", 112, ["P0301"])
  at_115 = send(bo, bos_path, "drive", 115, ["P0301"])
  expect listing(ann, path) == "100, 100, 110, 112"
  KeptOut { path, bos_path, at_112, at_115 }
}

test "a claim borrows the true scan that a struck one kept out" with scenarios {
  with_server(() => {
    (ann, bo, office) = (new_garage("ann"), new_garage("bo"), log_in("office"))
    KeptOut { path, bos_path, at_112, at_115 } = keep_out(ann, bo)
    struck = strike(office, path, at_112)
    expect struck.text_at("status") == "sent_back" and struck.text_at("codes.0.seen_in") == at_115
    expect listing(ann, path) == "100, 100, 110, 112 struck, 115 borrowed"
    expect conflict(verify(office, path)) == "not_ready"
    expect ann.get("{path}/scans/{at_115}").status() == 403
    expect status_and_counts(bo, bos_path) == ("ready", [25])

    expect strike(office, path, at_115).status() == 200
    expect status_and_counts(ann, path) == ("ready", [10])
    expect status_and_counts(bo, bos_path) == ("counting", [0])
  })
}

test "a scan that's borrowed late takes its place in the order that it was accepted"
    with scenarios {
  with_server(() => {
    (ann, bo, office) = (new_garage("ann"), new_garage("bo"), log_in("office"))
    KeptOut { path, at_112, .. } = keep_out(ann, bo)
    _ = send(ann, path, "after", 116)
    _ = send(ann, path, "drive", 120)
    expect strike(office, path, at_112).status() == 200
    expect listing(ann, path) == "100, 100, 110, 112 struck, 115 borrowed, 116, 120"
    expect status_and_counts(ann, path) == ("counting", [4])
  })
}

test "a strike borrows only the scans that stop a count, and none for a turned-down claim"
    with scenarios {
  is_turned_down = each(false, true)
  with_server(() => {
    (ann, bo, office) = (new_garage("ann"), new_garage("bo"), log_in("office"))
    KeptOut { path, bos_path, at_112, .. } = keep_out(ann, bo)
    _ = send(bo, bos_path, "drive", 117, ["P0301"])
    if is_turned_down { expect turn_down(office, path).status() == 200 }
    expect strike(office, path, at_112).status() == 200
    expect listing(ann, path)
      == "100, 100, 110, 112 struck" + if is_turned_down { "" } else { ", 115 borrowed" }
  })
}

test "a struck export still counts as another claim's scan, sent before the strike or after"
    with scenarios {
  is_struck_first = each(false, true)
  with_server(() => {
    (ann, office) = (new_garage("ann"), log_in("office"))
    (path, other) = (ready_claim(ann), open_claim(ann))
    found = send(ann, path, "before", 112, ["P0301"])
    if is_struck_first {
      expect strike(office, path, found).text_at("status") == "ready"
    }

    again = send(ann, other, "before", 112, ["P0301"])
    if not is_struck_first { expect strike(office, path, found).status() == 200 }
    expect listing(ann, path) == "100, 100, 110, 112 struck, 112 borrowed"
    expect listing(ann, other) == "112" and ann.get(path).text_at("codes.0.seen_in") == again
  })
}

test "a claim borrows a deleted claim's scan from the copies that are left, with each one's codes"
    with scenarios {
  with_server(() => {
    (ann, bo, office) = (new_garage("ann"), new_garage("bo"), log_in("office"))
    both: List<Text> = ["P0301", "P0420"]
    paths = [open_claim(ann, both), open_claim(ann, ["P0301"]), open_claim(ann, ["P0420"])]
    for path in paths { _ = send(ann, path, "before", 100, both) }
    _ = send(ann, paths[0], "after", 100)
    false_scan = send(ann, paths[0], "drive", 101, both)
    for path in paths[1..] { _ = send(ann, path, "after", 102) }
    bos_path = open_claim(bo, ["C0035"])
    found = send(bo, bos_path, "before", 105, ["C0035", "P0301", "P0420"])
    expect office.delete(bos_path).status() == 204
    _ = send(bo, open_claim(bo, both), "before", 106, both)  // Both counts have stopped by now.

    struck = strike(office, paths[0], false_scan)
    expect struck.text_at("codes.0.seen_in") == found and struck.text_at("codes.1.seen_in") == found
    expect listing(ann, paths[0]) == "100, 100, 101 struck, 105 borrowed"
  })
}

test "whatever fails, a strike and what it borrows are saved together or not at all"
    with scenarios {
  set_time_limit(5m)
  with_server(() => {
    (ann, bo, office) = (new_garage("ann"), new_garage("bo"), log_in("office"))
    KeptOut { path, at_112, .. } = keep_out(ann, bo)
    struck = simulate(() => strike(office, path, at_112))
    is_saved = listing(ann, path) == "100, 100, 110, 112 struck, 115 borrowed"
    expect is_saved
      or (struck.end is not :status(200) and listing(ann, path) == "100, 100, 110, 112")
    expect status_and_counts(ann, path) == ("sent_back", [0])
  })
}

test "of a review and a strike at the same time, only one gets through" with scenarios {
  with_server(() => {
    (ann, office) = (new_garage("ann"), log_in("office"))
    path = ready_claim(ann)
    driven = id_at(ann, path, 2)
    statuses = simulate(only: [], () => tasks.map_index(2, i => {
      if i == 0 { verify(office, path).status() } else { strike(office, path, driven).status() }
    }))

    ending = (statuses[0], statuses[1], status_and_counts(ann, path))
    expect ending == (200, 409, ("verified", [10])) or ending == (409, 200, ("counting", [0]))
  })
}

test "a true scan that arrives during a strike is borrowed, whichever comes first" with scenarios {
  with_server(() => {
    (ann, bo, office) = (new_garage("ann"), new_garage("bo"), log_in("office"))
    (path, bos_path) = (ready_claim(ann), open_claim(bo))
    false_scan = send(ann, path, "drive", 112, ["P0301"])
    statuses = race_upload(
      () => upload(bo, bos_path, export("before", 115, ["P0301"])),
      () => strike(office, path, false_scan),
    )

    expect statuses == [201, 200]
    expect listing(ann, path) == "100, 100, 110, 112 struck, 115 borrowed"
  })
}

test "a reopened claim carries on, and its garage reads why, but not on the page" with scenarios {
  with_server(() => {
    (ann, office) = (new_garage("ann"), log_in("office"))
    path = ready_claim(ann)
    expect not ann.get(path).contains("reopened")
    expect turn_down(office, path, "No invoice").status() == 200

    wait(1h)
    reopened = reopen(office, path, "Invoice found")
    expect reopened.status() == 200 and not reopened.contains("turned_down")
    expect reopened.text_at("reopened.by") == "office"
    expect reopened.text_at("reopened.at").starts_with("2027-03-01T10:")
    expect reopened.text_at("reopened.reason") == "Invoice found"
    expect status_and_counts(ann, path) == ("ready", [10]) and ann.get(path).body == reopened.body
    expect ann.get("/claims?status=ready").json_at("claims") == "[{reopened.body}]"
    expect ann.get("/claims?status=turned_down").json_at("claims") == "[]"

    expect verify(office, path).status() == 200
    expect ann.get(path).json_at("reopened") == reopened.json_at("reopened")
    printed = ann.get("{path}/verification")
    expect printed.status() == 200
    expect not printed.contains("No invoice") and not printed.contains("Invoice found")
  })
}

test "a reopened claim takes the export that it refused, and keeps its required cycles"
    with scenarios {
  with_server(() => {
    (ann, office) = (new_garage("ann"), log_in("office"))
    path = repaired_claim(ann)
    _ = send(ann, path, "drive", 104)
    expect turn_down(office, path).status() == 200
    expect outcome(ann, path, export("drive", 110)) == "turned_down"

    power_loss()
    start(["REQUIRED_CYCLES=3"])
    expect reopen(office, path).int_at("required_cycles") == 10
    expect status_and_counts(ann, path) == ("counting", [4])
    expect outcome(ann, path, export("drive", 110)) == "ready"
  })
}

test "a claim is turned down and reopened by turns, and has only the latest decision"
    with scenarios {
  with_server(() => {
    (ann, office) = (new_garage("ann"), log_in("office"))
    path = open_claim(ann)
    expect turn_down(office, path).status() == 200
    expect reopen(office, path).text_at("status") == "awaiting_before"
    expect conflict(reopen(office, path)) == "not_turned_down"

    again = turn_down(office, path, "Still no scan")
    expect again.text_at("turned_down.reason") == "Still no scan" and not again.contains("reopened")
    reopened = reopen(office, path, "One more week")
    expect reopened.status() == 200 and reopened.text_at("reopened.reason") == "One more week"

    power_loss()
    start([])
    expect ann.get(path).body == reopened.body
  })
}

test "a reopened claim keeps every export, and its struck scans stay struck" with scenarios {
  with_server(() => {
    (ann, office) = (new_garage("ann"), log_in("office"))
    path = open_claim(ann)
    exports = [export("before", 100, ["P0301"]), export("after", 100), export("drive", 4180)]
    ids = exports.map(text => copy upload(ann, path, text).text_at("id"))
    expect turn_down(office, path).status() == 200
    expect strike(office, path, ids[2]).status() == 200

    expect reopen(office, path).status() == 200
    expect status_and_counts(ann, path) == ("counting", [0])
    expect listing(ann, path) == "100, 100, 4180 struck"
    for at, id in ids { expect ann.get("{path}/scans/{id}").body == exports[at] }
    expect outcome(ann, path, export("drive", 110, at: 900m)) == "ready"
  })
}

test "a reopened claim takes its place again among the garage's 20 on a vehicle" with scenarios {
  with_server(() => {
    (ann, office) = (new_garage("ann"), log_in("office"))
    paths = List.filled_by(20, _ => open_claim(ann))
    decided = turn_down(office, paths[0])
    expect post_claim(ann).status() == 201
    expect conflict(reopen(office, paths[0])) == "too_many_claims"
    expect ann.get(paths[0]).body == decided.body
    expect conflict(reopen(office, paths[1])) == "not_turned_down"

    expect turn_down(office, paths[1]).status() == 200
    expect post_claim(new_garage("bo")).status() == 201  // That isn't one of Ann's.
    expect reopen(office, paths[0]).status() == 200
    expect conflict(post_claim(ann)) == "too_many_claims"
  })
}

test "of reopening a claim and opening one at the same time, only one gets the last place"
    with scenarios {
  with_server(() => {
    (ann, office) = (new_garage("ann"), log_in("office"))
    paths = List.filled_by(20, _ => open_claim(ann))
    expect turn_down(office, paths[0]).status() == 200
    statuses = simulate(only: [], () => tasks.map_index(2, i => {
      if i == 0 { reopen(office, paths[0]).status() } else { post_claim(ann).status() }
    }))

    expect statuses == [200, 409] or statuses == [409, 201]
  })
}

test "reopening takes the office, a reason of 1 to 2,000 bytes and a claim" with scenarios {
  with_server(() => {
    (ann, bo, office) = (new_garage("ann"), new_garage("bo"), log_in("office"))
    path = open_claim(ann)
    decided = turn_down(office, path)
    expect reopen(ann, path).status() == 403 and reopen(bo, path).status() == 403
    expect reopen(office, path, "").status() == 400
    expect reopen(office, path, "é".repeat(1_000) + ".").status() == 400
    expect ann.get(path).body == decided.body
    expect reopen(office, "/claims/nothing").status() == 404
    expect reopen(office, path, "é".repeat(1_000)).status() == 200
  })
}

test "a reopened claim is sent back by a fault that was found while it was turned down"
    with scenarios {
  bos_ending = each("counting", "verified", "turned_down")
  with_server(() => {
    (ann, bo, office) = (new_garage("ann"), new_garage("bo"), log_in("office"))
    (path, bos_path) = (ready_claim(ann), open_claim(bo, ["C0035"]))
    expect turn_down(office, path).status() == 200
    _ = send(bo, bos_path, "before", 111, ["C0035"])
    found = send(bo, bos_path, "after", 112, ["P0301", "B1000"])
    _ = send(bo, bos_path, "drive", if bos_ending == "verified" { 122 } else { 113 }, ["P0301"])
    if bos_ending == "verified" { expect verify(office, bos_path).status() == 200 }
    if bos_ending == "turned_down" { expect turn_down(office, bos_path).status() == 200 }
    reads = [bos_path, "{bos_path}/scans"]
    bodies = reads.map(read => copy office.get(read).body)

    reopened = reopen(office, path)
    expect reopened.text_at("status") == "sent_back"
      and reopened.text_at("codes.0.seen_in") == found
    expect listing(ann, path) == "100, 100, 110, 112 borrowed"
    expect not ann.get("{path}/scans").contains("B1000")
    expect ann.get("{path}/scans/{found}").status() == 403
    expect conflict(verify(office, path)) == "not_ready"
    expect reads.map(read => copy office.get(read).body) == bodies

    _ = send(ann, path, "after", 130)
    _ = send(ann, path, "drive", 140)
    expect verify(office, path).status() == 200
  })
}

test "a reopened claim doesn't borrow a scan that was struck or deleted meanwhile" with scenarios {
  is_struck = each(false, true)
  with_server(() => {
    (ann, bo, office) = (new_garage("ann"), new_garage("bo"), log_in("office"))
    KeptOut { path, bos_path, at_112, at_115 } = keep_out(ann, bo)
    expect turn_down(office, path).status() == 200
    expect strike(office, path, at_112).status() == 200
    if is_struck {
      expect strike(office, bos_path, at_115).status() == 200
    } else {
      expect office.delete(bos_path).status() == 204
    }

    expect reopen(office, path).text_at("status") == "ready"
    expect listing(ann, path) == "100, 100, 110, 112 struck"
  })
}

test "a turned-down claim keeps a fault that was found in a claim that's then deleted"
    with scenarios {
  with_server(() => {
    (ann, bo, office) = (new_garage("ann"), new_garage("bo"), log_in("office"))
    (path, bos_path) = (ready_claim(ann), open_claim(bo))
    expect turn_down(office, path).status() == 200
    found = send(bo, bos_path, "before", 115, ["P0301"])
    expect status_and_counts(ann, path) == ("turned_down", [0])
    expect listing(ann, path) == "100, 100, 110, 115 borrowed"

    expect office.delete(bos_path).status() == 204
    wait(1h)
    expect office.get("{path}/scans/{found}").body == export("before", 115, ["P0301"])
    expect reopen(office, path).text_at("status") == "sent_back"
  })
}

test "a reopened claim borrows what a scan kept out that was struck while it was turned down"
    with scenarios {
  with_server(() => {
    (ann, bo, office) = (new_garage("ann"), new_garage("bo"), log_in("office"))
    KeptOut { path, at_112, .. } = keep_out(ann, bo)
    _ = send(ann, path, "after", 116)
    _ = send(ann, path, "drive", 120)
    expect turn_down(office, path).status() == 200
    expect strike(office, path, at_112).status() == 200
    expect status_and_counts(ann, path) == ("turned_down", [20])

    expect reopen(office, path).status() == 200
    expect listing(ann, path) == "100, 100, 110, 112 struck, 115 borrowed, 116, 120"
    expect status_and_counts(ann, path) == ("counting", [4])
  })
}

test "a fault that's found during a reopening is borrowed, whichever comes first" with scenarios {
  with_server(() => {
    (ann, bo, office) = (new_garage("ann"), new_garage("bo"), log_in("office"))
    (path, bos_path) = (ready_claim(ann), open_claim(bo))
    expect turn_down(office, path).status() == 200
    statuses = race_upload(
      () => upload(bo, bos_path, export("before", 115, ["P0301"])),
      () => reopen(office, path),
    )

    expect statuses == [201, 200] and listing(ann, path) == "100, 100, 110, 115 borrowed"
    expect status_and_counts(ann, path) == ("sent_back", [0])
  })
}

test "whatever fails, a reopening and what it borrows are saved together or not at all"
    with scenarios {
  set_time_limit(5m)
  with_server(() => {
    (ann, bo, office) = (new_garage("ann"), new_garage("bo"), log_in("office"))
    KeptOut { path, at_112, .. } = keep_out(ann, bo)
    expect turn_down(office, path).status() == 200
    expect strike(office, path, at_112).status() == 200
    reopened = simulate(() => reopen(office, path))
    ending = (status_and_counts(ann, path), listing(ann, path))
    expect ending == (("sent_back", [0]), "100, 100, 110, 112 struck, 115 borrowed")
      or (reopened.end is not :status(200)
        and ending == (("turned_down", [10]), "100, 100, 110, 112 struck"))
  })
}

test "a claim isn't reopened if the scan that showed its fault has been struck" with scenarios {
  second = each(
    export("after", 101),
    export("before", 101, ["P0301"]),
    export("after", 101, ["P0301", "P0420"]),
  )
  with_server(() => {
    (ann, office) = (new_garage("ann"), log_in("office"))
    path = open_claim(ann, ["P0301", "P0420"])
    first = send(ann, path, "before", 100, ["P0301", "P0420"])
    expect upload(ann, path, second).status() == 201
    _ = send(ann, path, "after", 102)
    expect outcome(ann, path, export("drive", 112)) == "ready"
    expect turn_down(office, path).status() == 200
    struck = strike(office, path, first)
    expect struck.status() == 200

    expect conflict(reopen(office, path)) == "first_scan_struck"
    expect ann.get(path).body == struck.body
    expect conflict(verify(office, path)) == "not_ready"
  })
}

test "a claim whose first scan was struck is reopened if the next shows its fault, or there's none"
    with scenarios {
  is_scanned_twice = each(false, true)
  with_server(() => {
    (ann, office) = (new_garage("ann"), log_in("office"))
    path = open_claim(ann)
    first = send(ann, path, "before", 100, ["P0301"])
    if is_scanned_twice { _ = send(ann, path, "before", 101, ["P0301"]) }
    expect turn_down(office, path).status() == 200
    expect strike(office, path, first).status() == 200

    status = reopen(office, path).text_at("status")
    expect status == if is_scanned_twice { "awaiting_after" } else { "awaiting_before" }
    if not is_scanned_twice {
      expect outcome(ann, path, export("after", 101)) == "before_scan_needed"
      _ = send(ann, path, "before", 101, ["P0301"])
    }

    expect conflict(strike(office, path, id_at(ann, path, 1))) == "first_scan"
    _ = send(ann, path, "after", 101)
    _ = send(ann, path, "drive", 111)
    expect verify(office, path).status() == 200
  })
}
