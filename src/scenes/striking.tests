// Scenes in which the office strikes a scan, and claims borrow what it kept out.
import tasks
import server/scenarios { power_loss, start }
import ./clients {
  conflict, export, id_at, keep_out, KeptOut, listing, log_in, new_garage, open_claim, outcome,
  race_upload, ready_claim, repaired_claim, send, status_and_counts, strike, turn_down, upload,
  verify, with_server,
}

test "a mistyped count is struck, and is kept as evidence" with scenarios {
  with_server(() => {
    (ann, office) = (new_garage("ann"), log_in("office"))
    path = repaired_claim(ann)
    mistyped = send(ann, path, "drive", 4180)
    expect status_and_counts(ann, path) == ("ready", [4080])
    expect outcome(ann, path, export("drive", 108)) == "cycles_went_down"
    expect not ann.get("{path}/scans").contains("struck")

    struck = strike(office, path, mistyped)
    expect struck.status() == 200 and struck.body == ann.get(path).body
    expect status_and_counts(ann, path) == ("counting", [0])
    listed = ann.get("{path}/scans")
    expect listed.int_at("scans.size") == 3 and listed.text_at("scans.2.struck.by") == "office"
    expect listed.text_at("scans.2.struck.reason") == "Mistyped"
    expect ann.get("{path}/scans/{mistyped}").body == export("drive", 4180)
    again = upload(ann, path, export("drive", 4180))
    expect again.status() == 200 and again.text_at("id") == mistyped
    expect again.text_at("claim_status") == "counting"

    expect outcome(ann, path, export("drive", 108)) == "counting"
    expect outcome(ann, path, export("drive", 110)) == "ready"
    expect verify(office, path).status() == 200
    printed = ann.get("{path}/verification").body
    expect printed.contains("<tr><td>P0301</td><td>10</td></tr>")
    expect printed.contains("Struck out</strong></td><td>2027-03-01</td><td>4180</td>")
    expect printed.count("Struck out") == 1 and not printed.contains("Mistyped")

    next = open_claim(ann)
    _ = send(ann, next, "before", 110, ["P0301"])
    _ = send(ann, next, "after", 110)
    _ = send(ann, next, "drive", 120)
    expect verify(office, next).status() == 200
  })
}

test "a rival's false first scan is struck once its claim is turned down" with scenarios {
  with_server(() => {
    (ann, bo, office) = (new_garage("ann"), new_garage("bo"), log_in("office"))
    (path, bos_path) = (ready_claim(ann), open_claim(bo))
    found = send(bo, bos_path, "before", 112, ["P0301"])
    expect ann.get(path).text_at("codes.0.seen_in") == found
    for through in [path, bos_path] {
      expect conflict(strike(office, through, found)) == "first_scan"
    }

    expect turn_down(office, bos_path).status() == 200
    expect status_and_counts(ann, path) == ("sent_back", [0])

    struck = strike(office, path, found, "A false scan")
    expect struck.status() == 200 and not struck.contains("seen_in")
    expect status_and_counts(ann, path) == ("ready", [10])
    decision = bo.get("{bos_path}/scans").json_at("scans.0.struck")
    expect office.get("{path}/scans").json_at("scans.3.struck") == decision
    expect decision.ends_with(`,"reason":"A false scan"}`)
    expect ann.get("{path}/scans").json_at("scans.3.struck")
      == decision.replace(`,"reason":"A false scan"`, "")
    expect verify(office, path).status() == 200
  })
}

test "a deleted claim's first scan is struck through a claim that borrowed it" with scenarios {
  with_server(() => {
    (ann, bo, office) = (new_garage("ann"), new_garage("bo"), log_in("office"))
    (path, bos_path) = (ready_claim(ann), open_claim(bo))
    found = send(bo, bos_path, "before", 112, ["P0301"])
    expect office.delete(bos_path).status() == 204
    expect strike(office, bos_path, found).status() == 404
    expect strike(office, path, found).text_at("status") == "ready"
  })
}

test "striking after-repair scans moves a claim back" with scenarios {
  with_server(() => {
    (ann, office) = (new_garage("ann"), log_in("office"))
    path = repaired_claim(ann)
    _ = send(ann, path, "drive", 105)
    second = send(ann, path, "after", 106)
    expect outcome(ann, path, export("drive", 110)) == "ready"
    expect strike(office, path, id_at(ann, path, 1)).status() == 200
    expect status_and_counts(ann, path) == ("counting", [4])
    expect strike(office, path, second).status() == 200
    expect status_and_counts(ann, path) == ("awaiting_after", [0])
    expect outcome(ann, path, export("drive", 111)) == "after_scan_needed"
  })
}

test "a struck scan no longer refuses an earlier repair" with scenarios {
  with_server(() => {
    (ann, bo, office) = (new_garage("ann"), new_garage("bo"), log_in("office"))
    (path, bos_path) = (open_claim(ann), open_claim(bo, ["C0035"]))
    expect upload(bo, bos_path, export("before", 100, ["C0035"])).status() == 201
    found = upload(bo, bos_path, export("after", 100, ["P0301"], at: 240m)).text_at("id")
    expect upload(ann, path, export("before", 100, ["P0301"], at: 60m)).status() == 201
    expect outcome(ann, path, export("after", 100, at: 120m)) == "fault_seen_later"
    expect strike(office, bos_path, found).status() == 200
    expect outcome(ann, path, export("after", 100, at: 120m)) == "counting"
  })
}

test "each decision is refused for a verified claim, a garage or a repeat, and outlasts a restart"
    with scenarios {
  with_server(() => {
    (ann, bo, office) = (new_garage("ann"), new_garage("bo"), log_in("office"))
    (path, bos_path) = (repaired_claim(ann), open_claim(bo, ["C0035"]))
    _ = send(bo, bos_path, "before", 100, ["C0035"])
    found = send(bo, bos_path, "after", 105, ["P0301"])
    expect status_and_counts(ann, path) == ("sent_back", [0])
    _ = send(ann, path, "after", 106)
    _ = send(ann, path, "drive", 116)
    expect verify(office, path).status() == 200

    expect conflict(strike(office, bos_path, found)) == "already_verified"
    expect conflict(strike(office, path, id_at(ann, path, 0))) == "already_verified"
    expect conflict(turn_down(office, path)) == "already_verified"
    expect strike(bo, bos_path, found).status() == 403 and turn_down(bo, bos_path).status() == 403
    expect strike(office, bos_path, found, "").status() == 400
    expect strike(office, bos_path, found, "x".repeat(2_001)).status() == 400
    expect strike(office, bos_path, "nothing").status() == 404

    driven = send(bo, bos_path, "drive", 120)
    expect strike(office, path, driven).status() == 404
    expect strike(office, bos_path, driven).status() == 200
    expect conflict(strike(office, bos_path, driven)) == "already_struck"
    expect turn_down(office, bos_path).status() == 200
    expect conflict(turn_down(office, bos_path)) == "turned_down"

    reads = [path, "{path}/scans", bos_path, "{bos_path}/scans"]
    bodies = reads.map(read => copy office.get(read).body)
    power_loss()
    start([])
    expect reads.map(read => copy office.get(read).body) == bodies
  })
}

test "a claim borrows the true scan that a struck one kept out" with scenarios {
  with_server(() => {
    (ann, bo, office) = (new_garage("ann"), new_garage("bo"), log_in("office"))
    KeptOut { path, bos_path, at_112, at_115 } = keep_out(ann, bo)
    struck = strike(office, path, at_112)
    expect struck.text_at("status") == "sent_back" and struck.text_at("codes.0.seen_in") == at_115
    expect listing(ann, path) == "100, 100, 110, 112 struck, 115 borrowed"
    expect conflict(verify(office, path)) == "not_ready"
    expect ann.get("{path}/scans/{at_115}").status() == 403
    expect status_and_counts(bo, bos_path) == ("ready", [25])

    expect strike(office, path, at_115).status() == 200
    expect status_and_counts(ann, path) == ("ready", [10])
    expect status_and_counts(bo, bos_path) == ("counting", [0])
  })
}

test "a scan that's borrowed late takes its place in the order that it was accepted"
    with scenarios {
  with_server(() => {
    (ann, bo, office) = (new_garage("ann"), new_garage("bo"), log_in("office"))
    KeptOut { path, at_112, .. } = keep_out(ann, bo)
    _ = send(ann, path, "after", 116)
    _ = send(ann, path, "drive", 120)
    expect strike(office, path, at_112).status() == 200
    expect listing(ann, path) == "100, 100, 110, 112 struck, 115 borrowed, 116, 120"
    expect status_and_counts(ann, path) == ("counting", [4])
  })
}

test "a strike borrows only the scans that stop a count, and none for a turned-down claim"
    with scenarios {
  is_turned_down = each(false, true)
  with_server(() => {
    (ann, bo, office) = (new_garage("ann"), new_garage("bo"), log_in("office"))
    KeptOut { path, bos_path, at_112, .. } = keep_out(ann, bo)
    _ = send(bo, bos_path, "drive", 117, ["P0301"])
    if is_turned_down { expect turn_down(office, path).status() == 200 }
    expect strike(office, path, at_112).status() == 200
    expect listing(ann, path)
      == "100, 100, 110, 112 struck" + if is_turned_down { "" } else { ", 115 borrowed" }
  })
}

test "a struck export still counts as another claim's scan, sent before the strike or after"
    with scenarios {
  is_struck_first = each(false, true)
  with_server(() => {
    (ann, office) = (new_garage("ann"), log_in("office"))
    (path, other) = (ready_claim(ann), open_claim(ann))
    found = send(ann, path, "before", 112, ["P0301"])
    if is_struck_first {
      expect strike(office, path, found).text_at("status") == "ready"
    }

    again = send(ann, other, "before", 112, ["P0301"])
    if not is_struck_first { expect strike(office, path, found).status() == 200 }
    expect listing(ann, path) == "100, 100, 110, 112 struck, 112 borrowed"
    expect listing(ann, other) == "112" and ann.get(path).text_at("codes.0.seen_in") == again
  })
}

test "a claim borrows a deleted claim's scan from the copies that are left, with each one's codes"
    with scenarios {
  with_server(() => {
    (ann, bo, office) = (new_garage("ann"), new_garage("bo"), log_in("office"))
    both: List<Text> = ["P0301", "P0420"]
    paths = [open_claim(ann, both), open_claim(ann, ["P0301"]), open_claim(ann, ["P0420"])]
    for path in paths { _ = send(ann, path, "before", 100, both) }
    _ = send(ann, paths[0], "after", 100)
    false_scan = send(ann, paths[0], "drive", 101, both)
    for path in paths[1..] { _ = send(ann, path, "after", 102) }
    bos_path = open_claim(bo, ["C0035"])
    found = send(bo, bos_path, "before", 105, ["C0035", "P0301", "P0420"])
    expect office.delete(bos_path).status() == 204
    _ = send(bo, open_claim(bo, both), "before", 106, both)  // Both counts have stopped by now.

    struck = strike(office, paths[0], false_scan)
    expect struck.text_at("codes.0.seen_in") == found and struck.text_at("codes.1.seen_in") == found
    expect listing(ann, paths[0]) == "100, 100, 101 struck, 105 borrowed"
  })
}

test "whatever fails, a strike and what it borrows are saved together or not at all"
    with scenarios {
  set_time_limit(5m)
  with_server(() => {
    (ann, bo, office) = (new_garage("ann"), new_garage("bo"), log_in("office"))
    KeptOut { path, at_112, .. } = keep_out(ann, bo)
    struck = simulate(() => strike(office, path, at_112))
    is_saved = listing(ann, path) == "100, 100, 110, 112 struck, 115 borrowed"
    expect is_saved
      or (struck.end is not :status(200) and listing(ann, path) == "100, 100, 110, 112")
    expect status_and_counts(ann, path) == ("sent_back", [0])
  })
}

test "of a review and a strike at the same time, only one gets through" with scenarios {
  with_server(() => {
    (ann, office) = (new_garage("ann"), log_in("office"))
    path = ready_claim(ann)
    driven = id_at(ann, path, 2)
    statuses = simulate(only: [], () => tasks.map_index(2, i => {
      if i == 0 { verify(office, path).status() } else { strike(office, path, driven).status() }
    }))

    ending = (statuses[0], statuses[1], status_and_counts(ann, path))
    expect ending == (200, 409, ("verified", [10])) or ending == (409, 200, ("counting", [0]))
  })
}

test "a true scan that arrives during a strike is borrowed, whichever comes first" with scenarios {
  with_server(() => {
    (ann, bo, office) = (new_garage("ann"), new_garage("bo"), log_in("office"))
    (path, bos_path) = (ready_claim(ann), open_claim(bo))
    false_scan = send(ann, path, "drive", 112, ["P0301"])
    statuses = race_upload(
      () => upload(bo, bos_path, export("before", 115, ["P0301"])),
      () => strike(office, path, false_scan),
    )

    expect statuses == [201, 200]
    expect listing(ann, path) == "100, 100, 110, 112 struck, 115 borrowed"
  })
}
