// Scenes in which the office reopens a claim that it turned down.
import tasks
import server/scenarios { power_loss, start, wait }
import ./clients {
  conflict, export, id_at, keep_out, KeptOut, listing, log_in, new_garage, open_claim, outcome,
  post_claim, race_upload, ready_claim, reopen, repaired_claim, send, status_and_counts, strike,
  turn_down, upload, verify, with_server,
}

test "a reopened claim carries on, and its garage reads why, but not on the page" with scenarios {
  with_server(() => {
    (ann, office) = (new_garage("ann"), log_in("office"))
    path = ready_claim(ann)
    expect not ann.get(path).contains("reopened")
    expect turn_down(office, path, "No invoice").status() == 200

    wait(1h)
    reopened = reopen(office, path, "Invoice found")
    expect reopened.status() == 200 and not reopened.contains("turned_down")
    expect reopened.text_at("reopened.by") == "office"
    expect reopened.text_at("reopened.at").starts_with("2027-03-01T10:")
    expect reopened.text_at("reopened.reason") == "Invoice found"
    expect status_and_counts(ann, path) == ("ready", [10]) and ann.get(path).body == reopened.body
    expect ann.get("/claims?status=ready").json_at("claims") == "[{reopened.body}]"
    expect ann.get("/claims?status=turned_down").json_at("claims") == "[]"

    expect verify(office, path).status() == 200
    expect ann.get(path).json_at("reopened") == reopened.json_at("reopened")
    printed = ann.get("{path}/verification")
    expect printed.status() == 200
    expect not printed.contains("No invoice") and not printed.contains("Invoice found")
  })
}

test "a reopened claim takes the export that it refused, and keeps its required cycles"
    with scenarios {
  with_server(() => {
    (ann, office) = (new_garage("ann"), log_in("office"))
    path = repaired_claim(ann)
    _ = send(ann, path, "drive", 104)
    expect turn_down(office, path).status() == 200
    expect outcome(ann, path, export("drive", 110)) == "turned_down"

    power_loss()
    start(["REQUIRED_CYCLES=3"])
    expect reopen(office, path).int_at("required_cycles") == 10
    expect status_and_counts(ann, path) == ("counting", [4])
    expect outcome(ann, path, export("drive", 110)) == "ready"
  })
}

test "a claim is turned down and reopened by turns, and has only the latest decision"
    with scenarios {
  with_server(() => {
    (ann, office) = (new_garage("ann"), log_in("office"))
    path = open_claim(ann)
    expect turn_down(office, path).status() == 200
    expect reopen(office, path).text_at("status") == "awaiting_before"
    expect conflict(reopen(office, path)) == "not_turned_down"

    again = turn_down(office, path, "Still no scan")
    expect again.text_at("turned_down.reason") == "Still no scan" and not again.contains("reopened")
    reopened = reopen(office, path, "One more week")
    expect reopened.status() == 200 and reopened.text_at("reopened.reason") == "One more week"

    power_loss()
    start([])
    expect ann.get(path).body == reopened.body
  })
}

test "a reopened claim keeps every export, and its struck scans stay struck" with scenarios {
  with_server(() => {
    (ann, office) = (new_garage("ann"), log_in("office"))
    path = open_claim(ann)
    exports = [export("before", 100, ["P0301"]), export("after", 100), export("drive", 4180)]
    ids = exports.map(text => copy upload(ann, path, text).text_at("id"))
    expect turn_down(office, path).status() == 200
    expect strike(office, path, ids[2]).status() == 200

    expect reopen(office, path).status() == 200
    expect status_and_counts(ann, path) == ("counting", [0])
    expect listing(ann, path) == "100, 100, 4180 struck"
    for at, id in ids { expect ann.get("{path}/scans/{id}").body == exports[at] }
    expect outcome(ann, path, export("drive", 110, at: 900m)) == "ready"
  })
}

test "a reopened claim takes its place again among the garage's 20 on a vehicle" with scenarios {
  with_server(() => {
    (ann, office) = (new_garage("ann"), log_in("office"))
    paths = List.filled_by(20, _ => open_claim(ann))
    decided = turn_down(office, paths[0])
    expect post_claim(ann).status() == 201
    expect conflict(reopen(office, paths[0])) == "too_many_claims"
    expect ann.get(paths[0]).body == decided.body
    expect conflict(reopen(office, paths[1])) == "not_turned_down"

    expect turn_down(office, paths[1]).status() == 200
    expect post_claim(new_garage("bo")).status() == 201  // That isn't one of Ann's.
    expect reopen(office, paths[0]).status() == 200
    expect conflict(post_claim(ann)) == "too_many_claims"
  })
}

test "of reopening a claim and opening one at the same time, only one gets the last place"
    with scenarios {
  with_server(() => {
    (ann, office) = (new_garage("ann"), log_in("office"))
    paths = List.filled_by(20, _ => open_claim(ann))
    expect turn_down(office, paths[0]).status() == 200
    statuses = simulate(only: [], () => tasks.map_index(2, i => {
      if i == 0 { reopen(office, paths[0]).status() } else { post_claim(ann).status() }
    }))

    expect statuses == [200, 409] or statuses == [409, 201]
  })
}

test "reopening takes the office, a reason of 1 to 2,000 bytes and a claim" with scenarios {
  with_server(() => {
    (ann, bo, office) = (new_garage("ann"), new_garage("bo"), log_in("office"))
    path = open_claim(ann)
    decided = turn_down(office, path)
    expect reopen(ann, path).status() == 403 and reopen(bo, path).status() == 403
    expect reopen(office, path, "").status() == 400
    expect reopen(office, path, "é".repeat(1_000) + ".").status() == 400
    expect ann.get(path).body == decided.body
    expect reopen(office, "/claims/nothing").status() == 404
    expect reopen(office, path, "é".repeat(1_000)).status() == 200
  })
}

test "a reopened claim is sent back by a fault that was found while it was turned down"
    with scenarios {
  bos_ending = each("counting", "verified", "turned_down")
  with_server(() => {
    (ann, bo, office) = (new_garage("ann"), new_garage("bo"), log_in("office"))
    (path, bos_path) = (ready_claim(ann), open_claim(bo, ["C0035"]))
    expect turn_down(office, path).status() == 200
    _ = send(bo, bos_path, "before", 111, ["C0035"])
    found = send(bo, bos_path, "after", 112, ["P0301", "B1000"])
    _ = send(bo, bos_path, "drive", if bos_ending == "verified" { 122 } else { 113 }, ["P0301"])
    if bos_ending == "verified" { expect verify(office, bos_path).status() == 200 }
    if bos_ending == "turned_down" { expect turn_down(office, bos_path).status() == 200 }
    reads = [bos_path, "{bos_path}/scans"]
    bodies = reads.map(read => copy office.get(read).body)

    reopened = reopen(office, path)
    expect reopened.text_at("status") == "sent_back"
      and reopened.text_at("codes.0.seen_in") == found
    expect listing(ann, path) == "100, 100, 110, 112 borrowed"
    expect not ann.get("{path}/scans").contains("B1000")
    expect ann.get("{path}/scans/{found}").status() == 403
    expect conflict(verify(office, path)) == "not_ready"
    expect reads.map(read => copy office.get(read).body) == bodies

    _ = send(ann, path, "after", 130)
    _ = send(ann, path, "drive", 140)
    expect verify(office, path).status() == 200
  })
}

test "a reopened claim doesn't borrow a scan that was struck or deleted meanwhile" with scenarios {
  is_struck = each(false, true)
  with_server(() => {
    (ann, bo, office) = (new_garage("ann"), new_garage("bo"), log_in("office"))
    KeptOut { path, bos_path, at_112, at_115 } = keep_out(ann, bo)
    expect turn_down(office, path).status() == 200
    expect strike(office, path, at_112).status() == 200
    if is_struck {
      expect strike(office, bos_path, at_115).status() == 200
    } else {
      expect office.delete(bos_path).status() == 204
    }

    expect reopen(office, path).text_at("status") == "ready"
    expect listing(ann, path) == "100, 100, 110, 112 struck"
  })
}

test "a reopened claim borrows what a scan kept out that was struck while it was turned down"
    with scenarios {
  with_server(() => {
    (ann, bo, office) = (new_garage("ann"), new_garage("bo"), log_in("office"))
    KeptOut { path, at_112, .. } = keep_out(ann, bo)
    _ = send(ann, path, "after", 116)
    _ = send(ann, path, "drive", 120)
    expect turn_down(office, path).status() == 200
    expect strike(office, path, at_112).status() == 200
    expect status_and_counts(ann, path) == ("turned_down", [20])

    expect reopen(office, path).status() == 200
    expect listing(ann, path) == "100, 100, 110, 112 struck, 115 borrowed, 116, 120"
    expect status_and_counts(ann, path) == ("counting", [4])
  })
}

test "a fault that's found during a reopening is borrowed, whichever comes first" with scenarios {
  with_server(() => {
    (ann, bo, office) = (new_garage("ann"), new_garage("bo"), log_in("office"))
    (path, bos_path) = (ready_claim(ann), open_claim(bo))
    expect turn_down(office, path).status() == 200
    statuses = race_upload(
      () => upload(bo, bos_path, export("before", 115, ["P0301"])),
      () => reopen(office, path),
    )

    expect statuses == [201, 200] and listing(ann, path) == "100, 100, 110, 115 borrowed"
    expect status_and_counts(ann, path) == ("sent_back", [0])
  })
}

test "whatever fails, a reopening and what it borrows are saved together or not at all"
    with scenarios {
  set_time_limit(5m)
  with_server(() => {
    (ann, bo, office) = (new_garage("ann"), new_garage("bo"), log_in("office"))
    KeptOut { path, at_112, .. } = keep_out(ann, bo)
    expect turn_down(office, path).status() == 200
    expect strike(office, path, at_112).status() == 200
    reopened = simulate(() => reopen(office, path))
    ending = (status_and_counts(ann, path), listing(ann, path))
    expect ending == (("sent_back", [0]), "100, 100, 110, 112 struck, 115 borrowed")
      or (reopened.end is not :status(200)
        and ending == (("turned_down", [10]), "100, 100, 110, 112 struck"))
  })
}

test "a claim isn't reopened if the scan that showed its fault has been struck" with scenarios {
  second = each(
    export("after", 101),
    export("before", 101, ["P0301"]),
    export("after", 101, ["P0301", "P0420"]),
  )
  with_server(() => {
    (ann, office) = (new_garage("ann"), log_in("office"))
    path = open_claim(ann, ["P0301", "P0420"])
    first = send(ann, path, "before", 100, ["P0301", "P0420"])
    expect upload(ann, path, second).status() == 201
    _ = send(ann, path, "after", 102)
    expect outcome(ann, path, export("drive", 112)) == "ready"
    expect turn_down(office, path).status() == 200
    struck = strike(office, path, first)
    expect struck.status() == 200

    expect conflict(reopen(office, path)) == "first_scan_struck"
    expect ann.get(path).body == struck.body
    expect conflict(verify(office, path)) == "not_ready"
  })
}

test "a claim whose first scan was struck is reopened if the next shows its fault, or there's none"
    with scenarios {
  is_scanned_twice = each(false, true)
  with_server(() => {
    (ann, office) = (new_garage("ann"), log_in("office"))
    path = open_claim(ann)
    first = send(ann, path, "before", 100, ["P0301"])
    if is_scanned_twice { _ = send(ann, path, "before", 101, ["P0301"]) }
    expect turn_down(office, path).status() == 200
    expect strike(office, path, first).status() == 200

    status = reopen(office, path).text_at("status")
    expect status == if is_scanned_twice { "awaiting_after" } else { "awaiting_before" }
    if not is_scanned_twice {
      expect outcome(ann, path, export("after", 101)) == "before_scan_needed"
      _ = send(ann, path, "before", 101, ["P0301"])
    }

    expect conflict(strike(office, path, id_at(ann, path, 1))) == "first_scan"
    _ = send(ann, path, "after", 101)
    _ = send(ann, path, "drive", 111)
    expect verify(office, path).status() == 200
  })
}
