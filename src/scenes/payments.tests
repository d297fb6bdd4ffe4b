// Scenes about which ready claims the office pays for: each repair once, no count that jumps, and
// none that a rival's competes with.
import tasks
import server/scenarios { TestClient, day }
import ./clients {
  conflict, double_claim, export, id_at, log_in, new_garage, open_claim, outcome, ready_claim,
  reopen, repair_exports, repaired_claim, send, status_and_counts, strike, turn_down, upload,
  upload_to_each, usual_time, van, verify, with_server,
}

// Verifying gets this 409, whose message has this id, and the claim stays ready, with no page.
fn expect_refused(office: TestClient, path: Str, code: Str, id: Str) {
  shown = office.get(path)
  refused = verify(office, path)
  expect conflict(refused) == code and refused.text_at("message").contains(id)
  expect shown.text_at("status") == "ready" and office.get(path).body == shown.body
  expect office.get("{path}/verification").text_at("error") == "not_verified"
}

fn id_of(path: Str) -> Str { path.trim_prefix("/claims/") }

// Verifies the claim while its rival is turned down, and then reopens that.
fn prefer(office: TestClient, path: Str, rival_path: Str) {
  expect verify(office, path).text_at("error") == "competing_claim"
  expect turn_down(office, rival_path).status() == 200
  expect verify(office, path).status() == 200
  expect reopen(office, rival_path).status() == 200
}

test "the same exports in two claims are paid for once, until the fault comes back" with scenarios {
  with_server(() => {
    (ann, bo, office) = (new_garage("ann"), new_garage("bo"), log_in("office"))
    (first, second) = double_claim(ann)
    expect verify(office, first).status() == 200
    expect_refused(office, second, "repair_already_verified", id_of(first))
    expect outcome(ann, second, export("drive", 150, at: 10m)) == "ready"
    expect_refused(office, second, "repair_already_verified", id_of(first))

    // Ann's claim borrows the scan in which Bo finds the fault again.
    bos_path = open_claim(bo)
    found = export("before", 160, ["P0301"], at: 20m)
    expect outcome(bo, bos_path, found) == "awaiting_after"
    expect verify(office, second).text_at("error") == "not_ready"
    expect outcome(ann, second, export("after", 160, at: 21m)) == "counting"
    expect outcome(bo, bos_path, export("after", 160, at: 22m)) == "counting"
    expect outcome(ann, second, export("drive", 170, at: 23m)) == "ready"
    expect outcome(bo, bos_path, export("drive", 170, at: 24m)) == "ready"
    prefer(office, second, bos_path)
    expect_refused(office, bos_path, "repair_already_verified", id_of(second))
  })
}

test "of two garages' claims that share a code and a repair, only the first is verified"
    with scenarios {
  is_bo_first = each(true, false)
  with_server(() => {
    (ann, bo, office) = (new_garage("ann"), new_garage("bo"), log_in("office"))
    (anns_path, bos_path) = (open_claim(ann), open_claim(bo, ["P0301", "C0035"]))
    bos_exports = repair_exports(100, ["P0301", "C0035"])
    for at, text in repair_exports(100) {
      expect upload(ann, anns_path, text).status() == 201
      expect upload(bo, bos_path, bos_exports[at] + "# Bo's own").status() == 201
    }

    (first, second) = if is_bo_first { (bos_path, anns_path) } else { (anns_path, bos_path) }
    prefer(office, first, second)
    expect_refused(office, second, "repair_already_verified", id_of(first))
  })
}

test "claims for different codes are both verified on the same exports" with scenarios {
  with_server(() => {
    (ann, office) = (new_garage("ann"), log_in("office"))
    paths = [open_claim(ann), open_claim(ann, ["C0035"])]
    upload_to_each(ann, paths, repair_exports(100, ["P0301", "C0035"]))
    for path in paths { expect verify(office, path).status() == 200 }
  })
}

test "a fault that comes back at a verified claim's last count is paid for again" with scenarios {
  with_server(() => {
    (ann, office) = (new_garage("ann"), log_in("office"))
    for cycles in [100, 110] {
      path = open_claim(ann)
      upload_to_each(ann, [path], repair_exports(cycles))
      expect verify(office, path).status() == 200
    }
  })
}

test "of two reviews of one repair at the same time, only one gets through" with scenarios {
  with_server(() => {
    (ann, office) = (new_garage("ann"), log_in("office"))
    (first, second) = double_claim(ann)
    paths = [first, second]
    statuses = simulate(only: [], () => tasks.map_index(2, i => verify(office, paths[i]).status()))
    expect statuses.sorted() == [200, 409]
  })
}

test "a turned-down claim blocks no payment, but its scans count" with scenarios {
  with_server(() => {
    (ann, bo, office) = (new_garage("ann"), new_garage("bo"), log_in("office"))
    (path, bos_path) = (ready_claim(ann), open_claim(bo))
    expect turn_down(office, path).status() == 200
    expect outcome(bo, bos_path, export("before", 109, ["P0301"])) == "cycles_went_down"
    expect outcome(bo, bos_path, export("before", 110, ["P0301"])) == "awaiting_after"
    expect status_and_counts(ann, path) == ("turned_down", [0])
    expect ann.get("{path}/scans").int_at("scans.size") == 4
    expect outcome(bo, bos_path, export("after", 110)) == "counting"
    expect outcome(bo, bos_path, export("drive", 120)) == "ready"
    expect verify(office, bos_path).status() == 200
  })
}

test "a struck scan doesn't show that a fault came back, so the double claim is turned down"
    with scenarios {
  with_server(() => {
    (ann, bo, office) = (new_garage("ann"), new_garage("bo"), log_in("office"))
    (paid, path) = double_claim(ann)
    expect verify(office, paid).status() == 200
    found = send(ann, path, "drive", 120, ["P0301"])
    _ = send(ann, path, "after", 120)
    _ = send(ann, path, "drive", 130)
    expect strike(office, path, found).status() == 200
    expect status_and_counts(ann, path) == ("ready", [30])
    expect conflict(verify(office, path)) == "repair_already_verified"

    expect turn_down(office, path, "Paid already").status() == 200
    expect ann.get(path).text_at("turned_down.reason") == "Paid already"
    expect ann.get("/claims?status=turned_down").json_at("claims") == "[{ann.get(path).body}]"
    expect outcome(ann, path, export("drive", 140)) == "turned_down"
    expect conflict(verify(office, path)) == "not_ready"
    bos_path = open_claim(bo)
    expect outcome(bo, bos_path, export("before", 125, ["P0301"])) == "cycles_went_down"
    _ = send(bo, bos_path, "before", 130, ["P0301"])
    expect ann.get("{path}/scans").int_at("scans.size") == 7  // It has borrowed Bo's.
    expect office.delete(path).status() == 204
  })
}

test "reopening a double claim doesn't get its repair paid for twice" with scenarios {
  with_server(() => {
    (ann, office) = (new_garage("ann"), log_in("office"))
    (paid, path) = double_claim(ann)
    expect turn_down(office, path).status() == 200
    expect verify(office, paid).status() == 200
    expect conflict(reopen(office, paid)) == "already_verified"
    expect reopen(office, path).status() == 200
    expect status_and_counts(ann, path) == ("ready", [10])
    expect conflict(verify(office, path)) == "repair_already_verified"
  })
}

test "an absurd count isn't paid for, and the claim goes on once it's struck" with scenarios {
  with_server(() => {
    (ann, office) = (new_garage("ann"), log_in("office"))
    path = repaired_claim(ann)
    absurd = export("drive", 999_999_999, at: 0s).replace("taken 2027", "taken 2020")
    expect outcome(ann, path, absurd) == "ready"
    expect_refused(office, path, "count_too_high", id_at(ann, path, 2))

    expect strike(office, path, id_at(ann, path, 2)).status() == 200
    expect outcome(ann, path, export("drive", 110)) == "ready"
    expect verify(office, path).status() == 200
  })
}

test "a count may rise by 100, and 100 more for each whole day" with scenarios {
  (gap, highest) =
    each((day, 300), (day - 1m, 200), (0s, 200), (-2 * day, 200), (10 * day + 1m, 1_200))
  is_too_high = each(false, true)
  with_server(() => {
    (ann, office) = (new_garage("ann"), log_in("office"))
    path = repaired_claim(ann)
    cycles = if is_too_high { highest + 1 } else { highest }
    driven = export("drive", cycles, at: usual_time("after", 100) + gap)
    expect outcome(ann, path, driven) == "ready"
    if is_too_high {
      expect_refused(office, path, "count_too_high", id_at(ann, path, 2))
    } else {
      expect verify(office, path).status() == 200
    }
  })
}

test "the first jump is named, and each is measured from the previous standing upload"
    with scenarios {
  with_server(() => {
    (ann, office) = (new_garage("ann"), log_in("office"))
    path = open_claim(ann)
    _ = send(ann, path, "before", 0, ["P0301"])
    step = send(ann, path, "before", 100, ["P0301"])
    repaired = send(ann, path, "after", 150)
    _ = send(ann, path, "drive", 250)
    last = send(ann, path, "drive", 351)
    expect_refused(office, path, "count_too_high", last)
    expect strike(office, path, step).status() == 200
    expect_refused(office, path, "count_too_high", repaired)
  })
}

test "a borrowed scan neither makes a jump nor excuses one" with scenarios {
  (found_at, days) = each((250, 1), (190, 0))
  with_server(() => {
    (ann, bo, office) = (new_garage("ann"), new_garage("bo"), log_in("office"))
    path = repaired_claim(ann)
    _ = send(bo, open_claim(bo), "before", found_at, ["P0301"])
    expect status_and_counts(ann, path) == ("sent_back", [0])
    at = days * day + 10h
    repaired = upload(ann, path, export("after", 250, at: at)).text_at("id")
    expect outcome(ann, path, export("drive", 260, at: at + 1m)) == "ready"
    if days == 0 {
      expect_refused(office, path, "count_too_high", repaired)
    } else {
      expect verify(office, path).status() == 200
    }
  })
}

test "a garage isn't paid for a rival's repair, and the office chooses between them"
    with scenarios {
  with_server(() => {
    (ann, bo, office) = (new_garage("ann"), new_garage("bo"), log_in("office"))
    (paid, path) = double_claim(ann)
    expect verify(office, paid).status() == 200
    bos_path = open_claim(bo)
    _ = send(bo, bos_path, "before", 150, ["P0301"])
    _ = send(bo, bos_path, "after", 150)
    _ = send(bo, bos_path, "drive", 160)
    _ = send(ann, path, "after", 160)
    _ = send(ann, path, "drive", 170)
    expect_refused(office, path, "competing_claim", id_of(bos_path))
    expect_refused(office, bos_path, "competing_claim", id_of(path))

    expect turn_down(office, path).status() == 200
    expect verify(office, bos_path).status() == 200
    expect reopen(office, path).text_at("status") == "ready"
    expect_refused(office, path, "repair_already_verified", id_of(bos_path))
  })
}

test "a rival's claim competes only while it's counting or ready" with scenarios {
  (scan_count, status) = each(
    (0, "awaiting_before"),
    (1, "awaiting_after"),
    (2, "counting"),
    (3, "ready"),
    (4, "sent_back"),
  )
  with_server(() => {
    (ann, bo, office) = (new_garage("ann"), new_garage("bo"), log_in("office"))
    (path, bos_path) = (open_claim(ann), open_claim(bo, ["C0035", "P0301"]))
    _ = send(ann, path, "before", 80, ["P0301"])
    exports = [
      export("before", 80, ["P0301", "C0035"]),
      export("after", 80),
      export("drive", 90),
      export("drive", 91, ["C0035"]),
    ]
    upload_to_each(bo, [bos_path], exports[..scan_count])
    _ = send(ann, path, "after", 100)
    _ = send(ann, path, "drive", 110)
    expect bo.get(bos_path).text_at("status") == status
    if status is "counting" | "ready" {
      expect_refused(office, path, "competing_claim", id_of(bos_path))
    } else {
      expect verify(office, path).status() == 200
    }
  })
}

test "the oldest rival is named, and a claim for other codes or another vehicle isn't one"
    with scenarios {
  with_server(() => {
    (ann, bo, office) = (new_garage("ann"), new_garage("bo"), log_in("office"))
    _ = ready_claim(bo, van)
    (other_code, rivals) = (open_claim(bo, ["C0035"]), List.filled_by(3, _ => open_claim(bo)))
    path = open_claim(ann)
    for text in [export("before", 100, ["P0301", "C0035"]), export("after", 100)] {
      upload_to_each(bo, rivals + [other_code], [text])
      expect upload(ann, path, text).status() == 201
    }

    _ = send(bo, rivals[1], "drive", 110)
    _ = send(ann, path, "drive", 110)
    for rival in rivals {
      expect_refused(office, path, "competing_claim", id_of(rival))
      expect turn_down(office, rival).status() == 200
    }

    expect verify(office, path).status() == 200
  })
}

test "a repeated repair is refused first, then a jump, and then a rival" with scenarios {
  with_server(() => {
    (ann, bo, office) = (new_garage("ann"), new_garage("bo"), log_in("office"))
    (paid, path) = double_claim(ann)
    expect verify(office, paid).status() == 200
    bos_path = open_claim(bo)
    jump = send(ann, path, "drive", 250)
    expect conflict(verify(office, path)) == "repair_already_verified"

    _ = send(bo, bos_path, "before", 250, ["P0301"])
    _ = send(bo, bos_path, "after", 250)
    expect conflict(verify(office, path)) == "not_ready"
    _ = send(ann, path, "after", 250)
    _ = send(ann, path, "drive", 260)
    expect_refused(office, path, "count_too_high", jump)
  })
}

test "of two rivals' claims that are reviewed at the same time, neither gets through"
    with scenarios {
  with_server(() => {
    (garages, office) = ([new_garage("ann"), new_garage("bo")], log_in("office"))
    paths = garages.map(garage => open_claim(garage))
    for text in repair_exports(100) {
      for at, garage in garages { expect upload(garage, paths[at], text).status() == 201 }
    }

    refusals = simulate(only: [], () => tasks.map_index(2, i => conflict(verify(office, paths[i]))))
    expect refusals == ["competing_claim", "competing_claim"]
  })
}

test "an absurd first count is verified, and then blocks its vehicle" with scenarios {
  with_server(() => {
    (ann, bo) = (new_garage("ann"), new_garage("bo"))
    path = open_claim(ann)
    upload_to_each(ann, [path], repair_exports(999_999_000))
    expect verify(log_in("office"), path).status() == 200
    true_scan = export("before", 120, ["P0301"], at: usual_time("drive", 999_999_010) + 1m)
    expect conflict(upload(bo, open_claim(bo), true_scan)) == "cycles_went_down"
  })
}
