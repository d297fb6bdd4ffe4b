// Scenes in which a claim is ready, and the office mustn't pay for it.
import tasks
import server/scenarios { TestClient, day }
import ./clients {
  conflict, ready_claim, reopen, turn_down, van, export, id_at, log_in, new_garage, open_claim,
  outcome, repaired_claim, send, status_and_counts, strike, upload, usual_time, verify, with_server,
}

// Verifying gets this 409, whose message has this id, and the claim stays ready.
fn expect_refused(office: TestClient, path: Str, code: Str, id: Str) {
  shown = office.get(path)
  refused = verify(office, path)
  expect conflict(refused) == code and refused.text_at("message").contains(id)
  expect shown.text_at("status") == "ready" and office.get(path).body == shown.body
}

test "an absurd count isn't paid for, and the claim goes on once it's struck" with scenarios {
  with_server(() => {
    (ann, office) = (new_garage("ann"), log_in("office"))
    path = repaired_claim(ann)
    absurd = export("drive", 999_999_999, at: 0s).replace("taken 2027", "taken 2020")
    expect outcome(ann, path, absurd) == "ready"
    expect_refused(office, path, "count_too_high", id_at(ann, path, 2))

    expect strike(office, path, id_at(ann, path, 2)).status() == 200
    expect outcome(ann, path, export("drive", 110)) == "ready"
    expect verify(office, path).status() == 200
  })
}

test "a count may rise by 100, and 100 more for each whole day" with scenarios {
  (gap, highest) =
    each((day, 300), (day - 1m, 200), (0s, 200), (-2 * day, 200), (10 * day + 1m, 1_200))
  is_too_high = each(false, true)
  with_server(() => {
    (ann, office) = (new_garage("ann"), log_in("office"))
    path = repaired_claim(ann)
    cycles = if is_too_high { highest + 1 } else { highest }
    driven = export("drive", cycles, at: usual_time("after", 100) + gap)
    expect outcome(ann, path, driven) == "ready"
    if is_too_high {
      expect_refused(office, path, "count_too_high", id_at(ann, path, 2))
    } else {
      expect verify(office, path).status() == 200
    }
  })
}

test "the first jump is named, and each is measured from the previous standing upload"
    with scenarios {
  with_server(() => {
    (ann, office) = (new_garage("ann"), log_in("office"))
    path = open_claim(ann)
    _ = send(ann, path, "before", 0, ["P0301"])
    step = send(ann, path, "before", 100, ["P0301"])
    repaired = send(ann, path, "after", 150)
    _ = send(ann, path, "drive", 250)
    last = send(ann, path, "drive", 351)
    expect_refused(office, path, "count_too_high", last)
    expect strike(office, path, step).status() == 200
    expect_refused(office, path, "count_too_high", repaired)
  })
}

test "a borrowed scan neither makes a jump nor excuses one" with scenarios {
  (found_at, days) = each((250, 1), (190, 0))
  with_server(() => {
    (ann, bo, office) = (new_garage("ann"), new_garage("bo"), log_in("office"))
    path = repaired_claim(ann)
    _ = send(bo, open_claim(bo), "before", found_at, ["P0301"])
    expect status_and_counts(ann, path) == ("sent_back", [0])
    at = days * day + 10h
    repaired = upload(ann, path, export("after", 250, at: at)).text_at("id")
    expect outcome(ann, path, export("drive", 260, at: at + 1m)) == "ready"
    if days == 0 {
      expect_refused(office, path, "count_too_high", repaired)
    } else {
      expect verify(office, path).status() == 200
    }
  })
}

fn id_of(path: Str) -> Str { path.trim_prefix("/claims/") }

// Ann is paid for her first claim, and this returns her second, which has the same exports.
fn double_claim(ann: TestClient, office: TestClient) -> Text {
  (paid, path) = (open_claim(ann), open_claim(ann))
  for text in [export("before", 100, ["P0301"]), export("after", 100), export("drive", 110)] {
    for to in [paid, path] { expect upload(ann, to, text).status() == 201 }
  }

  expect verify(office, paid).status() == 200
  path
}

test "a garage isn't paid for a rival's repair, and the office chooses between them"
    with scenarios {
  with_server(() => {
    (ann, bo, office) = (new_garage("ann"), new_garage("bo"), log_in("office"))
    (path, bos_path) = (double_claim(ann, office), open_claim(bo))
    _ = send(bo, bos_path, "before", 150, ["P0301"])
    _ = send(bo, bos_path, "after", 150)
    _ = send(bo, bos_path, "drive", 160)
    _ = send(ann, path, "after", 160)
    _ = send(ann, path, "drive", 170)
    expect_refused(office, path, "competing_claim", id_of(bos_path))
    expect_refused(office, bos_path, "competing_claim", id_of(path))

    expect turn_down(office, path).status() == 200
    expect verify(office, bos_path).status() == 200
    expect reopen(office, path).text_at("status") == "ready"
    expect_refused(office, path, "repair_already_verified", id_of(bos_path))
  })
}

test "a rival's claim competes only while it's counting or ready" with scenarios {
  (scan_count, status) = each(
    (0, "awaiting_before"),
    (1, "awaiting_after"),
    (2, "counting"),
    (3, "ready"),
    (4, "sent_back"),
  )
  with_server(() => {
    (ann, bo, office) = (new_garage("ann"), new_garage("bo"), log_in("office"))
    (path, bos_path) = (open_claim(ann), open_claim(bo, ["C0035", "P0301"]))
    _ = send(ann, path, "before", 80, ["P0301"])
    exports = [
      export("before", 80, ["P0301", "C0035"]),
      export("after", 80),
      export("drive", 90),
      export("drive", 91, ["C0035"]),
    ]
    for text in exports[..scan_count] { expect upload(bo, bos_path, text).status() == 201 }
    _ = send(ann, path, "after", 100)
    _ = send(ann, path, "drive", 110)
    expect bo.get(bos_path).text_at("status") == status
    if status is "counting" | "ready" {
      expect_refused(office, path, "competing_claim", id_of(bos_path))
    } else {
      expect verify(office, path).status() == 200
    }
  })
}

test "the oldest rival is named, and a claim for other codes or another vehicle isn't one"
    with scenarios {
  with_server(() => {
    (ann, bo, office) = (new_garage("ann"), new_garage("bo"), log_in("office"))
    _ = ready_claim(bo, van)
    (other_code, rivals) = (open_claim(bo, ["C0035"]), List.filled_by(3, _ => open_claim(bo)))
    path = open_claim(ann)
    for text in [export("before", 100, ["P0301", "C0035"]), export("after", 100)] {
      for to in rivals + [other_code] { expect upload(bo, to, text).status() == 201 }
      expect upload(ann, path, text).status() == 201
    }

    _ = send(bo, rivals[1], "drive", 110)
    _ = send(ann, path, "drive", 110)
    for rival in rivals {
      expect_refused(office, path, "competing_claim", id_of(rival))
      expect turn_down(office, rival).status() == 200
    }

    expect verify(office, path).status() == 200
  })
}

test "a repeated repair is refused first, then a jump, and then a rival" with scenarios {
  with_server(() => {
    (ann, bo, office) = (new_garage("ann"), new_garage("bo"), log_in("office"))
    (path, bos_path) = (double_claim(ann, office), open_claim(bo))
    jump = send(ann, path, "drive", 250)
    expect conflict(verify(office, path)) == "repair_already_verified"

    _ = send(bo, bos_path, "before", 250, ["P0301"])
    _ = send(bo, bos_path, "after", 250)
    expect conflict(verify(office, path)) == "not_ready"
    _ = send(ann, path, "after", 250)
    _ = send(ann, path, "drive", 260)
    expect_refused(office, path, "count_too_high", jump)
  })
}

test "of two rivals' claims that are reviewed at the same time, neither gets through"
    with scenarios {
  with_server(() => {
    (garages, office) = ([new_garage("ann"), new_garage("bo")], log_in("office"))
    paths = garages.map(garage => open_claim(garage))
    for text in [export("before", 100, ["P0301"]), export("after", 100), export("drive", 110)] {
      for at, garage in garages { expect upload(garage, paths[at], text).status() == 201 }
    }

    refusals = simulate(only: [], () => tasks.map_index(2, i => conflict(verify(office, paths[i]))))
    expect refusals == ["competing_claim", "competing_claim"]
  })
}
