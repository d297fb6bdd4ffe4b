// Scenes in which a claim is ready, and the office mustn't pay for it.
import server/scenarios { TestClient }
import ./clients {
  conflict, export, id_at, log_in, new_garage, open_claim, outcome, repaired_claim, scan, send,
  standing, strike, upload, verify, with_server,
}

const day_minutes = 24 * 60

// Verifying gets this 409, whose message has this id, and the claim stays ready.
fn expect_refused(office: TestClient, path: Str, code: Str, id: Str) {
  shown = office.get(path)
  refused = verify(office, path)
  expect conflict(refused) == code and refused.text_at("message").contains(id)
  expect shown.text_at("status") == "ready" and office.get(path).body == shown.body
}

test "an absurd count isn't paid for, and the claim goes on once it's struck" with scenarios {
  with_server(() => {
    (ann, office) = (new_garage("ann"), log_in("office"))
    path = repaired_claim(ann)
    absurd = export("drive", 999_999_999).replace("taken 2027", "taken 2020")
    expect outcome(ann, path, absurd) == "ready"
    expect_refused(office, path, "count_too_high", id_at(ann, path, 2))

    expect strike(office, path, id_at(ann, path, 2)).status() == 200
    expect outcome(ann, path, scan("drive", 110)) == "ready"
    expect verify(office, path).status() == 200
  })
}

test "a count may rise by 100, and 100 more for each whole day" with scenarios {
  (minute, highest) = each(
    (day_minutes, 300),
    (day_minutes - 1, 200),
    (0, 200),
    (-2 * day_minutes, 200),
    (10 * day_minutes + 1, 1_200),
  )
  is_too_high = each(false, true)
  with_server(() => {
    (ann, office) = (new_garage("ann"), log_in("office"))
    path = repaired_claim(ann)
    cycles = if is_too_high { highest + 1 } else { highest }
    expect outcome(ann, path, export("drive", cycles, minute: minute)) == "ready"
    if is_too_high {
      expect_refused(office, path, "count_too_high", id_at(ann, path, 2))
    } else {
      expect verify(office, path).status() == 200
    }
  })
}

test "the first jump is named, and each is measured from the previous standing upload"
    with scenarios {
  with_server(() => {
    (ann, office) = (new_garage("ann"), log_in("office"))
    path = open_claim(ann)
    _ = send(ann, path, "before", 0, ["P0301"])
    step = send(ann, path, "before", 100, ["P0301"])
    repaired = send(ann, path, "after", 150)
    _ = send(ann, path, "drive", 250)
    last = send(ann, path, "drive", 351)
    expect_refused(office, path, "count_too_high", last)
    expect strike(office, path, step).status() == 200
    expect_refused(office, path, "count_too_high", repaired)
  })
}

test "a borrowed scan neither makes a jump nor excuses one" with scenarios {
  (found_at, days) = each((250, 1), (190, 0))
  with_server(() => {
    (ann, bo, office) = (new_garage("ann"), new_garage("bo"), log_in("office"))
    path = repaired_claim(ann)
    _ = send(bo, open_claim(bo), "before", found_at, ["P0301"])
    expect standing(ann, path) == ("sent_back", [0])
    minute = days * day_minutes + 600
    repaired = upload(ann, path, export("after", 250, minute: minute)).text_at("id")
    expect outcome(ann, path, export("drive", 260, minute: minute + 1)) == "ready"
    if days == 0 {
      expect_refused(office, path, "count_too_high", repaired)
    } else {
      expect verify(office, path).status() == 200
    }
  })
}
