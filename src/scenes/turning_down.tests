// Scenes in which the office turns a claim down.
import tasks
import server/scenarios { power_loss, start, wait }
import ./clients {
  conflict, export, listing, log_in, new_garage, open_claim, outcome, post_claim, ready_claim,
  reopen, send, status_and_counts, turn_down, upload, upload_to_each, verify, with_server,
}

test "the office turns a claim down at any status, and its garage reads why" with scenarios {
  scan_count = each(0..=4)
  exports: List<Text> = [
    export("before", 100, ["P0301"]),
    export("after", 100),
    export("drive", 110),
    export("drive", 111, ["P0301 pending"]),
  ]

  with_server(() => {
    (ann, office) = (new_garage("ann"), log_in("office"))
    path = open_claim(ann)
    upload_to_each(ann, [path], exports[..scan_count])
    expect not ann.get(path).contains("turned_down")
    expect not ann.get("/claims").contains("turned_down")

    wait(1h)
    decided = turn_down(office, path, "Not covered")
    expect decided.status() == 200 and decided.text_at("status") == "turned_down"
    expect decided.text_at("turned_down.by") == "office"
    expect decided.text_at("turned_down.at").starts_with("2027-03-01T10:")
    expect decided.text_at("turned_down.reason") == "Not covered"

    power_loss()
    start([])
    expect ann.get(path).body == decided.body
    expect ann.get("/claims?status=turned_down").json_at("claims") == "[{decided.body}]"
    expect conflict(turn_down(office, path)) == "turned_down"
    expect conflict(verify(office, path)) == "not_ready"
    expect outcome(ann, path, export("after", 120)) == "turned_down"
    for text in exports[..scan_count] { expect upload(ann, path, text).status() == 200 }
    expect office.delete(path).status() == 204
  })
}

test "turning down takes the office, a reason of 1 to 2,000 bytes and an unverified claim"
    with scenarios {
  with_server(() => {
    (ann, office) = (new_garage("ann"), log_in("office"))
    (paid, path) = (ready_claim(ann), open_claim(ann))
    expect verify(office, paid).status() == 200
    expect conflict(turn_down(office, paid)) == "already_verified"
    expect turn_down(ann, path).status() == 403
    expect turn_down(office, "/claims/nothing").status() == 404
    expect turn_down(office, path, "").status() == 400
    expect turn_down(office, path, "é".repeat(1_000) + ".").status() == 400
    expect turn_down(office, path, "é".repeat(1_000)).status() == 200
  })
}

test "turning a claim down frees its place among the garage's 20 on a vehicle" with scenarios {
  with_server(() => {
    ann = new_garage("ann")
    paths = List.filled_by(20, _ => open_claim(ann))
    expect conflict(post_claim(ann)) == "too_many_claims"
    expect turn_down(log_in("office"), paths[0]).status() == 200
    expect post_claim(ann).status() == 201
    expect conflict(post_claim(ann)) == "too_many_claims"
  })
}

test "of verifying a claim and turning it down at the same time, only one gets through"
    with scenarios {
  with_server(() => {
    (ann, office) = (new_garage("ann"), log_in("office"))
    path = ready_claim(ann)
    statuses = simulate(only: [], () => tasks.map_index(2, i => {
      if i == 0 { verify(office, path).status() } else { turn_down(office, path).status() }
    }))

    ending = (statuses[0], statuses[1], copy ann.get(path).text_at("status"))
    expect ending == (200, 409, "verified") or ending == (409, 200, "turned_down")
  })
}

test "a turned-down claim keeps a fault that was found in a claim that's then deleted"
    with scenarios {
  with_server(() => {
    (ann, bo, office) = (new_garage("ann"), new_garage("bo"), log_in("office"))
    (path, bos_path) = (ready_claim(ann), open_claim(bo))
    expect turn_down(office, path).status() == 200
    found = send(bo, bos_path, "before", 115, ["P0301"])
    expect status_and_counts(ann, path) == ("turned_down", [0])
    expect listing(ann, path) == "100, 100, 110, 115 borrowed"

    expect office.delete(bos_path).status() == 204
    wait(1h)
    expect office.get("{path}/scans/{found}").body == export("before", 115, ["P0301"])
    expect reopen(office, path).text_at("status") == "sent_back"
  })
}
