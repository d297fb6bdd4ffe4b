// Scenes in which an export is refused, though it shows a fault.
import runtime
import server/scenarios {
  becomes_true, count_files_containing, power_loss, start, stored_rows, wait,
}
import ./clients {
  conflict, export, id_at, listing, log_in, new_garage, open_claim, outcome, post_key, race_upload,
  ready_claim, reopen, repair_exports, send, status_and_counts, strike, tool_with, turn_down,
  upload, upload_to_each, van, verify, with_server, with_small_quota,
}

test "a refused export sends back the claim whose fault it shows, until it's struck"
    with scenarios {
  with_server(() => {
    (ann, bo, office) = (new_garage("ann"), new_garage("bo"), log_in("office"))
    (path, bos_path) = (ready_claim(ann), open_claim(bo, ["P0301", "C0035"]))
    sent = export("before", 115, ["P0301"]) + "# Rough idle\r\n"
    expect conflict(upload(bo, bos_path, sent)) == "code_not_shown"
    expect status_and_counts(bo, bos_path) == ("awaiting_before", [0, 0])
      and listing(bo, bos_path) == ""
    expect status_and_counts(ann, path) == ("sent_back", [0])
    expect listing(ann, path) == "100, 100, 110, 115 borrowed"
    found = id_at(ann, path, 3)
    expect ann.get(path).text_at("codes.0.seen_in") == found

    wait(1h)
    expect office.get("{path}/scans/{found}").body == sent
    expect ann.get("{path}/scans/{found}").status() == 403
    expect conflict(verify(office, path)) == "not_ready"
    expect strike(office, path, found).status() == 200
    expect status_and_counts(ann, path) == ("ready", [10])
    expect verify(office, path).status() == 200
  })
}

test "a fault counts whichever way its export is refused" with scenarios {
  refusal = each(
    "already_verified",
    "turned_down",
    "before_scan_needed",
    "after_scan_needed",
    "fault_seen_later",
  )
  with_server(() => {
    (ann, bo, office) = (new_garage("ann"), new_garage("bo"), log_in("office"))
    (path, bos_path) = (ready_claim(ann), open_claim(bo, ["C0035"]))
    if refusal != "before_scan_needed" { _ = send(bo, bos_path, "before", 110, ["C0035"]) }
    match refusal {
      "already_verified" => {
        _ = send(bo, bos_path, "after", 110)
        _ = send(bo, bos_path, "drive", 120)
        expect verify(office, bos_path).status() == 200
      }
      "turned_down" => { expect turn_down(office, bos_path).status() == 200 }
      "fault_seen_later" => { _ = send(bo, bos_path, "before", 120, ["C0035"]) }
      else => {}
    }

    bos_scans = listing(bo, bos_path)
    stage = if refusal == "after_scan_needed" { "drive" } else { "after" }
    sent = export(stage, 120, ["P0301 pending"], at: 0s)
    expect conflict(upload(bo, bos_path, sent)) == refusal
    expect status_and_counts(ann, path) == ("sent_back", [0]) and listing(bo, bos_path) == bos_scans
    expect outcome(ann, path, export("after", 119)) == "cycles_went_down"
  })
}

test "a refused export isn't kept if it's too low, another vehicle's, unreadable or clear"
    with scenarios {
  with_server(() => {
    (ann, bo) = (new_garage("ann"), new_garage("bo"))
    (path, van_path) = (ready_claim(ann), ready_claim(ann, van))
    bos_path = open_claim(bo, ["P0301", "C0035"])
    (too_low, other_vin) = (export("before", 105, ["P0301"]), export("before", 115, ["P0301"], van))
    expect outcome(bo, bos_path, too_low + "# refused") == "cycles_went_down"
    expect outcome(bo, bos_path, other_vin + "# refused") == "wrong_vehicle"
    expect upload(bo, bos_path, export("before", 115, ["P0301"]).replace("end\n", "")).status()
      == 400
    expect outcome(bo, bos_path, export("drive", 200) + "# refused") == "before_scan_needed"

    // This refusal comes before the VIN and the count are looked at.
    expect turn_down(log_in("office"), bos_path).status() == 200
    for text in [too_low, other_vin] {
      expect outcome(bo, bos_path, text + "# refused") == "turned_down"
    }

    for ready in [path, van_path] {
      expect status_and_counts(ann, ready) == ("ready", [10])
        and listing(ann, ready) == "100, 100, 110"
    }

    expect becomes_true(10m, () => count_files_containing("# refused") == 0)
    expect outcome(ann, path, export("drive", 111)) == "ready"
  })
}

test "a turned-down claim borrows the export that it refuses, and takes it once it's reopened"
    with scenarios {
  with_server(() => {
    (ann, office) = (new_garage("ann"), log_in("office"))
    (path, sent) = (ready_claim(ann), export("drive", 115, ["P0301"]))
    expect turn_down(office, path).status() == 200
    for _ in 0..2 {
      expect conflict(upload(ann, path, sent)) == "turned_down"
      expect status_and_counts(ann, path) == ("turned_down", [0])
      expect listing(ann, path) == "100, 100, 110, 115 borrowed"
    }

    power_loss()
    start([])
    expect reopen(office, path).text_at("status") == "sent_back"
    expect upload(ann, path, sent).status() == 201
    expect listing(ann, path) == "100, 100, 110, 115 borrowed, 115"
  })
}

test "a refused export doesn't send back a claim that it was already uploaded to" with scenarios {
  with_server(() => {
    ann = new_garage("ann")
    (path, first) = (open_claim(ann), export("before", 100, ["P0301"]))
    expect outcome(ann, path, first) == "awaiting_after"
    expect outcome(ann, path, export("after", 100)) == "counting"
    expect outcome(ann, open_claim(ann, ["C0035"]), first) == "code_not_shown"
    expect status_and_counts(ann, path) == ("counting", [0])
  })
}

test "when memory is short, an export gets 507 if it would be kept, and leaves no trace"
    with scenarios {
  with_server(() => {
    (ann, bo) = (new_garage("ann"), new_garage("bo"))
    (path, bos_path) = (ready_claim(ann), open_claim(bo))
    runtime.simulate_memory_shortage(true)
    expect conflict(upload(bo, bos_path, export("drive", 115))) == "before_scan_needed"
    expect upload(bo, bos_path, export("drive", 115, ["P0301"])).status() == 507
    expect status_and_counts(ann, path) == ("ready", [10]) and stored_rows("scans").size == 3
  })
}

test "an export that's over its garage's quota is told so, and leaves no trace" with scenarios {
  with_small_quota(() => {
    ann = new_garage("ann")
    (path, other) = (ready_claim(ann), open_claim(ann))
    padding = "#".repeat(800)
    expect conflict(upload(ann, other, export("drive", 115) + padding)) == "before_scan_needed"
    for to in [path, other] {
      refused = upload(ann, to, export("drive", 115, ["P0301"]) + padding)
      expect refused.status() == 403 and refused.text_at("error") == "over_quota"
      expect refused.text_at("message") == "The garage has no room left for this export."
    }

    expect status_and_counts(ann, path) == ("ready", [10]) and stored_rows("scans").size == 3
    expect outcome(ann, path, export("drive", 111)) == "ready"
  })
}

test "whatever fails, an export that gets 409 has sent the claim back, and is kept" with scenarios {
  set_time_limit(5m)
  with_server(() => {
    (ann, bo, office) = (new_garage("ann"), new_garage("bo"), log_in("office"))
    (path, bos_path, sent) = (ready_claim(ann), open_claim(bo), export("drive", 115, ["P0301"]))
    first = simulate(() => upload(bo, bos_path, sent))
    if first.end is :status(409) { expect status_and_counts(ann, path) == ("sent_back", [0]) }

    expect conflict(upload(bo, bos_path, sent)) == "before_scan_needed"
    expect listing(ann, path) == "100, 100, 110, 115 borrowed"
    expect office.get("{path}/scans/{id_at(ann, path, 3)}").body == sent
  })
}

test "of a review and a refused export at the same time, the first decides" with scenarios {
  with_server(() => {
    (ann, bo, office) = (new_garage("ann"), new_garage("bo"), log_in("office"))
    (path, bos_path) = (ready_claim(ann), open_claim(bo))
    statuses = race_upload(
      () => upload(bo, bos_path, export("drive", 115, ["P0301"])),
      () => verify(office, path),
    )

    expect statuses[0] == 409
    ending = (statuses[1], status_and_counts(ann, path))
    expect ending == (409, ("sent_back", [0])) or ending == (200, ("verified", [10]))
  })
}

test "a scan tool gets the same refusal whether or not its export is borrowed" with scenarios {
  with_server(() => {
    (ann, bo) = (new_garage("ann"), new_garage("bo"))
    (path, bos_path, tool) = (ready_claim(ann), open_claim(bo), tool_with(post_key(bo)))
    clear = upload(tool, bos_path, export("drive", 115))
    expect conflict(clear) == "before_scan_needed"
    expect status_and_counts(ann, path) == ("ready", [10])

    faulty = upload(tool, bos_path, export("drive", 115, ["P0301"], at: 1h))
    expect faulty.status() == clear.status() and faulty.body == clear.body
    expect status_and_counts(ann, path) == ("sent_back", [0]) and listing(bo, bos_path) == ""
  })
}

test "a claim that borrowed its own refused export can't download it, and prints no hash for it"
    with scenarios {
  with_server(() => {
    (ann, office) = (new_garage("ann"), log_in("office"))
    path = ready_claim(ann)
    expect turn_down(office, path).status() == 200
    expect conflict(upload(ann, path, export("drive", 115, ["P0301"]))) == "turned_down"
    expect reopen(office, path).text_at("status") == "sent_back"
    download = ann.get("{path}/scans/{id_at(ann, path, 3)}")
    expect download.status() == 403 and download.text_at("error") == "other_claim"

    _ = send(ann, path, "after", 115)
    _ = send(ann, path, "drive", 125)
    expect verify(office, path).text_at("status") == "verified"
    (printed, listed) = (ann.get("{path}/verification"), ann.get("{path}/scans"))
    rows = printed.body.split_text("<tr>").filter(row => row.contains("<code>"))
    expect rows.size == 6
    expect rows[3].starts_with("<td>From another claim</td>")
    expect rows[3].contains("<td>115</td>\n<td>P0301</td><td><code></code></td>")
    for at in [0, 1, 2, 4, 5] {
      expect rows[at].contains("<code>{listed.text_at("scans.{at}.sha256")[..16]}</code>")
    }
  })
}

test "a claim borrows each of its codes from a refused export, even one whose count is stopped"
    with scenarios {
  with_server(() => {
    (ann, bo, office) = (new_garage("ann"), new_garage("bo"), log_in("office"))
    both: List<Text> = ["P0301", "P0420"]
    path = open_claim(ann, both)
    upload_to_each(ann, [path], repair_exports(100, both))
    at_112 = send(ann, path, "drive", 112, ["P0420"])
    expect status_and_counts(ann, path) == ("sent_back", [12, 0])
    expect conflict(upload(bo, open_claim(bo), export("drive", 115, both))) == "before_scan_needed"
    expect ann.get("{path}/scans").json_at("scans.4.claimed_codes") == `["P0301","P0420"]`

    struck = strike(office, path, at_112)
    expect struck.text_at("status") == "sent_back"
    for at in 0..2 {
      expect struck.text_at("codes.{at}.seen_in") == id_at(ann, path, 4)
    }
  })
}

test "a refused export's code that no claim borrowed is lost, even to a later strike"
    with scenarios {
  with_server(() => {
    (ann, bo, office) = (new_garage("ann"), new_garage("bo"), log_in("office"))
    both: List<Text> = ["P0301", "P0420"]
    (path, other) = (open_claim(ann, ["P0301"]), open_claim(ann, ["P0420"]))
    upload_to_each(ann, [path, other], repair_exports(100, both))
    at_112 = send(ann, other, "drive", 112, ["P0420"])
    expect conflict(upload(bo, open_claim(bo), export("drive", 115, both))) == "before_scan_needed"
    expect status_and_counts(ann, path) == ("sent_back", [0])
    listed = office.get("{path}/scans")
    expect listed.json_at("scans.3.claimed_codes") == `["P0301"]`
    expect listed.json_at("scans.3.other_codes") == "[]"

    expect strike(office, other, at_112).text_at("status") == "ready"
    expect listing(ann, other) == "100, 100, 110, 112 struck"
  })
}
