// Scenes in which an export is refused, though it shows a fault.
import runtime
import server/scenarios {
  becomes_true, count_files_containing, power_loss, start, stored_rows, wait,
}
import ./clients {
  conflict, export, id_at, listing, log_in, new_garage, open_claim, outcome, race_upload,
  ready_claim, reopen, send, status_and_counts, strike, turn_down, upload, van, verify, with_server,
  with_small_quota,
}

test "a refused export sends back the claim whose fault it shows, until it's struck"
    with scenarios {
  with_server(() => {
    (ann, bo, office) = (new_garage("ann"), new_garage("bo"), log_in("office"))
    (path, bos_path) = (ready_claim(ann), open_claim(bo, ["P0301", "C0035"]))
    sent = export("before", 115, ["P0301"]) + "# Rough idle\r\n"
    expect conflict(upload(bo, bos_path, sent)) == "code_not_shown"
    expect status_and_counts(bo, bos_path) == ("awaiting_before", [0, 0])
      and listing(bo, bos_path) == ""
    expect status_and_counts(ann, path) == ("sent_back", [0])
    expect listing(ann, path) == "100, 100, 110, 115 borrowed"
    found = id_at(ann, path, 3)
    expect ann.get(path).text_at("codes.0.seen_in") == found

    wait(1h)
    expect office.get("{path}/scans/{found}").body == sent
    expect ann.get("{path}/scans/{found}").status() == 403
    expect conflict(verify(office, path)) == "not_ready"
    expect strike(office, path, found).status() == 200
    expect status_and_counts(ann, path) == ("ready", [10])
    expect verify(office, path).status() == 200
  })
}

test "a fault counts whichever way its export is refused" with scenarios {
  refusal = each(
    "already_verified",
    "turned_down",
    "before_scan_needed",
    "after_scan_needed",
    "fault_seen_later",
  )
  with_server(() => {
    (ann, bo, office) = (new_garage("ann"), new_garage("bo"), log_in("office"))
    (path, bos_path) = (ready_claim(ann), open_claim(bo, ["C0035"]))
    if refusal != "before_scan_needed" { _ = send(bo, bos_path, "before", 110, ["C0035"]) }
    match refusal {
      "already_verified" => {
        _ = send(bo, bos_path, "after", 110)
        _ = send(bo, bos_path, "drive", 120)
        expect verify(office, bos_path).status() == 200
      }
      "turned_down" => { expect turn_down(office, bos_path).status() == 200 }
      "fault_seen_later" => { _ = send(bo, bos_path, "before", 120, ["C0035"]) }
      else => {}
    }

    bos_scans = listing(bo, bos_path)
    stage = if refusal == "after_scan_needed" { "drive" } else { "after" }
    sent = export(stage, 120, ["P0301 pending"], at: 0s)
    expect conflict(upload(bo, bos_path, sent)) == refusal
    expect status_and_counts(ann, path) == ("sent_back", [0]) and listing(bo, bos_path) == bos_scans
    expect outcome(ann, path, export("after", 119)) == "cycles_went_down"
  })
}

test "a refused export isn't kept if it's too low, another vehicle's, unreadable or clear"
    with scenarios {
  with_server(() => {
    (ann, bo) = (new_garage("ann"), new_garage("bo"))
    (path, van_path) = (ready_claim(ann), ready_claim(ann, van))
    bos_path = open_claim(bo, ["P0301", "C0035"])
    (too_low, other_vin) = (export("before", 105, ["P0301"]), export("before", 115, ["P0301"], van))
    expect outcome(bo, bos_path, too_low + "# refused") == "cycles_went_down"
    expect outcome(bo, bos_path, other_vin + "# refused") == "wrong_vehicle"
    expect upload(bo, bos_path, export("before", 115, ["P0301"]).replace("end\n", "")).status()
      == 400
    expect outcome(bo, bos_path, export("drive", 200) + "# refused") == "before_scan_needed"

    // This refusal comes before the VIN and the count are looked at.
    expect turn_down(log_in("office"), bos_path).status() == 200
    for text in [too_low, other_vin] {
      expect outcome(bo, bos_path, text + "# refused") == "turned_down"
    }

    for ready in [path, van_path] {
      expect status_and_counts(ann, ready) == ("ready", [10])
        and listing(ann, ready) == "100, 100, 110"
    }

    expect becomes_true(10m, () => count_files_containing("# refused") == 0)
    expect outcome(ann, path, export("drive", 111)) == "ready"
  })
}

test "a turned-down claim borrows the export that it refuses, and takes it once it's reopened"
    with scenarios {
  with_server(() => {
    (ann, office) = (new_garage("ann"), log_in("office"))
    (path, sent) = (ready_claim(ann), export("drive", 115, ["P0301"]))
    expect turn_down(office, path).status() == 200
    for _ in 0..2 {
      expect conflict(upload(ann, path, sent)) == "turned_down"
      expect status_and_counts(ann, path) == ("turned_down", [0])
      expect listing(ann, path) == "100, 100, 110, 115 borrowed"
    }

    power_loss()
    start([])
    expect reopen(office, path).text_at("status") == "sent_back"
    expect upload(ann, path, sent).status() == 201
    expect listing(ann, path) == "100, 100, 110, 115 borrowed, 115"
  })
}

test "a refused export doesn't send back a claim that it was already uploaded to" with scenarios {
  with_server(() => {
    ann = new_garage("ann")
    (path, first) = (open_claim(ann), export("before", 100, ["P0301"]))
    expect outcome(ann, path, first) == "awaiting_after"
    expect outcome(ann, path, export("after", 100)) == "counting"
    expect outcome(ann, open_claim(ann, ["C0035"]), first) == "code_not_shown"
    expect status_and_counts(ann, path) == ("counting", [0])
  })
}

test "when memory is short, an export gets 507 if it would be kept, and leaves no trace"
    with scenarios {
  with_server(() => {
    (ann, bo) = (new_garage("ann"), new_garage("bo"))
    (path, bos_path) = (ready_claim(ann), open_claim(bo))
    runtime.simulate_memory_shortage(true)
    expect conflict(upload(bo, bos_path, export("drive", 115))) == "before_scan_needed"
    expect upload(bo, bos_path, export("drive", 115, ["P0301"])).status() == 507
    expect status_and_counts(ann, path) == ("ready", [10]) and stored_rows("scans").size == 3
  })
}

test "an export that's over its garage's quota is told so, and leaves no trace" with scenarios {
  with_small_quota(() => {
    ann = new_garage("ann")
    (path, other) = (ready_claim(ann), open_claim(ann))
    padding = "#".repeat(800)
    expect conflict(upload(ann, other, export("drive", 115) + padding)) == "before_scan_needed"
    for to in [path, other] {
      refused = upload(ann, to, export("drive", 115, ["P0301"]) + padding)
      expect refused.status() == 403 and refused.text_at("error") == "over_quota"
      expect refused.text_at("message") == "The garage has no room left for this export."
    }

    expect status_and_counts(ann, path) == ("ready", [10]) and stored_rows("scans").size == 3
    expect outcome(ann, path, export("drive", 111)) == "ready"
  })
}

test "whatever fails, an export that gets 409 has sent the claim back, and is kept" with scenarios {
  set_time_limit(5m)
  with_server(() => {
    (ann, bo, office) = (new_garage("ann"), new_garage("bo"), log_in("office"))
    (path, bos_path, sent) = (ready_claim(ann), open_claim(bo), export("drive", 115, ["P0301"]))
    first = simulate(() => upload(bo, bos_path, sent))
    if first.end is :status(409) { expect status_and_counts(ann, path) == ("sent_back", [0]) }

    expect conflict(upload(bo, bos_path, sent)) == "before_scan_needed"
    expect listing(ann, path) == "100, 100, 110, 115 borrowed"
    expect office.get("{path}/scans/{id_at(ann, path, 3)}").body == sent
  })
}

test "of a review and a refused export at the same time, the first decides" with scenarios {
  with_server(() => {
    (ann, bo, office) = (new_garage("ann"), new_garage("bo"), log_in("office"))
    (path, bos_path) = (ready_claim(ann), open_claim(bo))
    statuses = race_upload(
      () => upload(bo, bos_path, export("drive", 115, ["P0301"])),
      () => verify(office, path),
    )

    expect statuses[0] == 409
    ending = (statuses[1], status_and_counts(ann, path))
    expect ending == (409, ("sent_back", [0])) or ending == (200, ("verified", [10]))
  })
}
