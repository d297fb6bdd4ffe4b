// Scenes in which a claim takes or refuses its own garage's scans.
import tasks
import server/scenarios { kill, move_clock, start, stored_rows }
import ./clients {
  conflict, export, log_in, new_garage, open_claim, outcome, ready_claim, repaired_claim,
  status_and_counts, turn_down, upload, van, with_server,
}

test "a code that reappears in any state sends the claim back, and restarts its count"
    with scenarios {
  state = each("stored", "pending", "permanent")
  with_server(() => {
    ann = new_garage("ann")
    path = repaired_claim(ann)
    expect outcome(ann, path, export("drive", 109)) == "counting"
    expect ann.get(path).int_at("codes.0.clear_cycles") == 9
    expect outcome(ann, path, export("drive", 109, ["P0301 {state}"])) == "sent_back"
    expect outcome(ann, path, export("drive", 130)) == "sent_back"
    expect ann.get(path).int_at("codes.0.clear_cycles") == 0

    expect outcome(ann, path, export("after", 131)) == "counting"
    expect outcome(ann, path, export("drive", 140)) == "counting"
    expect outcome(ann, path, export("drive", 141)) == "ready"
  })
}

test "a claim that's sent back names the latest scan that shows each stopped code" with scenarios {
  with_server(() => {
    ann = new_garage("ann")
    path = open_claim(ann, ["P0301", "P0420", "C0035"])
    faults: List<Text> = ["P0301", "P0420", "C0035"]
    expect outcome(ann, path, export("before", 100, faults)) == "awaiting_after"
    expect not ann.get(path).contains("seen_in")
    expect outcome(ann, path, export("after", 100)) == "counting"
    both = upload(ann, path, export("drive", 101, faults[..2])).text_at("id")
    one = upload(ann, path, export("drive", 102, ["P0420 pending"])).text_at("id")
    expect outcome(ann, path, export("drive", 103)) == "sent_back"

    shown = ann.get(path)
    expect shown.text_at("codes.0.seen_in") == both and shown.text_at("codes.1.seen_in") == one
    expect shown.json_at("codes.2") == `{"code":"C0035","clear_cycles":3}`
    expect ann.get("/claims").json_at("claims.0") == shown.body
    expect not turn_down(log_in("office"), path).contains("seen_in")
  })
}

test "a claim takes its own vehicle's scans, in order, from its own garage" with scenarios {
  with_server(() => {
    ann = new_garage("ann")
    path = open_claim(ann, ["P0301", "P0A1F"])
    faults: List<Text> = ["P0301", "P0a1f pending"]
    expect upload(new_garage("bo"), path, export("before", 5, faults)).status() == 404
    expect upload(log_in("office"), path, export("before", 5, faults)).status() == 403
    expect outcome(ann, path, export("before", 5, faults, van)) == "wrong_vehicle"
    expect outcome(ann, path, export("after", 5)) == "before_scan_needed"
    expect outcome(ann, path, export("before", 5, ["P0301"])) == "code_not_shown"
    expect outcome(ann, path, export("before", 5, faults)) == "awaiting_after"
    expect outcome(ann, path, export("drive", 50)) == "after_scan_needed"
    expect outcome(ann, path, export("after", 4)) == "cycles_went_down"
    expect outcome(ann, path, export("after", 5)) == "counting"
  })
}

test "a count can't be below the vehicle's last, even in another garage's claim" with scenarios {
  with_server(() => {
    _ = repaired_claim(new_garage("ann"))
    bo = new_garage("bo")
    (same_car, other_car) = (open_claim(bo, ["C0035"]), open_claim(bo, ["C0035"], van))
    expect outcome(bo, same_car, export("before", 99, ["C0035"])) == "cycles_went_down"
    expect outcome(bo, same_car, export("before", 100, ["C0035"])) == "awaiting_after"
    expect outcome(bo, other_car, export("before", 0, ["C0035"], van)) == "awaiting_after"
  })
}

test "a bad entry is refused with its line number" with scenarios {
  with_server(() => {
    ann = new_garage("ann")
    path = open_claim(ann)
    refused = upload(ann, path, export("before", 5, ["P0301", "Z0420"]))
    expect refused.status() == 400 and refused.int_at("line") == 7
    expect refused.text_at("message").starts_with("line 7: a trouble code is")
    expect ann.get(path).text_at("status") == "awaiting_before"
  })
}

test "an export that's sent again doesn't count as a second repair" with scenarios {
  with_server(() => {
    ann = new_garage("ann")
    path = repaired_claim(ann)
    expect outcome(ann, path, export("drive", 100, ["P0301 pending"])) == "sent_back"
    again = upload(ann, path, export("after", 100))
    expect again.status() == 200 and again.text_at("claim_status") == "sent_back"
  })
}

test "an after-repair scan from before a code came back isn't a repair in a new claim"
    with scenarios {
  with_server(() => {
    ann = new_garage("ann")
    first = repaired_claim(ann)
    expect outcome(ann, first, export("drive", 100, ["P0301 pending"], at: 5m)) == "sent_back"

    second = open_claim(ann)
    expect outcome(ann, second, export("before", 100, ["P0301"])) == "awaiting_after"
    expect outcome(ann, second, export("after", 100)) == "fault_seen_later"
    expect outcome(ann, second, export("after", 100, at: 6m)) == "counting"
  })
}

test "an after-repair scan that arrives late doesn't clear a code that was found since"
    with scenarios {
  is_found_by_bo = each(false, true)
  with_server(() => {
    (ann, bo) = (new_garage("ann"), new_garage("bo"))
    path = open_claim(ann)
    expect outcome(ann, path, export("before", 100, ["P0301"])) == "awaiting_after"
    (finder, finders_path) = if is_found_by_bo { (bo, open_claim(bo)) } else { (ann, path) }
    found = export("before", 100, ["P0301 pending"], at: 30m)
    expect upload(finder, finders_path, found).status() == 201
    expect outcome(ann, path, export("after", 100, at: 29m)) == "fault_seen_later"
    expect status_and_counts(ann, path) == ("awaiting_after", [0])

    // A higher count is later, whatever the tools' clocks say.
    expect outcome(ann, path, export("after", 101, at: 29m)) == "counting"
  })
}

test "an after-repair scan clears a code that was found at the very same time" with scenarios {
  with_server(() => {
    ann = new_garage("ann")
    path = open_claim(ann)
    expect outcome(ann, path, export("before", 100, ["P0301"], at: 0s)) == "awaiting_after"
    expect outcome(ann, path, export("after", 100, at: 0s)) == "counting"
  })
}

test "the office reviews a claim's scans, and gets each export as it was sent" with scenarios {
  with_server(() => {
    (ann, office) = (new_garage("ann"), log_in("office"))
    path = repaired_claim(ann)
    sent = export("drive", 104, ["B1a00", "P0301 pending"]) + "# Rough idle\r\n"
    id = upload(ann, path, sent).text_at("id")

    listed = office.get("{path}/scans")
    expect listed.int_at("scans.size") == 3 and listed.text_at("scans.1.stage") == "after"
    expect listed.json_at("scans.2.claimed_codes") == `["P0301"]`
    expect listed.json_at("scans.2.other_codes") == `["B1A00"]`
    expect office.get("{path}/scans/{id}").body == sent
    expect ann.get("{path}/scans/{id}").body == sent
    expect new_garage("bo").get("{path}/scans/{id}").status() == 404
  })
}

test "scans that arrive together are filed in the order of their counts" with scenarios {
  with_server(() => {
    ann = new_garage("ann")
    path = repaired_claim(ann)
    exports: List<Text> = [export("drive", 103), export("drive", 107), export("drive", 107)]
    statuses =
      simulate(only: [], () => tasks.map_index(3, i => upload(ann, path, exports[i]).status()))
    expect statuses[1..].sorted() == [200, 201]

    listed = ann.get("{path}/scans")
    filed = List.filled_by(listed.int_at("scans.size"), i => listed.int_at("scans.{i}.cycles"))
    if statuses[0] == 201 {
      expect filed == [100, 100, 103, 107]
    } else {
      expect statuses[0] == 409 and filed == [100, 100, 107]
    }
  })
}

test "a scan counts as the latest even if the clock was set back before it" with scenarios {
  is_restarted = each(false, true)
  with_server(() => {
    ann = new_garage("ann")
    path = ready_claim(ann)
    if is_restarted { kill() }
    move_clock(-1h)
    if is_restarted { start([]) }
    expect outcome(ann, path, export("drive", 110, ["P0301 pending"])) == "sent_back"
    expect ann.get("{path}/scans").json_at("scans.3.claimed_codes") == `["P0301"]`
  })
}

test "whatever fails, an accepted export is kept and a retry doesn't file it twice" with scenarios {
  set_time_limit(5m)
  with_server(() => {
    ann = new_garage("ann")
    path = repaired_claim(ann)
    sent = export("drive", 104, ["P0301 pending"])
    first = simulate(() => upload(ann, path, sent))
    if first.end is :status(201) {
      expect ann.get("{path}/scans/{first.text_at("id")}").body == sent
    }

    retry = upload(ann, path, sent)
    expect retry.text_at("claim_status") == "sent_back"
    expect ann.get("{path}/scans/{retry.text_at("id")}").body == sent
    expect ann.get("{path}/scans").int_at("scans.size") == 3
  })
}

test "a claim that's sent back takes no after-repair scan once it has 1,000 scans" with scenarios {
  set_time_limit(5m)
  with_server(() => {
    ann = new_garage("ann")
    path = open_claim(ann, ["P0301", "P0420"])
    faults: List<Text> = ["P0420", "P0301"]
    expect outcome(ann, path, export("before", 100, faults, at: 0s)) == "awaiting_after"
    for number in 1..=1_002 {
      sent = export("after", 100, [faults[number % 2]], at: number * 1m)
      expect outcome(ann, path, sent) == if number < 1_000 { "sent_back" } else { "too_many_scans" }
      if number >= 1_000 {
        expect stored_rows("scans").size == 1_001 and ann.get(path).body.count("seen_in") == 2
      }
    }
  })
}

test "a full claim that's sent back gives any other reason before too_many_scans" with scenarios {
  set_time_limit(5m)
  with_server(() => {
    ann = new_garage("ann")
    path = open_claim(ann)
    expect outcome(ann, path, export("before", 100, ["P0301"], at: 0s)) == "awaiting_after"
    for number in 1..=999 {
      expect outcome(ann, path, export("after", 100, ["P0301"], at: number * 1m)) == "sent_back"
    }

    expect conflict(upload(ann, path, export("after", 101, [], van, at: 17h))) == "wrong_vehicle"
    expect conflict(upload(ann, path, export("after", 99, at: 18h))) == "cycles_went_down"
    expect conflict(upload(ann, path, export("after", 100, at: 30s))) == "fault_seen_later"
    expect conflict(upload(ann, path, export("after", 101, at: 19h))) == "too_many_scans"
  })
}
