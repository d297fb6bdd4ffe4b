// Scenes in which a claim borrows a scan that another claim accepted.
import server/scenarios { wait }
import ./clients {
  export, log_in, new_garage, open_claim, outcome, race_upload, ready_claim, repair_exports,
  repaired_claim, status_and_counts, upload, upload_to_each, van, verify, with_server,
}

test "a code that another garage finds sends the claim back too" with scenarios {
  with_server(() => {
    (ann, bo, office) = (new_garage("ann"), new_garage("bo"), log_in("office"))
    (path, van_path, bos_path) =
      (ready_claim(ann), ready_claim(ann, van), open_claim(bo, ["C0035"]))
    expect outcome(bo, bos_path, export("before", 150, ["C0035"])) == "awaiting_after"
    expect ann.get(path).int_at("codes.0.clear_cycles") == 10  // A clear scan isn't Ann's evidence.

    sent = export("after", 151, ["B1000", "P0301 pending"])
    expect outcome(bo, bos_path, sent) == "counting"
    expect ann.get(path).text_at("status") == "sent_back"
    expect ann.get(van_path).text_at("status") == "ready"
    expect verify(office, path).text_at("error") == "not_ready"

    listed = ann.get("{path}/scans")
    expect listed.json_at("scans.3.from_other_claim") == "true" and not listed.contains("B1000")
    export_path = "{path}/scans/{listed.text_at("scans.3.id")}"
    expect ann.get(export_path).status() == 403
    hash = office.get("{path}/scans").text_at("scans.3.sha256")
    expect hash == bo.get("{bos_path}/scans").text_at("scans.1.sha256")
      and not listed.contains(hash)

    // Ann's claim still cites the export.
    expect office.delete(bos_path).status() == 204
    wait(1h)
    expect office.get(export_path).body == sent
  })
}

test "one scan sends several claims back, each for its own codes, and spares a verified one"
    with scenarios {
  with_server(() => {
    (ann, bo, office) = (new_garage("ann"), new_garage("bo"), log_in("office"))
    paths = [
      open_claim(ann, ["P0301", "P0420"]),
      open_claim(ann, ["P0420", "U0100", "C0035"]),
      open_claim(ann, ["U0100"]),
      open_claim(ann, ["P0420"]),
    ]

    upload_to_each(ann, paths, repair_exports(100, ["P0301", "P0420", "U0100", "C0035"]))
    expect verify(office, paths[3]).status() == 200
    found = export("before", 114, ["B1000", "C0035 pending", "P0420 pending"])
    expect outcome(bo, open_claim(bo, ["B1000"]), found) == "awaiting_after"
    expect status_and_counts(ann, paths[0]) == ("sent_back", [14, 0])
    expect status_and_counts(ann, paths[1]) == ("sent_back", [0, 14, 0])
    expect status_and_counts(ann, paths[2]) == ("ready", [10])
    expect status_and_counts(ann, paths[3]) == ("verified", [10])
    expect ann.get("{paths[1]}/scans").json_at("scans.3.claimed_codes") == `["P0420","C0035"]`
  })
}

test "an export doesn't send back a claim that it was already uploaded to" with scenarios {
  with_server(() => {
    ann = new_garage("ann")
    (path, first) = (repaired_claim(ann), export("before", 100, ["P0301"]))
    expect outcome(ann, open_claim(ann), first) == "awaiting_after"
    expect status_and_counts(ann, path) == ("counting", [0])
    expect outcome(ann, open_claim(ann), first + "# Scanned again") == "awaiting_after"
    expect status_and_counts(ann, path) == ("sent_back", [0])
  })
}

test "a borrowed scan keeps its times, and refuses an older repair once its source is deleted"
    with scenarios {
  with_server(() => {
    (ann, bo, office) = (new_garage("ann"), new_garage("bo"), log_in("office"))
    (path, bos_path) = (open_claim(ann), open_claim(bo))
    expect outcome(ann, path, export("before", 100, ["P0301"])) == "awaiting_after"
    expect outcome(ann, path, export("after", 100, at: 60m)) == "counting"
    wait(3h)
    found = export("before", 105, ["P0301"], at: 180m)
    expect outcome(bo, bos_path, found) == "awaiting_after"
    expect status_and_counts(ann, path) == ("sent_back", [0])

    (borrowed, source) = (ann.get("{path}/scans"), bo.get("{bos_path}/scans"))
    for field in ["taken_at", "received_at"] {
      expect borrowed.text_at("scans.2.{field}") == source.text_at("scans.0.{field}")
    }

    expect office.delete(bos_path).status() == 204
    expect outcome(ann, path, export("after", 105, at: 150m)) == "fault_seen_later"
    expect outcome(ann, path, export("after", 105, at: 210m)) == "counting"
  })
}

test "of a review and another garage's scan at the same time, the first decides" with scenarios {
  with_server(() => {
    (ann, bo, office) = (new_garage("ann"), new_garage("bo"), log_in("office"))
    (path, bos_path) = (ready_claim(ann), open_claim(bo))
    statuses = race_upload(
      () => upload(bo, bos_path, export("before", 111, ["P0301 pending"])),
      () => verify(office, path),
    )

    expect statuses[0] == 201
    ending = (statuses[1], status_and_counts(ann, path))
    expect ending == (409, ("sent_back", [0])) or ending == (200, ("verified", [10]))
  })
}
