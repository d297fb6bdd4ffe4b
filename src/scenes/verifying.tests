// Scenes in which the office verifies a claim, and its garage gets the page. payments.tests has
// those in which a ready claim is refused.
import server/scenarios { power_loss, start }
import ./clients {
  car, export, log_in, new_garage, open_claim, outcome, race_upload, ready_claim, repaired_claim,
  upload, verify, with_server,
}

test "the office verifies a claim once it's ready, and it's then final" with scenarios {
  with_server(() => {
    (ann, office) = (new_garage("ann"), log_in("office"))
    path = repaired_claim(ann)
    expect outcome(ann, path, export("drive", 109)) == "counting"
    expect verify(office, path).text_at("error") == "not_ready"
    expect office.get("/claims?status=ready").int_at("claims.size") == 0

    expect outcome(ann, path, export("drive", 110)) == "ready"
    expect office.get("/claims?status=ready").int_at("claims.size") == 1
    expect verify(ann, path).status() == 403
    expect verify(office, path).text_at("status") == "verified"

    power_loss()
    start([])
    expect ann.get("/claims?status=verified").int_at("claims.size") == 1
    expect verify(office, path).text_at("error") == "already_verified"
    expect office.delete(path).text_at("error") == "already_verified"
    expect outcome(ann, path, export("drive", 111)) == "already_verified"
  })
}

test "only a verified claim has a page, which shows its codes and scans" with scenarios {
  with_server(() => {
    (ann, office) = (new_garage("<b>ann"), log_in("office"))
    path = ready_claim(ann)
    expect ann.get("{path}/verification").text_at("error") == "not_verified"
    expect outcome(ann, path, export("drive", 112)) == "ready"
    expect verify(office, path).status() == 200
    expect new_garage("bo").get("{path}/verification").status() == 404

    printed = ann.get("{path}/verification")
    expect printed.header("content-type").starts_with("text/html")
    for part in [
      "10 drive cycles after the repair",
      "<dd>{car}</dd>",
      "<dd>2027-03-01 by office</dd>",
      "<tr><td>P0301</td><td>12</td></tr>",
      "<td>Before repair</td><td>2027-03-01</td><td>100</td>\n<td>P0301</td>",
      "<td>After driving</td><td>2027-03-01</td><td>112</td>\n<td>None</td>",
      "<dd>By &lt;b&gt;ann</dd>",
    ] {
      expect printed.body.contains(part)
    }

    expect not printed.body.contains("<b>")
  })
}

test "a verified claim stays verified when its code is found later" with scenarios {
  with_server(() => {
    (ann, office) = (new_garage("ann"), log_in("office"))
    path = ready_claim(ann)
    expect verify(office, path).status() == 200
    expect outcome(ann, open_claim(ann), export("before", 900, ["P0301"])) == "awaiting_after"
    expect ann.get(path).text_at("status") == "verified"
  })
}

test "of a review and a reappearance at the same time, only one gets through" with scenarios {
  with_server(() => {
    (ann, office) = (new_garage("ann"), log_in("office"))
    path = ready_claim(ann)
    statuses = race_upload(
      () => upload(ann, path, export("drive", 111, ["P0301 pending"])),
      () => verify(office, path),
    )

    ending = (statuses[0], statuses[1], copy ann.get(path).text_at("status"))
    expect ending == (201, 409, "sent_back") or ending == (409, 200, "verified")
  })
}
