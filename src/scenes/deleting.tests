// Scenes in which the office deletes a claim.
import runtime
import server/scenarios { TestClient, becomes_true, count_files_containing, day, stored_rows, wait }
import ./clients {
  export, log_in, new_garage, open_claim, outcome, post_claim, repaired_claim, upload, with_server,
}

test "a claim's exports go when the office deletes it, and so does a wrong count" with scenarios {
  with_server(() => {
    (ann, office) = (new_garage("ann"), log_in("office"))
    path = repaired_claim(ann)
    expect outcome(ann, path, export("drive", 99_999) + "# mistyped") == "ready"
    expect outcome(ann, path, export("drive", 105) + "# refused") == "cycles_went_down"
    expect ann.delete(path).status() == 403
    wait(day)
    expect count_files_containing("# mistyped") == 1 and count_files_containing("# refused") == 0

    expect office.delete(path).status() == 204
    expect ann.get(path).status() == 404
    expect becomes_true(10m, () => count_files_containing("# mistyped") == 0)
    _ = repaired_claim(ann)
  })
}

// Opens a claim for P0301, and uploads this many scans that show it, from cycle 500 on.
fn long_claim(garage: TestClient, size: Int) -> Text {
  path = open_claim(garage)
  for at in 0..size {
    expect upload(garage, path, export("before", 500 + at, ["P0301"]) + "# long").status() == 201
  }

  path
}

test "a claim of any length is deleted with all its scans, even if memory is short" with scenarios {
  size = each(0, 1, 20, 21, 50, 51, 100, 101)
  with_server(() => {
    (ann, office) = (new_garage("ann"), log_in("office"))
    path = long_claim(ann, size)
    runtime.simulate_memory_shortage(true)
    expect post_claim(ann).status() == 507
    expect office.delete(path).status() == 204
    expect ann.get(path).status() == 404 and stored_rows("scans").is_empty()
  })
}

test "whatever fails, a claim is whole or gone, and then its scans go too" with scenarios {
  set_time_limit(5m)
  with_server(() => {
    (ann, office) = (new_garage("ann"), log_in("office"))
    (path, next_path) = (long_claim(ann, 51), open_claim(ann))
    deleted = simulate(() => office.delete(path))
    is_gone = ann.get(path).status() == 404
    if deleted.end is :status(204) { expect is_gone }
    lower = outcome(ann, next_path, export("before", 100, ["P0301"]))
    if is_gone {
      expect lower == "awaiting_after"
      expect becomes_true(10m, () => count_files_containing("# long") == 0)
      expect stored_rows("scans").size == 1 and stored_rows("deletions").is_empty()
    } else {
      expect lower == "cycles_went_down"
      expect ann.get("{path}/scans?limit=200").int_at("scans.size") == 51
    }
  })
}
