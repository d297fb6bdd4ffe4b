// Scenes about the keys of a garage's scan tools.
import server/scenarios
import ./clients {
  export, log_in, new_garage, open_claim, outcome, post_claim, post_key, repaired_claim, tool_with,
  upload, with_server,
}

test "a scan tool uploads to its garage's claims, and can do nothing else" with scenarios {
  with_server(() => {
    (ann, bo) = (new_garage("ann"), new_garage("bo"))
    (tool, path) = (tool_with(post_key(ann)), open_claim(ann))
    sent = export("before", 5, ["P0301"])
    expect upload(tool, open_claim(bo), sent).status() == 404
    expect outcome(tool, path, sent) == "awaiting_after"
    expect tool.get(path).status() == 401 and tool.get("{path}/scans").status() == 401
    expect post_claim(tool).status() == 401 and post_key(tool).status() == 401
  })
}

test "a key ends when it's revoked, or the office resets the password" with scenarios {
  with_server(() => {
    (ann, office) = (new_garage("ann"), log_in("office"))
    expect post_key(office).status() == 403
    (first, second, path) = (post_key(ann), post_key(ann), repaired_claim(ann))
    expect new_garage("bo").delete("/keys/{first.text_at("id")}").status() == 404
    expect ann.delete("/keys/{first.text_at("id")}").status() == 204
    expect ann.get("/keys").int_at("keys.size") == 1
    expect upload(tool_with(first), path, export("drive", 101)).status() == 401
    expect upload(tool_with(second), path, export("drive", 101)).status() == 201

    id = office.get("/garages").text_at("garages.0.id")
    expect office.put("/garages/{id}/password", `{"password":"shut out for now"}`).status() == 204
    expect upload(tool_with(second), path, export("drive", 102)).status() == 401
  })
}

test "logging out ends that session alone, and not a key that it made" with scenarios {
  with_server(() => {
    (first, second) = (new_garage("ann"), log_in("ann"))
    tool = tool_with(post_key(second))
    expect second.post("/logout", "").status() == 204
    expect second.get("/claims").status() == 401
    expect first.get("/claims").status() == 200
    expect upload(tool, open_claim(first), export("before", 100, ["P0301"])).status() == 201
  })
}
