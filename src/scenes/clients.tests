// The server that the scenes run, and the requests that they send.
import json
import sim
import tasks
import time
import server/scenarios { Reply, TestClient, anonymous, as_user, start, wait }
import ../main

pub const car = "1HGCM82633A004352"
pub const van = "WDB9066331S123456"

const office_settings: [Str] = ["OFFICE_NAME=office", "OFFICE_PASSWORD=office password"]

pub fn with_server(scene: fn()) { scenarios.run(main.main, settings: office_settings, scene) }

fn serve_with_small_quota() -> u8 {
  main.serve(quota_bytes: 1_000) catch _ { return 1 }
  0
}

// Each garage has room for 1,000 bytes of exports.
pub fn with_small_quota(scene: fn()) {
  scenarios.run(serve_with_small_quota, settings: office_settings, scene)
}

// Starts the server again, which adds an office account with this name.
pub fn restart_as(name: Str) {
  start(["OFFICE_NAME={name}", "OFFICE_PASSWORD={name} password"])
}

pub fn credentials(name: Str) -> Text {
  json.object().put("name", name).put("password", "{name} password").finish()
}

pub fn log_in(name: Str) -> TestClient {
  as_user(name).with_login(anonymous().post("/login", credentials(name)))
}

pub fn new_garage(name: Str) -> TestClient {
  expect log_in("office").post("/garages", credentials(name)).status() == 201
  log_in(name)
}

pub fn post_claim(garage: TestClient, codes: List<Text> = ["P0301"], vin: Str = car) -> Reply {
  body = json.object().put("vin", vin).put("codes", codes).put("description", "By {garage.name}")
  garage.post("/claims", body.finish())
}

// Returns the new claim's path.
pub fn open_claim(garage: TestClient, codes: List<Text> = ["P0301"], vin: Str = car) -> Text {
  "/claims/{post_claim(garage, codes, vin).text_at("id")}"
}

const eight_o_clock = time.parse("2027-03-01T08:00:00Z") else panic("that's a time")

// The scenes' clock: how long after eight a scan is taken, unless its scene says otherwise. The
// higher its count, the later that is, and an after-repair scan follows the others at its count. It
// runs too slowly to excuse a jump, which takes a whole day for each 100 cycles.
pub fn usual_time(stage: Str, cycles: Int) -> Duration {
  cycles * 2s + if stage == "after" { 1s } else { 0s }
}

// An entry is a code and its state, such as "P0301 pending", or just a code, which is stored. `at`
// is how long after eight the scan was taken.
pub fn export(
  stage: Str,
  cycles: Int,
  entries: List<Text> = [],
  vin: Str = car,
  at: Duration? = none,
) -> Text {
  taken = time.format(eight_o_clock + (at else usual_time(stage, cycles)))
  var text = "REPAIR-SCAN 1\nvin {vin}\nstage {stage}\ntaken {taken}\ncycles {cycles}\n"
  for entry in entries {
    text.add(if entry.contains(" ") { "code {entry}\n" } else { "code {entry} stored\n" })
  }

  text + "end\n"
}

pub fn upload(client: TestClient, path: Str, text: Str) -> Reply {
  client.post("{path}/scans", text, :text)
}

// Returns the claim's status afterward, or the code of the refusal.
pub fn outcome(client: TestClient, path: Str, text: Str) -> Text {
  reply = upload(client, path, text)
  reply.text_at(if reply.status() == 201 { "claim_status" } else { "error" })
}

// Opens a claim for P0301, and uploads scans from before and after the repair, both at cycle 100.
pub fn repaired_claim(garage: TestClient, vin: Str = car) -> Text {
  path = open_claim(garage, vin: vin)
  expect outcome(garage, path, export("before", 100, ["P0301"], vin)) == "awaiting_after"
  expect outcome(garage, path, export("after", 100, [], vin)) == "counting"
  path
}

pub fn ready_claim(garage: TestClient, vin: Str = car) -> Text {
  path = repaired_claim(garage, vin)
  expect outcome(garage, path, export("drive", 110, [], vin)) == "ready"
  path
}

// The exports of one repair at this count, which is ready ten cycles on.
pub fn repair_exports(cycles: Int, faults: List<Text> = ["P0301"]) -> List<Text> {
  [export("before", cycles, faults), export("after", cycles), export("drive", cycles + 10)]
}

// Uploads each export to every claim before it goes on to the next.
pub fn upload_to_each(garage: TestClient, paths: [Text], exports: [Text]) {
  for text in exports {
    for path in paths { expect upload(garage, path, text).status() == 201 }
  }
}

// Opens two claims for P0301, and makes both ready with the same exports.
pub fn double_claim(garage: TestClient) -> (Text, Text) {
  (first, second) = (open_claim(garage), open_claim(garage))
  upload_to_each(garage, [first, second], repair_exports(100))
  (first, second)
}

// Returns the claim's status, and each code's count.
pub fn status_and_counts(client: TestClient, path: Str) -> (Text, List<Int>) {
  shown = client.get(path)
  counts = List.filled_by(shown.int_at("codes.size"), at => shown.int_at("codes.{at}.clear_cycles"))
  (shown.text_at("status"), counts)
}

pub fn verify(client: TestClient, path: Str) -> Reply { client.post("{path}/verification", "") }

pub fn turn_down(client: TestClient, path: Str, reason: Str = "Paid already") -> Reply {
  client.post("{path}/turn-down", json.object().put("reason", reason).finish())
}

pub fn reopen(client: TestClient, path: Str, reason: Str = "Invoice found") -> Reply {
  client.post("{path}/reopen", json.object().put("reason", reason).finish())
}

pub fn strike(client: TestClient, path: Str, scan_id: Str, reason: Str = "Mistyped") -> Reply {
  client.post("{path}/scans/{scan_id}/strike", json.object().put("reason", reason).finish())
}

// Returns the code of a reply that has to be a 409.
pub fn conflict(reply: Reply) -> Text {
  expect reply.status() == 409
  reply.text_at("error")
}

pub fn post_key(garage: TestClient) -> Reply {
  body = json.object().put("label", "{garage.name} bay 1").put("password", "{garage.name} password")
  garage.post("/keys", body.finish())
}

pub fn tool_with(key: Reply) -> TestClient { as_user("tool").with_login(key, token_at: "key") }

// Uploads a scan that has to be accepted, and returns its id.
pub fn send(
  garage: TestClient,
  path: Str,
  stage: Str,
  cycles: Int,
  shown: List<Text> = [],
) -> Text {
  reply = upload(garage, path, export(stage, cycles, shown))
  expect reply.status() == 201
  reply.text_at("id")
}

pub fn id_at(client: TestClient, path: Str, at: Int) -> Text {
  client.get("{path}/scans").text_at("scans.{at}.id")
}

// Each of the claim's scans, as its count and what it's marked with.
pub fn listing(client: TestClient, path: Str) -> Text {
  listed = client.get("{path}/scans")
  List
    .filled_by(listed.int_at("scans.size"), at => {
      borrowed = if listed.json_at("scans.{at}.from_other_claim") == "true" {
        " borrowed"
      } else {
        ""
      }

      struck = if listed.json_at("scans.{at}").contains(`"struck"`) { " struck" } else { "" }
      "{listed.int_at("scans.{at}.cycles")}{borrowed}{struck}"
    })
    .join(", ")
}

// Ann's drive 112 has sent her claim back, so it hasn't borrowed Bo's drive 115. Both show P0301.
pub data KeptOut { path: Text, bos_path: Text, at_112: Text, at_115: Text }

pub fn keep_out(ann: TestClient, bo: TestClient) -> KeptOut {
  bos_path = open_claim(bo, ["C0035"])
  _ = send(bo, bos_path, "before", 90, ["C0035"])
  _ = send(bo, bos_path, "after", 90)
  path = ready_claim(ann)
  at_112 = send(ann, path, "drive", 112, ["P0301"])
  at_115 = send(bo, bos_path, "drive", 115, ["P0301"])
  expect listing(ann, path) == "100, 100, 110, 112"
  KeptOut { path, bos_path, at_112, at_115 }
}

// Sends both requests at the same time, and returns their statuses. An upload has a file to save
// before its change, so the decision is held back in some runs, to let either come first.
pub fn race_upload(
  send_upload: concurrent fn() -> Reply,
  decide: concurrent fn() -> Reply,
) -> List<Int> {
  simulate(only: [], () => tasks.map_index(2, i => {
    if i == 0 { return send_upload().status() }
    wait(Duration.from_ms(Sim.below(3) * 50))
    decide().status()
  }))
}
