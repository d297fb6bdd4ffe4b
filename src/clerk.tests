// A model of the service: a clerk who keeps a tally for each claim, scan by scan. It follows
// SPEC.md and NOTES.md, and shares no logic with the server.
import json
import server/scenarios { TestClient, power_loss, start }
import ./scenes/clients {
  car, conflict, export, id_at, log_in, new_garage, open_claim, reopen, strike, turn_down, upload,
  van, verify,
}
import ./scan_format { Stage }

const known_codes: List<Text> = ["P0301", "P0420", "C0035"]

// Each of these holds one claim at a time. `codes` are positions in `known_codes`.
data Desk { garage: Text, vin: Text, codes: List<Int> }

const desks: List<Desk> = [
  Desk { garage: "ann", vin: car, codes: [0, 1] },
  Desk { garage: "bo", vin: car, codes: [2, 1] },
  Desk { garage: "ann", vin: car, codes: [0] },
  Desk { garage: "bo", vin: van, codes: [0, 2] },
]

pub type DeskNumber = u8 where it < 4
pub type FaultBits = u8 where it < 8
pub type Driven = u8 where it <= 12
pub type MinutesLate = u8 where it <= 4
pub type Days = u8 where it <= 2

pub type ScansBack = u8 where it < 5

pub type Action =
  | scan(DeskNumber, Stage, Driven, FaultBits)
  | clear_scan(DeskNumber, Stage, Driven)
  | lower_scan(DeskNumber, FaultBits)
  | first_scan(DeskNumber, Stage, FaultBits)  // of a new claim, which refuses most
  | late_scan(DeskNumber, Stage, FaultBits, MinutesLate)  // at the vehicle's last count
  | late_repair(DeskNumber, MinutesLate, DeskNumber)  // just after the second desk sees its faults
  | send_again(DeskNumber)  // the latest export, whichever claim it was for
  | review(DeskNumber)
  | drive_and_review(DeskNumber)
  | leap_and_review(DeskNumber, Days, Bool)  // as far as those days allow, or one cycle more
  | repair_again(DeskNumber, Driven)         // from finding its faults to the review
  | strike(DeskNumber, ScansBack)
  | strike_cover(DeskNumber, DeskNumber, FaultBits, Bool)  // a scan that kept the second desk's out
  | turn_down(DeskNumber)
  | reopen(DeskNumber)
  // the second desk's, while it's turned down, and that desk's claim may then be deleted
  | reopen_after_scan(DeskNumber, DeskNumber, FaultBits, Bool)
  | reopen_after_strike(DeskNumber, ScansBack)
  | replace(DeskNumber)
  | crash

pub type Actions = List<Action> where it.size <= 24

data Reading { vin: Text, stage: Stage, cycles: Int, minute: Int, shown: List<Int>, note: Int }

fn faults_in(bits: FaultBits) -> List<Int> {
  every_fault: List<Int> = [0, 1, 2]
  every_fault.filter(fault => (Int(bits) >> fault) % 2 == 1)
}

// A scan in a claim, under the id that the server gave its upload.
data Entry { id: Text, reading: Reading, is_borrowed: Bool = false, is_struck: Bool = false }

// `starts` has the cycle at which each claimed code's count began, if it's running.
data Tally {
  path: Text,
  desk: Desk,
  starts: List<Int?>,
  entries: List<Entry> = [],
  is_verified: Bool = false,
  is_turned_down: Bool = false,
  is_reopened: Bool = false,
}

fn Tally.standing(self) -> List<Entry> { @entries.filter(entry => not entry.is_struck) }

fn Tally.filed(self) -> List<Reading> { @standing().map(entry => copy entry.reading) }

fn Tally.uploads(self) -> List<Reading> {
  @standing().filter(entry => not entry.is_borrowed).map(entry => copy entry.reading)
}

fn Tally.holds(self, id: Str) -> Bool { @entries.any(entry => entry.id == id) }

fn Tally.counts(self) -> List<Int> {
  latest = @filed().last()?.cycles else 0
  @starts.map(start => latest - (start else latest))
}

fn Tally.status(self) -> Text {
  if @is_verified { return "verified" }
  if @is_turned_down { return "turned_down" }
  if @uploads().is_empty() { return "awaiting_before" }
  if not @uploads().any(sent => sent.stage is :after) { return "awaiting_after" }
  if @starts.has(none) { return "sent_back" }
  if @counts().all(count => count >= 10) { "ready" } else { "counting" }
}

fn Tally.file(edit self, entry: Entry) {
  @entries.push(entry)
  if entry.is_struck { return }
  reading = entry.reading
  is_repair = reading.stage is :after and not entry.is_borrowed
  for at in 0..@starts.size {
    if reading.shown.has(@desk.codes[at]) {
      @starts[at] = none
    } else if is_repair and @starts[at] is none {
      @starts[at] = reading.cycles
    }
  }
}

// The claim borrows an export if that stops one of its counts.
fn Tally.wants(self, reading: Reading) -> Bool {
  if @is_verified or @desk.vin != reading.vin or @uploads().has(reading) { return false }
  reading.shown.any(fault => @desk.codes.find(fault) is some(place) and @starts[place] is not none)
}

fn Tally.offer(edit self, sent: Entry) {
  reading = sent.reading
  shown = reading.shown.filter(fault => @desk.codes.has(fault))
  if @wants(reading) {
    @file(Entry { id: sent.id, reading: Reading { ..reading, shown }, is_borrowed: true })
  }
}

// This claim is verified, and the other names one of its faults but hasn't seen that since.
fn Tally.has_paid_for(self, other: Tally) -> Bool {
  if not @is_verified or @desk.vin != other.desk.vin { return false }
  last = @filed().last()?.cycles else panic("a verified claim has scans")
  seen_since = other.filed().filter(filed => filed.cycles >= last).flat_map(filed => filed.shown)
  @desk.codes.any(fault => other.desk.codes.has(fault) and not seen_since.has(fault))
}

// This is another garage's claim, and is counting the same cycles for one of the other's faults.
fn Tally.competes_with(self, other: Tally) -> Bool {
  @status() is "counting" | "ready"
    and @desk.garage != other.desk.garage
    and @desk.vin == other.desk.vin
    and @desk.codes.any(fault => other.desk.codes.has(fault))
}

// The id of the first upload whose count is out of reach of the one before it.
fn Tally.first_jump(self) -> Text? {
  own = @standing().filter(entry => not entry.is_borrowed)
  for at in 1..own.size {
    (previous, next) = (own[at - 1].reading, own[at].reading)
    var reach = previous.cycles + 100, minute = previous.minute + 24 * 60
    while minute <= next.minute {
      reach += 100
      minute += 24 * 60
    }

    if next.cycles > reach { return own[at].id }
  }

  none
}

// `accepted` has every scan that a claim took or borrowed, in order.
data Clerk {
  clients: Map<Text, TestClient>,
  tallies: List<Tally> = [],
  accepted: List<Entry> = [],
  latest: Reading? = none,
  days_passed: Int = 0,
}

fn Clerk.client(self, name: Str) -> TestClient { @clients[name] }

fn Clerk.on_file(self, vin: Str) -> List<Reading> {
  @tallies.filter(tally => tally.desk.vin == vin).flat_map(tally => tally.filed())
}

fn Clerk.last_count(self, vin: Str) -> Int { @on_file(vin).map(filed => filed.cycles).max() else 0 }

fn Clerk.open(self, desk: Desk) -> Tally {
  path =
    open_claim(@client(desk.garage), desk.codes.map(fault => copy known_codes[fault]), desk.vin)
  Tally { path, desk, starts: desk.codes.map(_ => none) }
}

fn Clerk.refusal(self, tally: Tally, reading: Reading) -> Text? {
  if tally.is_verified { return "already_verified" }
  if tally.is_turned_down { return "turned_down" }
  if reading.vin != tally.desk.vin { return "wrong_vehicle" }
  if reading.cycles < @last_count(reading.vin) { return "cycles_went_down" }
  if tally.uploads().is_empty() {
    if reading.stage is not :before { return "before_scan_needed" }
    if not tally.desk.codes.all(fault => reading.shown.has(fault)) { return "code_not_shown" }
  }

  if reading.stage is :drive and tally.status() == "awaiting_after" { return "after_scan_needed" }
  seen_since = @on_file(reading.vin)
    .filter(filed => filed.cycles == reading.cycles and filed.minute > reading.minute)
    .flat_map(filed => filed.shown)
  if reading.stage is :after
      and tally.desk.codes.any(fault => seen_since.has(fault) and not reading.shown.has(fault)) {
    return "fault_seen_later"
  }

  none
}

// A refusal has no id in it, so the clerk reads that from a claim that should have the scan.
fn Clerk.offer_refused(edit self, reading: Reading) {
  borrower = @tallies.first_where(tally => tally.wants(reading)) else return
  entry = Entry { id: id_at(@client("office"), borrower.path, borrower.entries.size), reading }
  @accepted.push(entry)
  for edit tally in @tallies { tally.offer(entry) }
}

fn Clerk.send(edit self, at: Int, take reading: Reading) {
  entries = reading.shown.map(fault => "{known_codes[fault]} pending")
  text = export(reading.stage.name, reading.cycles, entries, reading.vin, reading.minute * 1m)
    + "# {reading.note}"
  reply = upload(@client(desks[at].garage), @tallies[at].path, text)
  if @tallies[at].entries.any(entry => not entry.is_borrowed and entry.reading == reading) {
    expect reply.status() == 200
  } else if @refusal(@tallies[at], reading) is some(code) {
    expect reply.status() == 409 and reply.text_at("error") == code
    if reading.vin == desks[at].vin and reading.cycles >= @last_count(reading.vin) {
      @offer_refused(reading)
    }
  } else {
    entry = Entry { id: reply.text_at("id"), reading }
    @accepted.push(entry)
    @tallies[at].file(entry)
    expect reply.status() == 201 and reply.text_at("claim_status") == @tallies[at].status()
    for edit other in @tallies { other.offer(entry) }
  }

  @latest = reading
}

// Scans are uploaded a minute apart.
fn Clerk.scan(edit self, at: Int, stage: Stage, driven: Int, shown: List<Int>, late: Int = 0) {
  vin = desks[at].vin
  note = (@latest?.note else 0) + 1
  cycles = max(@last_count(vin) + driven, 0)
  @send(at, Reading {
    vin,
    stage,
    cycles,
    minute: @days_passed * 24 * 60 + note - late,
    shown,
    note,
  })
}

fn Clerk.review(edit self, at: Int) {
  tally = @tallies[at]
  reply = verify(@client("office"), tally.path)
  in_the_way = @tallies.filter(paid => paid.has_paid_for(tally))
  rival = @tallies.first_where(other => other.competes_with(tally))  // No desk has two rivals.
  if tally.status() != "ready" {
    expect reply.status() == 409
    expect reply.text_at("error")
      == if tally.is_verified { "already_verified" } else { "not_ready" }
  } else if not in_the_way.is_empty() {
    expect reply.status() == 409 and reply.text_at("error") == "repair_already_verified"
    expect in_the_way.any(
      paid => reply.text_at("message").contains(paid.path.trim_prefix("/claims/"))
    )
  } else if tally.first_jump() is some(id) {
    expect conflict(reply) == "count_too_high" and reply.text_at("message").contains(id)
  } else if rival is some(other) {
    expect conflict(reply) == "competing_claim"
    expect reply.text_at("message").contains(other.path.trim_prefix("/claims/"))
  } else {
    expect reply.status() == 200
    @tallies[at].is_verified = true
  }
}

fn Clerk.drive_and_review(edit self, at: Int) {
  @scan(at, :drive, 10, [])
  @review(at)
}

// Keeps the tally again from the start. It keeps what it has, and unless it's turned down, it's
// offered what's left of the rest.
fn Clerk.recount(self, tally: Tally) -> Tally {
  var again = Tally { ..tally, starts: tally.starts.map(_ => none), entries: [] }
  left = @tallies.flat_map(other => other.standing())
  for sent in @accepted {
    if tally.entries.first_where(entry => entry.id == sent.id) is some(kept) {
      again.file(kept)
    } else if not tally.is_turned_down {
      shown = sent.reading.shown.filter(
        fault => left.any(entry => entry.id == sent.id and entry.reading.shown.has(fault))
      )
      again.offer(Entry { ..sent, reading: Reading { ..sent.reading, shown } })
    }
  }

  again
}

fn Clerk.strike(edit self, at: Int, named: Entry) {
  reply = strike(@client("office"), @tallies[at].path, named.id)
  holders = @tallies.filter(tally => tally.holds(named.id))
  if named.is_struck {
    expect conflict(reply) == "already_struck"
  } else if holders.any(tally => tally.is_verified) {
    expect conflict(reply) == "already_verified"
  } else if holders.any(tally => not tally.is_turned_down and tally.standing()[0].id == named.id) {
    expect conflict(reply) == "first_scan"
  } else {
    for edit tally in @tallies {
      for edit entry in tally.entries {
        if entry.id == named.id { entry.is_struck = true }
      }
    }

    recounted = @tallies.map(tally => @recount(tally))
    @tallies = recounted
    expect reply.status() == 200 and reply.text_at("status") == @tallies[at].status()
  }
}

// Strikes the claim's latest scan, or one that's further back, if it has so many.
fn Clerk.strike_recent(edit self, at: Int, back: Int) {
  entries = copy @tallies[at].entries
  if entries.get(entries.size - 1 - back) is some(named) { @strike(at, named) }
}

fn Clerk.turn_down(edit self, at: Int) {
  reply = turn_down(@client("office"), @tallies[at].path)
  if @tallies[at].is_verified {
    expect conflict(reply) == "already_verified"
  } else if @tallies[at].is_turned_down {
    expect conflict(reply) == "turned_down"
  } else {
    expect reply.status() == 200
    @tallies[at].is_turned_down = true
    @tallies[at].is_reopened = false
  }
}

// No garage here has enough claims to reach its quota.
fn Clerk.reopen(edit self, at: Int) {
  tally = copy @tallies[at]
  reply = reopen(@client("office"), tally.path)
  has_lost_fault = tally.standing().first() is some(first)
    and (first.is_borrowed
      or first.reading.stage is not :before
      or tally.desk.codes.any(fault => not first.reading.shown.has(fault)))
  if tally.is_verified {
    expect conflict(reply) == "already_verified"
  } else if not tally.is_turned_down {
    expect conflict(reply) == "not_turned_down"
  } else if has_lost_fault {
    expect conflict(reply) == "first_scan_struck"
  } else {
    @tallies[at] = @recount(Tally { ..tally, is_turned_down: false, is_reopened: true })
    expect reply.status() == 200 and reply.text_at("status") == @tallies[at].status()
  }
}

// A verified claim can't be deleted, and its scans still count.
fn Clerk.replace(edit self, at: Int) {
  status = @client("office").delete(@tallies[at].path).status()
  expect status == if @tallies[at].is_verified { 409 } else { 204 }
  if @tallies[at].is_verified { @tallies.push(@tallies[at]) }
  @tallies[at] = @open(desks[at])
}

// Whatever order they were uploaded in, the claim has an after-repair scan that's no older than any
// standing scan of the vehicle that shows one of its codes.
fn Clerk.is_still_repaired(self, tally: Tally) -> Bool {
  sightings =
    @on_file(tally.desk.vin).filter(filed => filed.shown.any(fault => tally.desk.codes.has(fault)))
  tally.uploads().any(repair => {
    repair.stage is :after
      and sightings.all(seen => (seen.cycles, seen.minute) <= (repair.cycles, repair.minute))
  })
}

fn Clerk.compare(self) {
  for tally in @tallies {
    garage = @client(tally.desk.garage)
    (shown, printed) = (garage.get(tally.path), garage.get("{tally.path}/verification"))
    expect shown.text_at("status") == tally.status()
    if shown.text_at("status") is "counting" | "ready" { expect @is_still_repaired(tally) }
    expect shown.body.contains(`"turned_down":`) == tally.is_turned_down
    expect shown.body.contains(`"reopened":`) == tally.is_reopened
    expect printed.status() == if tally.is_verified { 200 } else { 409 }
    expect garage.get("/claims?status={tally.status()}").contains(shown.text_at("id"))
    for at, count in tally.counts() {
      code = known_codes[tally.desk.codes[at]]
      var expected = json.object().put("code", code).put("clear_cycles", count)
      if tally.status() == "sent_back" and tally.starts[at] is none {
        seen = tally.standing().last_where(entry => entry.reading.shown.has(tally.desk.codes[at]))
        expected = expected.put("seen_in", seen?.id else panic("the first scan shows every code"))
      }

      expect shown.json_at("codes.{at}") == expected.finish()
      if tally.is_verified {
        expect printed.body.contains("<tr><td>{code}</td><td>{count}</td></tr>")
      }
    }

    listed = garage.get("{tally.path}/scans")
    expect listed.int_at("scans.size") == tally.entries.size
    for at, entry in tally.entries {
      expect listed.text_at("scans.{at}.id") == entry.id
      expect listed.int_at("scans.{at}.cycles") == entry.reading.cycles
      expect listed.json_at("scans.{at}.from_other_claim") == "{entry.is_borrowed}"
      expect listed.json_at("scans.{at}").contains(`"struck"`) == entry.is_struck
      expect listed.json_at("scans.{at}").contains(`"reason"`)
        == (entry.is_struck and not entry.is_borrowed)
    }
  }
}

// Takes each action on a running server, and compares every claim after it. Each claim has been
// repaired at the start, since few generated histories would get that far.
pub fn play(actions: [Action]) {
  clients = [new_garage("ann"), new_garage("bo"), log_in("office")]
  var clerk = Clerk { clients: Map.of(clients, client => (copy client.name, copy client)) }
  clerk.tallies = desks.map(desk => clerk.open(desk))
  for at, desk in desks { clerk.scan(at, :before, 5, desk.codes) }
  for at in 0..desks.size { clerk.scan(at, :after, 1, []) }
  for action in actions {
    match action {
      :scan(at, stage, driven, bits) => clerk.scan(at, stage, driven, faults_in(bits))
      :clear_scan(at, stage, driven) => clerk.scan(at, stage, driven, [])
      :lower_scan(at, bits) => clerk.scan(at, :after, -1, faults_in(bits))
      :first_scan(at, stage, bits) => {
        clerk.replace(at)
        clerk.scan(at, stage, 1, faults_in(bits))
      }
      :late_scan(at, stage, bits, late) => clerk.scan(at, stage, 0, faults_in(bits), late)
      :late_repair(at, late, finder) => {
        clerk.scan(finder, :drive, 0, desks[finder].codes)
        clerk.scan(at, :after, 0, [], late)
      }
      :send_again(at) => clerk.send(at, clerk.latest else panic("the scene begins with scans"))
      :review(at) => clerk.review(at)
      :drive_and_review(at) => clerk.drive_and_review(at)
      :leap_and_review(at, days, is_too_far) => {
        clerk.scan(at, :drive, 0, [])
        clerk.days_passed += days
        clerk.scan(at, :drive, 100 * (Int(days) + 1) + if is_too_far { 1 } else { 0 }, [])
        clerk.review(at)
      }
      :repair_again(at, driven) => {
        clerk.scan(at, :before, driven, desks[at].codes)
        clerk.scan(at, :after, 0, [])
        clerk.drive_and_review(at)
      }
      :strike(at, back) => clerk.strike_recent(at, back)
      :strike_cover(at, finder, bits, is_repaired_since) => {
        size = clerk.tallies[at].entries.size
        clerk.scan(at, :drive, 1, desks[at].codes)
        clerk.scan(finder, :drive, 1, faults_in(bits))
        if is_repaired_since { clerk.scan(at, :after, 1, []) }
        clerk.strike_recent(at, clerk.tallies[at].entries.size - 1 - size)
      }
      :turn_down(at) => clerk.turn_down(at)
      :reopen(at) => clerk.reopen(at)
      :reopen_after_scan(at, finder, bits, is_deleted) => {
        clerk.turn_down(at)
        clerk.scan(finder, :drive, 1, faults_in(bits))
        if is_deleted { clerk.replace(finder) }
        clerk.reopen(at)
      }
      :reopen_after_strike(at, back) => {
        clerk.turn_down(at)
        clerk.strike_recent(at, back)
        clerk.reopen(at)
      }
      :replace(at) => clerk.replace(at)
      :crash => {
        power_loss()
        start([])
      }
    }

    clerk.compare()
  }
}
