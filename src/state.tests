// These tests break each rule in `State.rules` on purpose. The routes never do, so nothing else
// would notice if a rule were weakened or removed.

import ./fixtures { report, scan, terms }

// Ann's garage has the claim "c", with scans from before and after the repair.
fn with_open_claim() -> State {
  var state = State {}
  state.claims.insert("c", Claim(terms))
  state.scans.insert(("c", "1"), scan(:before, 100, terms.codes))
  state.scans.insert(("c", "2"), scan(:after, 101))
  state
}

fn is_allowed(before: State, user_id: Str, make_edit: fn(edit State)) -> Bool {
  var after = copy before
  var tx = saved_state.fake_tx(
    user_id,
    Moment.epoch(),
    role: if user_id == "office" { access.office_role } else { 0 },
  )
  make_edit(edit after)
  saved_state.run_rules(before, after, edit tx)
  tx.broken_rule is none
}

fn edit_claim(edit state: State, change: fn(edit Claim)) { expect state.claims.update("c", change) }

fn with_scan(take last: Scan) -> State {
  var state = with_open_claim()
  state.scans.insert(("c", "3"), last)
  state
}

fn verify(edit state: State) {
  verification = Verification { reviewer_name: "office", verified_at: Moment.epoch() }
  edit_claim(edit state, repair => repair.verification = verification)
}

fn delete(edit state: State) {
  state.claims.remove("c")
  _ = state.scans.remove_range(:under("c"))
}

test "a garage opens its own claims, and their terms never change" {
  before = with_open_claim()
  expect is_allowed(before, "ann", state => state.claims.insert("d", Claim(terms)))
  expect not is_allowed(before, "bo", state => state.claims.insert("d", Claim(terms)))
  expect not is_allowed(before, "ann", state => {
    edit_claim(edit state, repair => repair.terms.required_cycles = 1)
  })
}

test "a scan is kept as it came while its claim exists" {
  before = with_open_claim()
  expect not is_allowed(before, "ann", state => state.scans.remove(("c", "2")))
  expect not is_allowed(before, "ann", state => state.scans.put(("c", "2"), scan(:after, 102)))
}

test "only the office deletes a claim" {
  before = with_open_claim()
  expect is_allowed(before, "office", delete)
  expect not is_allowed(before, "ann", delete)
}

test "a change is small enough for a full service" {
  size = each(20, 21)
  var before = with_open_claim()
  for at in 2..size { before.scans.insert(("c", "3.{at}"), scan(:drive, 100 + at)) }
  expect is_allowed(before, "office", delete) == (size == 20)
}

test "only a claim's garage uploads to it" {
  user_id = each("ann", "bo", "office")
  added = scan(:drive, 102)
  expect is_allowed(with_open_claim(), user_id, state => state.scans.insert(("c", "3"), added))
    == (user_id == "ann")
}

fn may_borrow(take borrowed: Scan) -> Bool {
  borrowed.is_borrowed = true
  is_allowed(with_open_claim(), "bo", state => state.scans.insert(("c", "3"), borrowed))
}

test "a borrowed scan is a drive scan with only its claim's codes" {
  expect may_borrow(scan(:drive, 102, ["P0301"]))
  expect not may_borrow(scan(:after, 102, ["P0301"]))
  expect not may_borrow(scan(:drive, 102, ["P0301", "B1000"]))
}

test "a scan has its claim's VIN" {
  var stray = scan(:drive, 102)
  expect is_allowed(with_open_claim(), "ann", state => state.scans.insert(("c", "3"), stray))
  stray.report.vin = "WDB9066331S123456"
  expect not is_allowed(with_open_claim(), "ann", state => state.scans.insert(("c", "3"), stray))
}

test "a vehicle's drive-cycle count never goes down" {
  before = with_open_claim()
  expect is_allowed(before, "ann", state => state.scans.insert(("c", "3"), scan(:drive, 101)))
  expect not is_allowed(before, "ann", state => state.scans.insert(("c", "3"), scan(:drive, 100)))
}

test "a vehicle's last count is the highest in any claim, and never another vehicle's" {
  var state = with_open_claim()
  state.scans.insert(("b", "1"), scan(:before, 1_000))
  state.scans.insert(("d", "1"), scan(:before, 99))
  expect state.last_cycles(terms.vin) == 1_000
  expect state.last_cycles(each("1HGCM82633A004351", "1HGCM82633A004353", "1HGCM")) is none
}

test "a deleted claim's scans count for nothing while they wait to be removed" {
  var state = with_open_claim()
  state.scans.insert(("b", "1"), scan(:before, 101, terms.codes))
  state.scans.insert(("b", "2"), scan(:drive, 1_000))
  repair = Report { ..report(:after, 101), taken_at: Moment.epoch() - 1s }
  expect state.last_cycles(terms.vin) == 1_000 and state.has_later_fault(repair, terms.codes)

  state.deletions.insert("b", Deletion { due_at: Moment.epoch() })
  expect state.last_cycles(terms.vin) == 101 and not state.has_later_fault(repair, terms.codes)
  state.deletions.insert("c", Deletion { due_at: Moment.epoch() })
  expect state.last_cycles(terms.vin) is none
}

test "a fault counts as later by a microsecond, but not at the same time or on another vehicle" {
  (state, repair) = (with_open_claim(), report(:after, 100))
  earlier = Report { ..repair, taken_at: repair.taken_at - 1us }
  expect state.has_later_fault(earlier, terms.codes)
  expect not state.has_later_fault(repair, terms.codes)
  expect not state.has_later_fault(Report { ..earlier, vin: "1HGCM82633A004351" }, terms.codes)
}

test "only the office verifies a claim, and only if its scans support it" {
  expect is_allowed(with_scan(scan(:drive, 111)), "office", verify)
  expect not is_allowed(with_scan(scan(:drive, 111)), "ann", verify)
  expect not is_allowed(with_scan(scan(:drive, 110)), "office", verify)
  expect not is_allowed(with_scan(scan(:drive, 111, terms.codes)), "office", verify)
}

test "a claim isn't verified unless it began with a before-repair scan that shows its codes" {
  var before = with_scan(scan(:drive, 111))
  before.scans.put(
    ("c", "1"),
    each(scan(:before, 100), scan(:before, 100, ["P0302"]), scan(:drive, 100, terms.codes)),
  )
  expect not is_allowed(before, "office", verify)
}

test "a verified claim never changes, and takes no scan" {
  var before = with_scan(scan(:drive, 111))
  verify(edit before)
  expect not is_allowed(before, "office", state => {
    edit_claim(edit state, repair => repair.verification = none)
  })

  expect not is_allowed(before, "office", state => state.claims.remove("c"))
  added = Scan { ..scan(:drive, 112), is_borrowed: each(false, true) }
  expect not is_allowed(before, "ann", state => state.scans.insert(("c", "4"), added))
}

const decision = Decision { by: "office", at: Moment.epoch(), reason: "Mistyped" }

fn turn_down(edit state: State) {
  edit_claim(edit state, repair => repair = Claim {
    ..repair,
    turned_down: decision,
    reopened: none,
  })
}

fn reopen(edit state: State) {
  edit_claim(edit state, repair => repair = Claim {
    ..repair,
    turned_down: none,
    reopened: decision,
  })
}

test "only the office turns a claim down, and that's never rewritten or just dropped" {
  var before = with_open_claim()
  expect is_allowed(before, "office", turn_down)
  expect not is_allowed(before, "ann", turn_down)

  turn_down(edit before)
  other = each(none, some(Decision { ..decision, reason: "Paid already" }))
  expect not is_allowed(before, "office", state => {
    edit_claim(edit state, repair => repair.turned_down = other)
  })
}

test "only the office reopens a claim, and only one that's turned down" {
  var before = with_open_claim()
  expect not is_allowed(before, "office", reopen)
  expect not is_allowed(before, "ann", state => {
    state.claims.insert("d", Claim { ..Claim(terms), reopened: decision })
  })

  turn_down(edit before)
  expect is_allowed(before, "office", reopen)
  expect not is_allowed(before, "ann", reopen)

  reopen(edit before)
  other = each(none, some(Decision { ..decision, reason: "Invoice found" }))
  expect not is_allowed(before, "office", state => {
    edit_claim(edit state, repair => repair.reopened = other)
  })
}

test "a claim is never both turned down and reopened" {
  var before = with_open_claim()
  turn_down(edit before)
  expect not is_allowed(before, "office", state => {
    edit_claim(edit state, repair => repair.reopened = decision)
  })

  reopen(edit before)
  expect is_allowed(before, "office", turn_down)
  expect not is_allowed(before, "office", state => {
    edit_claim(edit state, repair => repair.turned_down = decision)
  })
}

test "a turned-down claim is never verified, and takes no scan but a borrowed one" {
  var before = with_scan(scan(:drive, 111))
  turn_down(edit before)
  expect not is_allowed(before, "office", verify)
  expect not is_allowed(before, "office", state => {
    reopen(edit state)
    verify(edit state)
  })

  expect not is_allowed(before, "ann", state => state.scans.insert(("c", "4"), scan(:drive, 112)))
  borrowed = Scan { ..scan(:drive, 112, terms.codes), is_borrowed: true }
  expect is_allowed(before, "bo", state => state.scans.insert(("c", "4"), borrowed))
  expect is_allowed(before, "office", delete)
}

fn strike(edit state: State, scan_id: Str) {
  expect state.scans.update(("c", scan_id), scan => scan.struck = Frozen.of(decision))
}

test "only the office strikes a scan, and never a verified claim's" {
  var before = with_scan(scan(:drive, 111))
  expect is_allowed(before, "office", state => strike(edit state, "2"))
  expect not is_allowed(before, "ann", state => strike(edit state, "2"))
  expect not is_allowed(before, "office", state => {
    strike(edit state, "3")
    verify(edit state)
  })

  verify(edit before)
  expect not is_allowed(before, "office", state => strike(edit state, "2"))
}

test "a strike changes nothing else in a scan, and is for good" {
  var before = with_open_claim()
  expect not is_allowed(before, "office", state => {
    state.scans.put(("c", "2"), Scan { ..scan(:after, 102), struck: Frozen.of(decision) })
  })

  strike(edit before, "2")
  struck = each(none, some(Frozen.of(Decision { ..decision, reason: "False" })))
  expect not is_allowed(before, "office", state => {
    expect state.scans.update(("c", "2"), scan => scan.struck = struck)
  })

  expect not is_allowed(before, "office", state => state.scans.remove(("c", "2")))
}

test "a claim isn't verified on the strength of a struck scan" {
  var before = with_scan(scan(:drive, 111))
  strike(edit before, each("1", "2", "3"))
  expect not is_allowed(before, "office", verify)
}

test "a struck scan isn't the vehicle's last count, a later fault or where a code was seen" {
  var state = with_scan(scan(:drive, 105, terms.codes))
  repair = Report { ..report(:after, 105), taken_at: Moment.epoch() - 1s }
  expect state.last_cycles(terms.vin) == 105 and state.has_later_fault(repair, terms.codes)
  expect state.last_seen("c", terms.codes).get("P0301") == "3"

  strike(edit state, "3")
  if each(false, true) {
    state.deletions.insert("b", Deletion { due_at: Moment.epoch() })
  }

  expect state.last_cycles(terms.vin) == 101 and not state.has_later_fault(repair, terms.codes)
  expect state.last_seen("c", terms.codes).get("P0301") == "1"
}

test "a scan below the vehicle's count is added only as a copy of a standing scan, with its count" {
  var before = with_scan(scan(:drive, 111))
  before.claims.insert("d", Claim(terms))
  (scan_id, cycles, is_borrowed) = (each("2", "4"), each(100, 101), each(false, true))
  is_struck = each(false, true)
  if is_struck { strike(edit before, "2") }
  late = Scan { ..scan(:drive, cycles), is_borrowed }
  expect is_allowed(before, "ann", state => state.scans.insert(("d", scan_id), late))
    == (scan_id == "2" and cycles == 101 and is_borrowed and not is_struck)
}
