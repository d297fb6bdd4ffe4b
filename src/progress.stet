// Works out where a claim stands from its scans, which are always given oldest first.
import json { Json }
import ./codes { Code }
import ./scan_format { Report }

// `ready` is as far as scans can take a claim. Only the office's review makes it `verified` or
// `turned_down`.
pub type Status =
  | awaiting_before
  | awaiting_after
  | counting
  | sent_back
  | ready
  | verified
  | turned_down

pub Status is Json

// A code's count runs from an after-repair scan that lacks it, until it reappears.
pub data Count { code: Code, is_running: Bool, clear_cycles: Int }

pub data Progress { status: Status, counts: List<Count> }

spec fn lacks_all(scan: Report, claimed: [Code]) -> Bool {
  every code in claimed { not scan.codes.has(code) }
}

// The scan at `start` is an after-repair scan, and it and every later one lack every code.
spec fn is_clear_from(scans: [Report], start: Int, claimed: [Code]) -> Bool {
  0 <= start < scans.size
    and scans[start].stage is :after
    and every at in start..scans.size { lacks_all(scans[at], claimed) }
}

pub spec fn begins_with_fault(scans: [Report], claimed: [Code]) -> Bool {
  scans.size > 0
    and scans[0].stage is :before
    and every code in claimed { scans[0].codes.has(code) }
}

pub fn shows_fault(scan: Report, claimed: [Code]) -> Bool {
  claim result == begins_with_fault([scan], claimed)

  scan.stage is :before and claimed.all(code => scan.codes.has(code))
}

// What the office pays for.
pub spec fn has_stayed_fixed(scans: [Report], claimed: [Code], required_cycles: Int) -> Bool {
  any start in 0..scans.size {
    is_clear_from(scans, start, claimed)
      and scans[scans.size - 1].cycles - scans[start].cycles >= required_cycles
  }
}

// One of the scans shows the code, at a count that none of an earlier claim's scans is above.
pub spec fn has_come_back(scans: [Report], code: Code, earlier: [Report]) -> Bool {
  any seen in scans {
    seen.codes.has(code) and every scan in earlier { scan.cycles <= seen.cycles }
  }
}

// The office never pays for the same drive cycles twice, or for the same sighting of a fault.
pub proof fn later_repair_is_new(
  scans: [Report],
  code: Code,
  paid: [Report],
  required_cycles: Int,
) {
  require never_goes_down(paid),
    required_cycles > 0,
    has_stayed_fixed(paid, [code], required_cycles)
  require never_goes_down(scans), has_come_back(scans, code, paid)
  claim every start in 0..scans.size {
    if is_clear_from(scans, start, [code]) {
      every scan in paid { scan.cycles <= scans[start].cycles }
    }
  }

  claim any seen in scans {
    seen.codes.has(code)
      and every scan in paid { not scan.codes.has(code) or scan.cycles < seen.cycles }
  }
}

pub spec fn never_goes_down(scans: [Report]) -> Bool {
  every later in 0..scans.size {
    every earlier in 0..later { scans[earlier].cycles <= scans[later].cycles }
  }
}

// A count runs from the first after-repair scan since its code was last seen, to the latest scan.
// If there's no such scan, it's stopped at zero.
spec fn is_true_count(count: Count, scans: [Report]) -> Bool {
  if count.is_running {
    any start in 0..scans.size {
      is_clear_from(scans, start, [count.code])
        and every earlier in 0..start { not is_clear_from(scans, earlier, [count.code]) }
        and count.clear_cycles == scans[scans.size - 1].cycles - scans[start].cycles
    }
  } else {
    count.clear_cycles == 0
      and every start in 0..scans.size { not is_clear_from(scans, start, [count.code]) }
  }
}

spec fn is_true_status(
  status: Status,
  scans: [Report],
  claimed: [Code],
  required_cycles: Int,
) -> Bool {
  is_repaired = any scan in scans { scan.stage is :after }
  is_clear = any start in 0..scans.size { is_clear_from(scans, start, claimed) }
  match status {
    :awaiting_before => scans.size == 0
    :awaiting_after => scans.size > 0 and not is_repaired
    :sent_back => is_repaired and not is_clear
    :counting => is_clear
      and if never_goes_down(scans) { not has_stayed_fixed(scans, claimed, required_cycles) }
    :ready => has_stayed_fixed(scans, claimed, required_cycles)
    :verified | :turned_down => false
  }
}

// It has the status that these scans call for, and the count of each claimed code, in order.
pub spec fn Progress.is_true_of(
  self,
  scans: [Report],
  claimed: [Code],
  required_cycles: Int,
) -> Bool {
  is_true_status(@status, scans, claimed, required_cycles)
    and @counts.size == claimed.size
    and every at, count in @counts { count.code == claimed[at] and is_true_count(count, scans) }
}

// Returns the position of the first after-repair scan since any of the codes was last seen.
fn clear_since(scans: [Report], claimed: [Code]) -> Size? {
  claim if result is some(start) { is_clear_from(scans, start, claimed) }
  claim every other in 0..scans.size {
    if is_clear_from(scans, other, claimed) { result is some(start) and start <= other }
  }

  var since: Size? = none
  for at in reverse 0..scans.size {
    if claimed.any(code => scans[at].codes.has(code)) { break }
    if scans[at].stage is :after { since = at }
  }

  since
}

fn cycles_since(scans: [Report], start: Size) -> Int {
  scans[scans.size - 1].cycles - scans[start].cycles
}

fn count_of(scans: [Report], code: Code) -> Count {
  claim result.code == code and is_true_count(result, scans)

  // A count never takes in a cycle from before a scan that has the code.
  claim if never_goes_down(scans) {
    every scan in scans {
      if scan.codes.has(code) {
        result.clear_cycles <= scans[scans.size - 1].cycles - scan.cycles
      }
    }
  }

  // Once the code has been seen, its count is zero until there's a new after-repair scan.
  claim every seen in 0..scans.size {
    if scans[seen].codes.has(code)
        and every at in seen + 1..scans.size { scans[at].stage is not :after } {
      result.clear_cycles == 0 and not result.is_running
    }
  }

  start = clear_since(scans, [code]) else return Count { code, is_running: false, clear_cycles: 0 }
  Count { code, is_running: true, clear_cycles: cycles_since(scans, start) }
}

pub fn status_of(scans: [Report], claimed: [Code], required_cycles: Int) -> Status {
  claim is_true_status(result, scans, claimed, required_cycles)

  // A garage whose repair has lasted isn't kept waiting.
  claim if never_goes_down(scans) and has_stayed_fixed(scans, claimed, required_cycles) {
    result is :ready
  }

  // After a repair, a claimed code in the latest scan sends the claim back.
  claim if scans.any(scan => scan.stage is :after)
      and not lacks_all(scans[scans.size - 1], claimed) {
    result is :sent_back
  }

  // The office never pays when a fault was seen more recently than the required cycles.
  claim if result is :ready and never_goes_down(scans) {
    every scan in scans {
      lacks_all(scan, claimed) or scans[scans.size - 1].cycles - scan.cycles >= required_cycles
    }
  }

  if scans.is_empty() { return :awaiting_before }
  if not scans.any(scan => scan.stage is :after) { return :awaiting_after }
  start = clear_since(scans, claimed) else return :sent_back
  if cycles_since(scans, start) >= required_cycles { :ready } else { :counting }
}

pub fn assess(scans: [Report], claimed: [Code], required_cycles: Int) -> Progress {
  claim result.is_true_of(scans, claimed, required_cycles)

  // The page never says that a repair has lasted above a count that falls short.
  claim if result.status is :ready and never_goes_down(scans) {
    every count in result.counts { count.clear_cycles >= required_cycles }
  }

  Progress {
    status: status_of(scans, claimed, required_cycles),
    counts: claimed.map(code => count_of(scans, code)),
  }
}
