import ./fixtures { report, two_codes }
import ./scan_format { Stage }

// The status and both counts, when ten cycles are required and these follow the first scan.
fn status_and_counts(later: List<Report>) -> (Status, List<Int>) {
  var scans: List<Report> = [report(:before, 100, two_codes)]
  scans.append(later)
  progress = assess(scans, two_codes, 10)
  (progress.status, progress.counts.map(count => count.clear_cycles))
}

test "a claim waits for a scan from each side of the repair" {
  expect assess([], two_codes, 10).status == :awaiting_before
  expect status_and_counts([]) == (:awaiting_after, [0, 0])
}

test "cycles count from the after-repair scan, and exactly the required number is enough" {
  expect status_and_counts([report(:after, 150)]) == (:counting, [0, 0])
  expect status_and_counts([report(:after, 150), report(:drive, 159)]) == (:counting, [9, 9])
  expect status_and_counts([report(:after, 150), report(:drive, 160)]) == (:ready, [10, 10])
}

test "a code that isn't claimed doesn't matter" {
  expect status_and_counts([report(:after, 100, ["B1000"]), report(:drive, 110, ["B1000"])])
    == (:ready, [10, 10])
}

test "a code in the after-repair scan sends the claim back" {
  expect status_and_counts([report(:after, 100, ["P0301"]), report(:drive, 120)])
    == (:sent_back, [0, 20])
}

test "a code that reappears restarts its own count, from the next after-repair scan" {
  back: List<Report> = [report(:after, 100), report(:drive, 104, ["P0420"]), report(:drive, 120)]
  expect status_and_counts(back) == (:sent_back, [20, 0])
  expect status_and_counts(back + [report(:after, 121), report(:drive, 130)])
    == (:counting, [30, 9])
  expect status_and_counts(back + [report(:after, 121), report(:drive, 131)]) == (:ready, [31, 10])
}

test "a code counts at or past the required cycles too" {
  late = report(:drive, each(110, 999_999_999), ["P0301"])
  expect status_and_counts([report(:after, 100), report(:drive, 110), late]).0 == :sent_back
}

type Step = u8 where it <= 6

// The model keeps a running count for each code, as a clerk would.
test "it agrees with a tally that's kept scan by scan" (steps: List<(Stage, Step, Step, Step)>) {
  var later = List<Report>(), cycles = 100, tallies: List<Int?> = [none, none], is_repaired = false
  for (stage, driven, first, second) in steps {
    cycles += driven
    is_repaired = is_repaired or stage is :after
    var shown = List<Code>()
    for at, draw in [first, second] {
      if draw == 6 {
        shown.push(two_codes[at])
        tallies[at] = none
      } else if tallies[at] is some(tally) {
        tallies[at] = tally + driven
      } else if stage is :after {
        tallies[at] = 0
      }
    }

    later.push(report(stage, cycles, shown))
    counts = tallies.map(tally => tally else 0)
    status: Status = if not is_repaired {
      :awaiting_after
    } else if tallies.has(none) {
      :sent_back
    } else if counts.all(count => count >= 10) {
      :ready
    } else {
      :counting
    }

    expect status_and_counts(later) == (status, counts)
  }
}
