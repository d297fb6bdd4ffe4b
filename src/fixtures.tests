// Values for the tests that call functions directly, and run no server.
import server/attachments
import ./codes { Code }
import ./scan_format { Cycles, Report, Stage }
import ./state { Scan, Terms }

pub const terms = Terms {
  garage_id: "ann",
  garage_name: "Ann's Autos",
  vin: "1HGCM82633A004352",
  codes: ["P0301"],
  description: "New coil",
  required_cycles: 10,
  opened_at: Moment.epoch(),
}

pub const two_codes: List<Code> = ["P0301", "P0420"]

// All of these are taken at the same time.
pub fn report(stage: Stage, cycles: Cycles, shown: List<Code> = []) -> Report {
  codes = Frozen.of(Set.of(shown))
  Report { vin: terms.vin, stage, taken_at: Moment.epoch(), cycles, codes }
}

pub fn scan(stage: Stage, cycles: Cycles, shown: List<Code> = []) -> Scan {
  Scan {
    report: report(stage, cycles, shown),
    file: attachments.fake_file("{stage} {cycles}"),
    received_at: Moment.epoch(),
  }
}
