// The routes for a claim's scans.
import error
import json { Json }
import server/attachments
import server/http { Request, Response, SignedIn }
import server/saved_state { Tx }
import server/verbs { Verbs }
import ./access { Viewer }
import ./claims { DecisionView, PageSize }
import ./codes { Code }
import ./filing
import ./intake
import ./progress { Status }
import ./scan_format { Report, Unreadable }
import ./state { database, Scan, State, Terms }

pub fn add_routes(edit router: http.Router<Text>) {
  // "_" is a session, and "key" is a scan tool's key.
  router.with(http.Options { caller_kinds: ["_", "key"] }, group => {
    group.write("POST /claims/:id/scans", upload)
  })

  router.read("GET /claims/:id/scans", list)
  router.stream("GET /claims/:id/scans/:scan_id", download)
}

data Receipt is Json { id: Text, claim_status: Status }
data BadExport is Json { error: Text, message: Text, line: Int }

fn refuse_export(unreadable: Unreadable) -> Response {
  Unreadable { line, problem } = unreadable
  body = BadExport { error: "bad_export", message: "line {line}: {problem.message}", line }
  http.json(400, json.encode(body))
}

// What an upload's change saved. A change that fails isn't saved, so the refusal of an export that
// claims have borrowed is kept for afterward.
type Saved = added(Receipt) | repeated(Receipt) | only_borrowed(error.Error)

fn upload(caller: SignedIn<Text>, request: Request, id: Str, export: http.Body) -> Response {
  // This keeps a stranger's upload off the disk. The change tests it again.
  database.read(request, state => access.permit_upload(state, access.viewer_for(caller), id))
  report = scan_format.parse(export.bytes) catch e { return refuse_export(e) }
  match save_export(caller, id, export.bytes, report) {
    :added(receipt) => http.json_of(201, receipt)
    :repeated(receipt) => http.json_of(200, receipt)
    :only_borrowed(refusal) => fail refusal
  }
}

// Puts the export on the disk, where it stays only if the change leaves a scan that cites it.
fn save_export(caller: SignedIn<Text>, id: Str, contents: [u8], report: Report) -> Saved {
  folder = database.upload_folder()
  attachments.create_many(caller, caller.id, folder, [contents], database, (state, tx, files) => {
    access.permit_upload(state, access.writer_for(tx), id)
    file_scan(edit state, edit tx, id, report, files[0])
  }) catch error.Error { status: 403, code: "over_quota", .. } {
    fail error.forbidden("The garage has no room left for this export.", code: "over_quota")
  }
}

fn file_scan(
  edit state: State,
  edit tx: Tx,
  id: Str,
  report: Report,
  file: attachments.File,
) -> Saved {
  // A tool that got no reply sends its export again, and that mustn't count as another scan.
  if filing.find_export(state, id, file.sha256) is some(earlier_id) {
    return :repeated(receipt_for(state, id, earlier_id))
  }

  scan_id = tx.new_id()
  match intake.add_scan(edit state, id, scan_id, Scan { report, file, received_at: tx.now }) {
    :accepted => :added(receipt_for(state, id, scan_id))
    :refused(refusal) => fail refusal
    :refused_but_borrowed(refusal) => :only_borrowed(refusal)
  }
}

fn receipt_for(state: State, id: Str, scan_id: Str) -> Receipt {
  Receipt { id: scan_id, claim_status: error.found(state.claims.get(id)).status() }
}

data ScanView is Json {
  id: Text,
  stage: Text,
  cycles: Int,
  taken_at: Moment,
  received_at: Moment,
  claimed_codes: List<Code>,
  other_codes: List<Code>,
  from_other_claim: Bool,
  sha256: Text?,
  struck: DecisionView?,
}

fn view(id: Str, scan: Scan, terms: Terms, viewer: Viewer) -> ScanView {
  shown = scan.report.codes.keys()
  ScanView {
    id,
    stage: scan.report.stage.name,
    cycles: scan.report.cycles,
    taken_at: scan.report.taken_at,
    received_at: scan.received_at,
    claimed_codes: shown.filter(code => terms.codes.has(code)),
    other_codes: shown.filter(code => not terms.codes.has(code)),
    from_other_claim: scan.is_borrowed,
    sha256: if viewer.may_read_export(scan) { scan.file.sha256 } else { none },
    struck: scan.struck.map(decision => DecisionView {
      ..claims.decision_view(decision),
      reason: if viewer.may_read_reason(scan) { decision.reason } else { none },
    }),
  }
}

data Wanted is http.Query { from: Text = "", limit: PageSize = 50 }

data ScanList { scans: List<ScanView>, next: Text? }
ScanList is Json { writes_null = true }

fn list(caller: SignedIn<Text>, request: Request, id: Str, wanted: Wanted) -> ScanList {
  database.read(request, state => {
    viewer = access.viewer_for(caller)
    repair = access.visible_claim(state, viewer, id)
    page = state.scans.all().under(id).page(wanted.from, wanted.limit, ((_, scan_id), scan) => {
      view(scan_id, scan, repair.terms, viewer)
    })

    ScanList { scans: page.items, next: page.next }
  })
}

fn download(
  caller: SignedIn<Text>,
  edit out: http.Stream,
  request: Request,
  id: Str,
  scan_id: Str,
) {
  file =
    database.read(request, state => access.export(state, access.viewer_for(caller), id, scan_id))
  attachments.send(request, database.upload_folder(), file, "text/plain", "{scan_id}.txt", edit out)
}
