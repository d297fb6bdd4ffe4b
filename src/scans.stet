// The routes for a claim's scans.
import error
import json { Json }
import server/attachments
import server/http { Request, Response, SignedIn }
import server/verbs { Verbs }
import ./access
import ./intake
import ./progress { Status }
import ./scan_format { Unreadable }
import ./state { database, Scan }

pub fn add_routes(edit router: http.Router<Text>) { router.write("POST /claims/:id/scans", upload) }

data Receipt is Json { id: Text, claim_status: Status }
data BadExport is Json { error: Text, message: Text, line: Int }

fn refuse_export(unreadable: Unreadable) -> Response {
  Unreadable { line, problem } = unreadable
  body = BadExport { error: "bad_export", message: "line {line}: {problem.message}", line }
  http.json(400, json.encode(body))
}

fn upload(caller: SignedIn<Text>, request: Request, id: Str, export: http.Body) -> Response {
  // This keeps a stranger's upload off the disk. The change tests it again.
  database.read(request, state => access.permit_upload(state, access.viewer_for(caller), id))
  report = scan_format.parse(export.bytes) catch e { return refuse_export(e) }
  folder = database.upload_folder()
  attachments.create_many(
    caller,
    caller.id,
    folder,
    [export.bytes],
    database,
    (state, tx, files) => {
      access.permit_upload(state, access.writer_for(tx), id)

      // A tool that got no reply sends its export again, and that mustn't count as another scan.
      earlier_id = intake.find_export(state, id, files[0].sha256)
      scan_id = earlier_id else tx.new_id()
      if earlier_id is none {
        intake.add_scan(edit state, id, scan_id, Scan {
          report,
          file: files[0],
          received_at: tx.now,
        })
      }

      receipt = Receipt { id: scan_id, claim_status: error.found(state.claims.get(id)).status() }
      http.json_of(if earlier_id is none { 201 } else { 200 }, receipt)
    },
  )
}
