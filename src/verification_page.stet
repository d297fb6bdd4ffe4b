// The printable page that a garage gets for a verified claim.
import error
import markup
import time
import server/http { Request, Response, SignedIn }
import server/page
import server/verbs { Verbs }
import ./access
import ./scan_format { Stage }
import ./state { Claim, database, Scan, Terms, Verification }

pub fn add_routes(edit router: http.Router<Text>) {
  router.read("GET /claims/:id/verification", show)
}

fn show(caller: SignedIn<Text>, request: Request, id: Str) -> Response {
  database.read(request, state => {
    repair = access.visible_claim(state, access.viewer_for(caller), id)
    verification = repair.verification
      else fail error.conflict("The office hasn't verified this claim.", code: "not_verified")

    rows = state.scans.all().under(id).map(row => scan_row(row.value(), repair.terms))
    page.html(200, render(id, repair, verification, rows))
  })
}

const style: Html = embed "verification_page.html"

table stage_title(stage: Stage) -> Str {
  :before => "Before repair"
  :after  => "After repair"
  :drive  => "After driving"
}

fn scan_row(scan: Scan, terms: Terms) -> Html {
  title = if scan.is_borrowed { "From another claim" } else { stage_title(scan.report.stage) }
  mark: Html = if scan.struck is none { "" } else { "<br><strong>Struck out</strong>" }
  shown = terms.codes.filter(code => scan.report.codes.has(code))
  found: Text = if shown.is_empty() { "None" } else { shown.join(", ") }

  // The page is the garage's, whoever prints it, and a hash would give away another's export.
  hash = if scan.is_borrowed { "" } else { scan.file.sha256[..16] }
  """
    <tr><td>{title}{mark}</td><td>{time.date(scan.received_at)}</td><td>{scan.report.cycles}</td>
    <td>{found}</td><td><code>{hash}</code></td></tr>
    """
}

fn render(id: Str, repair: Claim, verification: Verification, scan_rows: List<Html>) -> Html {
  terms = repair.terms
  var code_rows = List<Html>()
  for count in repair.progress.counts {
    code_rows.push("<tr><td>{count.code}</td><td>{count.clear_cycles}</td></tr>")
  }

  """
    <!doctype html>
    <html lang="en">
    <meta charset="utf-8">
    <title>Repair verification for {terms.vin}</title>
    {style}
    <h1>Repair verification</h1>
    <p>Every trouble code in this claim stayed cleared for at least
    {terms.required_cycles.with_noun("drive cycle", "drive cycles")} after the repair.</p>
    <dl>
    <dt>Claim</dt><dd>{id}</dd>
    <dt>Vehicle</dt><dd>{terms.vin}</dd>
    <dt>Garage</dt><dd>{terms.garage_name}</dd>
    <dt>Repair</dt><dd>{terms.description}</dd>
    <dt>Verified</dt><dd>{time.date(verification.verified_at)} by {verification.reviewer_name}</dd>
    </dl>
    <h2>Trouble codes</h2>
    <table>
    <thead><tr><th>Code</th><th>Drive cycles clear</th></tr></thead>
    <tbody>{code_rows}</tbody>
    </table>
    <h2>Scans</h2>
    <table>
    <thead><tr><th>Scan</th><th>Received (UTC)</th><th>Cycle count</th><th>Claimed codes found</th>
    <th>SHA-256 begins</th></tr></thead>
    <tbody>{scan_rows}</tbody>
    </table>
    </html>
    """
}
