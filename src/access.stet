// Who may do what. Handlers reach a claim through these functions, and don't test the caller
// themselves.
import error
import server/attachments
import server/http
import server/members { Member }
import server/saved_state { Tx }
import ./state { Claim, Scan, State }

// A garage's role is 0.
pub const office_role = 1

pub fn is_office(role: Int) -> Bool { role >= office_role }

pub check Viewer { id: Text, is_office: Bool }

pub fn viewer_for(caller: http.SignedIn<Text>) -> Viewer {
  Viewer { id: caller.id, is_office: is_office(caller.role) }
}

// Who a change is for, which a handler can't set.
pub fn writer_for(tx: Tx) -> Viewer { Viewer { id: tx.user_id, is_office: is_office(tx.role) } }

// The office judges claims, so it can't also make them or supply their evidence.
pub fn Viewer.garage_id(self) -> Text {
  if @is_office {
    fail error.forbidden("Only a garage can do that.", code: "garages_only")
  }

  @id
}

pub fn Viewer.may_see(self, repair: Claim) -> Bool { @is_office or repair.terms.garage_id == @id }

// For a scan in a claim that the viewer may see. This covers the export's hash too, since an export
// is short enough to be guessed from that.
pub fn Viewer.may_read_export(self, scan: Scan) -> Bool { @is_office or not scan.is_borrowed }

// The office's reason for striking a borrowed scan is about another claim.
pub fn Viewer.may_read_reason(self, scan: Scan) -> Bool { @is_office or not scan.is_borrowed }

// The garage that the viewer's lists are limited to, or none for the office.
pub fn Viewer.own_garage(self) -> Text? {
  if @is_office { none } else { @id }
}

pub fn has_office_access(member: Member) -> Bool { is_office(member.role) and not member.disabled }

// The store refuses a change whose writer has been shut out meanwhile. So the writer remains, even
// if two accounts try to shut each other out at once.
pub fn permit_shutting_out(writer: Viewer, member: Member) {
  claim succeeds
    == (writer.is_office and member.id != writer.id and member.role > 0 and not member.disabled)

  if not writer.is_office { fail error.forbidden() }
  if not has_office_access(member) { fail error.not_found() }
  if member.id == writer.id {
    fail error.conflict("An account can't shut itself out.", code: "own_account")
  }
}

// Another garage's claim gets 404, as if it didn't exist.
pub fn visible_claim(state: State, viewer: Viewer, id: Str) -> Claim {
  claim if succeeds { viewer.is_office or result.terms.garage_id == viewer.id }
  claim if succeeds { identical(state.claims.row(id), some(result)) }

  repair = error.found(state.claims.get(id))
  if not viewer.may_see(repair) { fail error.not_found() }
  repair
}

pub fn permit_upload(state: State, viewer: Viewer, claim_id: Str) {
  claim if succeeds {
    state.claims.row(claim_id) is some(repair) and repair.terms.garage_id == viewer.id
  }

  _ = visible_claim(state, viewer, claim_id)
  _ = viewer.garage_id()
}

pub fn export(state: State, viewer: Viewer, claim_id: Str, scan_id: Str) -> attachments.File {
  claim if succeeds {
    state.scans.row((claim_id, scan_id)) is some(found)
      and identical(result, found.file)
      and state.claims.row(claim_id) is some(repair)
      and (viewer.is_office or (repair.terms.garage_id == viewer.id and not found.is_borrowed))
  }

  _ = visible_claim(state, viewer, claim_id)
  scan = error.found(state.scans.get((claim_id, scan_id)))
  if not viewer.may_read_export(scan) {
    fail error.forbidden("That export was uploaded to another claim.", code: "other_claim")
  }

  scan.file
}
