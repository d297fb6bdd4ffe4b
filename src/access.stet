// Who may do what. Handlers reach a claim through these functions, and don't test the caller
// themselves.
import error
import server/saved_state { Tx }

// A garage's role is 0.
pub const office_role = 1

pub fn is_office(role: Int) -> Bool { role >= office_role }

pub check Viewer { id: Text, is_office: Bool }

// Who a change is for, which a handler can't set.
pub fn writer_for(tx: Tx) -> Viewer { Viewer { id: tx.user_id, is_office: is_office(tx.role) } }

// The office judges claims, so it can't also make them or supply their evidence.
pub fn Viewer.garage_id(self) -> Text {
  if @is_office {
    fail error.forbidden("Only a garage can do that.", code: "garages_only")
  }

  @id
}
