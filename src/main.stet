// A warranty office's service, which checks from diagnostic scans that a repair has lasted.
// NOTES.md lists the rules that must always hold, and README.md says what checks each of them.

import cores
import settings
import system
import server/attachments
import server/auth
import server/config
import server/http
import server/members
import server/saved_state
import ./access
import ./accounts
import ./claims { Policy }
import ./deletion
import ./review
import ./scans
import ./state { database, RequiredCycles }
import ./tool_keys
import ./verification_page

fn add_routes(edit router: http.Router<Text>) {
  accounts.add_routes(edit router)
  claims.add_routes(edit router)
  scans.add_routes(edit router)
  review.add_routes(edit router)
  deletion.add_routes(edit router)
  tool_keys.add_routes(edit router)
  verification_page.add_routes(edit router)
  router.health("/healthz", () => true)
}

fn sign_in(request: http.SignInRequest) -> auth.SignIn<Text> {
  members.identify_caller(request, database.members())
}

fn main() { serve(quota_bytes: 1 << 30) }

// `quota_bytes` is the room that each garage has for its exports.
pub fn serve(quota_bytes: Size) {
  system.private_file_modes()  // so that this machine's other users can't read what it saves
  host = settings.host("HOST") else "127.0.0.1"
  port = settings.port("PORT") else 8080
  policy = Policy { required_cycles: settings.int("REQUIRED_CYCLES", 1, 1_000) else 10 }
  http_config = http.Config {
    max_body: 65_536,
    logged_params: ["id"],
    staff_role: access.office_role,
  }

  // Verified claims keep their exports for good, so a busy garage would outgrow the default number.
  store_options = saved_state.Options {
    files: attachments.Options { max_bytes_per_owner: quota_bytes, max_files_per_owner: 1_000_000 },
  }

  // Check the settings first, since opening the data may upgrade it, and that can't be undone.
  http_config.validate(host)
  with saved_state.Store = database.open(store_options), settings.Given = settings.give(policy) {
    members.add_admin_from_env("OFFICE_NAME", "OFFICE_PASSWORD", database, access.office_role)
    cores.each(config.core_count(port), _ => {
      http.serve(
        host,
        port,
        http_config,
        sign_in,
        http.coded_errors,
        add_routes,
        store: database.upkeep(),
      )
    })
  }
}
