// Accounts. The office's come from the settings, and it adds one for each garage that it works
// with.
import error
import json
import server/account
import server/http { Anyone, NoLimit, Request, Response, SignedIn, Staff }
import server/members
import server/verbs { Verbs }
import ./access
import ./state { database }

pub fn add_routes(edit router: http.Router<Text>) {
  router.read("GET /garages", list_garages)
  router.read("GET /office-accounts", list_office_accounts)
  router.write("DELETE /office-accounts/:id", shut_out)
  router.write("POST /logout", log_out)

  // These hash a password, so they get a longer time limit.
  router.with(members.slow, group => {
    group.write("POST /login", log_in)
    group.write("PUT /password", change_password)
    group.write("POST /garages", add_garage)
    group.write("PUT /garages/:id/password", reset_password)
  })
}

// server/members limits this itself.
fn log_in(_: Anyone<NoLimit>, request: Request) -> Response {
  members.log_in_by_name(request, database)
}

fn log_out(caller: SignedIn<Text>, request: Request) -> Response {
  members.log_out(request, caller, database)
}

data PasswordChange is json.Json { password: account.Password, new_password: account.Password }

fn change_password(caller: SignedIn<Text>, request: Request, change: PasswordChange) -> Response {
  members.new_password(
    request,
    caller,
    change.password,
    change.new_password,
    database,
    (_, member) => { member.to_response() },
  )
}

data AccountView is json.Json { id: Text, name: Text }
data GarageList is json.Json { garages: List<AccountView> }

fn list_garages(_: Staff<Text>) -> GarageList {
  garages = database.members().list().items.filter(member => not access.is_office(member.role))
  GarageList { garages: garages.map(member => AccountView { id: member.id, name: member.name }) }
}

data NewGarage is json.Json { name: Text, password: Text }

fn add_garage(office: Staff<Text>, request: Request, new: NewGarage) -> Response {
  password = members.hash_password(new.password, database)
  database.write(request, office, (_, tx) => {
    members.add_account(edit tx, new.name, password, database).to_member().to_response(201)
  })
}

data NewPassword is json.Json { password: Text }

// This ends the garage's sessions and keys, so it's also how the office shuts a garage out.
fn reset_password(office: Staff<Text>, request: Request, id: Str, new: NewPassword) -> Response {
  password = members.hash_password(new.password, database)
  database.write(request, office, (_, tx) => {
    members.set_password(edit tx, id, password, members.as_staff(office), database)
    http.empty(204)
  })
}

data OfficeAccountList is json.Json { accounts: List<AccountView> }

fn list_office_accounts(_: Staff<Text>) -> OfficeAccountList {
  accounts = database.members().list().items.filter(access.has_office_access)
  OfficeAccountList {
    accounts: accounts.map(member => AccountView { id: member.id, name: member.name }),
  }
}

// The account is kept, so that nobody else can take the name that's on its pages.
fn shut_out(office: Staff<Text>, request: Request, id: Str) -> Response {
  database.write(request, office, (_, tx) => {
    access.permit_shutting_out(access.writer_for(tx), error.found(tx.members.get(id)))
    tx.allow_when_full()

    // `as_staff` doesn't cover someone of the same role.
    members.disable(edit tx, id, members.allowed_by_app(), database)
    http.empty(204)
  })
}
