// Accounts. The office's come from the settings, and it adds one for each garage that it works
// with.
import json
import server/account
import server/http { Anyone, NoLimit, Request, Response, SignedIn, Staff }
import server/members
import server/verbs { Verbs }
import ./access
import ./state { database }

pub fn add_routes(edit router: http.Router<Text>) {
  router.read("GET /garages", list_garages)
  router.write("POST /logout", log_out)

  // These hash a password, so they get a longer time limit.
  router.with(members.slow, group => {
    group.write("POST /login", log_in)
    group.write("PUT /password", change_password)
    group.write("POST /garages", add_garage)
    group.write("PUT /garages/:id/password", reset_password)
  })
}

// server/members limits this itself.
fn log_in(_: Anyone<NoLimit>, request: Request) -> Response {
  members.log_in_by_name(request, database)
}

fn log_out(caller: SignedIn<Text>, request: Request) -> Response {
  members.log_out(request, caller, database)
}

data PasswordChange is json.Json { password: account.Password, new_password: account.Password }

fn change_password(caller: SignedIn<Text>, request: Request, change: PasswordChange) -> Response {
  members.new_password(
    request,
    caller,
    change.password,
    change.new_password,
    database,
    (_, member) => { member.to_response() },
  )
}

data GarageView is json.Json { id: Text, name: Text }
data GarageList is json.Json { garages: List<GarageView> }

fn list_garages(_: Staff<Text>) -> GarageList {
  garages = database.members().list().items.filter(member => not access.is_office(member.role))
  GarageList { garages: garages.map(member => GarageView { id: member.id, name: member.name }) }
}

data NewGarage is json.Json { name: Text, password: Text }

fn add_garage(office: Staff<Text>, request: Request, new: NewGarage) -> Response {
  password = members.hash_password(new.password, database)
  database.write(request, office, (_, tx) => {
    members.add_account(edit tx, new.name, password, database).to_member().to_response(201)
  })
}

data NewPassword is json.Json { password: Text }

// This ends the garage's sessions and keys, so it's also how the office shuts a garage out.
fn reset_password(office: Staff<Text>, request: Request, id: Str, new: NewPassword) -> Response {
  password = members.hash_password(new.password, database)
  database.write(request, office, (_, tx) => {
    members.set_password(edit tx, id, password, members.as_staff(office), database)
    http.empty(204)
  })
}
