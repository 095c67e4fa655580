// Members and their sessions. Nobody joins by themselves, since every member can read every tree.
import json { Json }
import server/account
import server/http { Anyone, NoLimit, Request, Response, SignedIn, Staff }
import server/members
import server/verbs { Verbs }
import ./paging { Paging }
import ./pausing
import ./state { database, manager_role, State }

pub fn add_routes(edit router: http.Router<Text>) {
  router.write("POST /logout", log_out)
  router.read("GET /members", list)
  router.write("DELETE /members/:id", remove)

  // These hash a password, so they get a longer time limit.
  router.with(members.slow, group => {
    group.write("POST /login", log_in)
    group.write("POST /members", add)
    group.write("PUT /password", change_password)
  })
}

// Adds the manager that the settings name, unless that name has been used before.
pub fn add_manager_from_env() {
  members.add_admin_from_env_with(
    "MANAGER_NAME",
    "MANAGER_PASSWORD",
    database,
    manager_role,
    (draft, manager) => {
      draft.state.manager_ranks.insert(manager.id, draft.state.manager_ranks.size() + 1)
    },
  )
}

// server/members limits the rate of logins itself.
fn log_in(_: Anyone<NoLimit>, request: Request) -> Response {
  pausing.wait_for_turn()
  members.log_in_by_name(request, database)
}

fn log_out(caller: SignedIn<Text>, request: Request) -> Response {
  pausing.wait_for_turn()
  members.log_out(request, caller, database)
}

data NewPassword is Json { password: account.Password, new_password: account.Password }

fn change_password(caller: SignedIn<Text>, request: Request, form: NewPassword) -> Response {
  pausing.wait_for_turn()
  members.new_password(request, caller, form.password, form.new_password, database, (_, member) => {
    member.to_response()
  })
}

data NewMember is Json { name: Text, password: Text }

fn add(caller: Staff<Text>, request: Request, new: NewMember) -> Response {
  password = members.hash_password(new.password, database)
  pausing.wait_for_turn()
  database.write(request, caller, (_, tx) => {
    members.add_account(edit tx, new.name, password, database).to_member().to_response(201)
  })
}

data MemberList is Json { members: List<members.Member>, next: Text? }

fn list(_: Staff<Text>, paging: Paging) -> MemberList {
  page = database.members().list(paging.from, paging.limit)
  MemberList { members: page.items, next: page.next }
}

// What the member uploaded belongs to its tree, and stays.
fn remove(caller: Staff<Text>, request: Request, id: Str) -> Response {
  // It goes beyond what the library lets staff do only for someone whom the caller outranks.
  claim before members.allowed_by_app { outranks(manager: caller.id, other: id) returned true }

  pausing.wait_for_turn()
  database.write(request, caller, (state, tx) => {
    // Managers all have one role, so `as_staff` covers only the other members.
    permission = if outranks(state, caller.id, id) {
      members.allowed_by_app()
    } else {
      members.as_staff(caller)
    }

    members.remove_account(edit tx, id, permission, database)
    http.empty(204)
  })
}

// An earlier release gave its managers no rank. They go by their ids, which begin with the time
// that they were added. That alone wouldn't do, since the clock can be set back.
fn outranks(state: State, manager: Str, other: Str) -> Bool {
  (ours, theirs) = (state.manager_ranks.get(manager) else 0, state.manager_ranks.get(other) else 0)
  ours > theirs or (ours == theirs and manager > other)
}

// A ranked manager outranks all who came before, and none of those outranks them. Nobody outranks
// themselves, and no two can remove each other.
pub proof fn the_later_manager_wins(state: State, earlier: Str, later: Str) {
  claim not (outranks(state, earlier, later) and outranks(state, later, earlier))
  claim if state.manager_ranks.row(later) is some(rank)
      and (state.manager_ranks.row(earlier) else 0) < rank {
    outranks(state, later, earlier)
  }
}
