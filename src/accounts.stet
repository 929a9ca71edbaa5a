// Logging in and out, and the class register. Nobody signs up: the teacher enrolls each pupil.
import error
import json { Json }
import server/account
import server/http { Anyone, Created, NoLimit, Reply, Request, Response, SignedIn, Staff }
import server/members
import server/saved_state { Tx }
import server/verbs { Verbs }
import ./state { database, Pupil, teacher_role }

pub fn add_routes(edit router: http.Router<Text>) {
  router.write("POST /logout", end_session)
  router.read("GET /pupils", list_pupils)

  // These hash a password, so they get a longer time limit.
  router.with(members.slow, group => {
    group.write("POST /login", start_session)
    group.write("PUT /me/password", change_password)
    group.write("POST /pupils", add_pupil)
    group.write("PUT /pupils/:id/password", reset_password)
  })
}

// Makes the teacher's account, if the settings name a new one. The same change shuts out the
// earlier teachers, so that a crash can't leave the class with both or neither.
pub fn add_teacher_from_env() {
  members.add_admin_from_env_with(
    "TEACHER_NAME",
    "TEACHER_PASSWORD",
    database,
    role: teacher_role,
    (draft, teacher) => {
      for member in draft.tx.members.list().items {
        if member.role >= teacher_role and member.id != teacher.id {
          shut_out(edit draft.tx, member.id)
        }
      }
    },
  )
}

// The account stays, so that no pupil is given its name. It loses its password because a login
// that's only disabled gets 403, and not 401.
fn shut_out(edit tx: Tx, id: Str) {
  permission = members.allowed_by_app()  // Whoever starts the server decides who the teacher is.
  members.set_password(edit tx, id, members.no_password(), permission, database)
  members.disable(edit tx, id, permission, database)
}

// server/members slows down a guesser itself. It counts by the name that it's given, so all of a
// pupil's spellings share one count.
fn start_session(_: Anyone<NoLimit>, request: Request) -> Response {
  var login = members.login_in(request, "name")
  login.name = account_name(login.name)
  members.log_in(request, login, database, (_, member) => member.to_response())
}

// The name of the account that a typed name stands for. An account's own spelling always means that
// account, so a pupil can't take over the teacher's login, or a namesake's in old data.
fn account_name(typed: Str) -> Text {
  if database.members().by_name(typed) is some(member) { return member.name }
  if database.state().pupils_named(typed) is [(_, only)] { only.name } else { typed }
}

fn end_session(caller: SignedIn<Text>, request: Request) -> Response {
  members.log_out(request, caller, database)
}

data PasswordChange is Json { old_password: account.Password, password: account.Password }

fn change_password(caller: SignedIn<Text>, request: Request, change: PasswordChange) -> Response {
  members.new_password(
    request,
    caller,
    change.old_password,
    change.password,
    database,
    (_, member) => member.to_response(),
  )
}

data PupilView is Json { id: Text, name: Text }
data PupilList is Json { pupils: List<PupilView> }

fn list_pupils(_: Staff<Text>, request: Request) -> PupilList {
  database.read(request, state => {
    PupilList {
      pupils: state.pupils.all().to_list().map(((id, pupil)) => PupilView { id, name: pupil.name }),
    }
  })
}

data NewPupil is Json { name: Text, password: Text }

fn add_pupil(teacher: Staff<Text>, request: Request, new: NewPupil) -> Response {
  password = members.hash_password(new.password, database)
  database.write(request, teacher, (state, tx) => {
    member = members.add_account(edit tx, new.name, password, database)
    if not state.pupils_named(member.name).is_empty() {
      fail error.conflict("There's already a pupil with that name.", code: "taken")
    }

    state.pupils.insert(member.id, Pupil { name: member.name })
    Created(PupilView { id: member.id, name: member.name }).respond()
  })
}

data NewPassword is Json { password: Text }

// Pupils have no mail, so one who forgets their password gets a new one from the teacher.
fn reset_password(teacher: Staff<Text>, request: Request, id: Str, new: NewPassword) -> Response {
  password = members.hash_password(new.password, database)
  database.write(request, teacher, (state, tx) => {
    _ = error.found(state.pupils.get(id))
    members.set_password(edit tx, id, password, members.as_staff(teacher), database)
    http.empty(204)
  })
}
