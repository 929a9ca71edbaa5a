// Logging in and out, and the class register. Nobody signs up: the teacher enrolls each pupil.
import error
import json { Json }
import server/account
import server/http { Anyone, Created, NoLimit, Reply, Request, Response, SignedIn, Staff }
import server/members
import server/saved_state { Tx }
import server/verbs { Verbs }
import ./state { database, Pupil, teacher_role }

pub fn add_routes(edit router: http.Router<Text>) {
  router.write("POST /logout", end_session)
  router.read("GET /pupils", list_pupils)

  // These hash a password, so they get a longer time limit.
  router.with(members.slow, group => {
    group.write("POST /login", start_session)
    group.write("PUT /me/password", change_password)
    group.write("POST /pupils", add_pupil)
    group.write("PUT /pupils/:id/password", reset_password)
  })
}

// Makes the teacher's account, if the settings name a new one. The same change shuts out the
// earlier teachers, so that a crash can't leave the class with both or neither.
pub fn add_teacher_from_env() {
  members.add_admin_from_env_with(
    "TEACHER_NAME",
    "TEACHER_PASSWORD",
    database,
    role: teacher_role,
    (draft, teacher) => {
      for member in draft.tx.members.list().items {
        if member.role >= teacher_role and member.id != teacher.id {
          shut_out(edit draft.tx, member.id)
        }
      }
    },
  )
}

// The account stays, so that no pupil is given its name. It loses its password because a login
// that's only disabled gets 403, and not 401.
fn shut_out(edit tx: Tx, id: Str) {
  permission = members.allowed_by_app()  // Whoever starts the server decides who the teacher is.
  members.set_password(edit tx, id, members.no_password(), permission, database)
  members.disable(edit tx, id, permission, database)
}

// server/members slows down a guesser itself.
fn start_session(_: Anyone<NoLimit>, request: Request) -> Response {
  members.log_in_by_name(request, database)
}

fn end_session(caller: SignedIn<Text>, request: Request) -> Response {
  members.log_out(request, caller, database)
}

data PasswordChange is Json { old_password: account.Password, password: account.Password }

fn change_password(caller: SignedIn<Text>, request: Request, change: PasswordChange) -> Response {
  members.new_password(
    request,
    caller,
    change.old_password,
    change.password,
    database,
    (_, member) => member.to_response(),
  )
}

data PupilView is Json { id: Text, name: Text }
data PupilList is Json { pupils: List<PupilView> }

fn list_pupils(_: Staff<Text>, request: Request) -> PupilList {
  database.read(request, state => {
    PupilList {
      pupils: state.pupils.all().to_list().map(((id, pupil)) => PupilView { id, name: pupil.name }),
    }
  })
}

data NewPupil is Json { name: Text, password: Text }

fn add_pupil(teacher: Staff<Text>, request: Request, new: NewPupil) -> Response {
  password = members.hash_password(new.password, database)
  database.write(request, teacher, (state, tx) => {
    member = members.add_account(edit tx, new.name, password, database)
    state.pupils.insert(member.id, Pupil { name: member.name })
    Created(PupilView { id: member.id, name: member.name }).respond()
  })
}

data NewPassword is Json { password: Text }

// Pupils have no mail, so one who forgets their password gets a new one from the teacher.
fn reset_password(teacher: Staff<Text>, request: Request, id: Str, new: NewPassword) -> Response {
  password = members.hash_password(new.password, database)
  database.write(request, teacher, (state, tx) => {
    _ = error.found(state.pupils.get(id))
    members.set_password(edit tx, id, password, members.as_staff(teacher), database)
    http.empty(204)
  })
}
