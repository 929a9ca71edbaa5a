// Logging in and out, and the class register. Nobody signs up: the teacher enrolls each pupil.
import error
import json { Json }
import server/account
import server/http { Anyone, Created, NoLimit, Reply, Request, Response, SignedIn, Staff }
import server/members
import server/verbs { Verbs }
import ./state { database, Pupil }

pub fn add_routes(edit router: http.Router<Text>) {
  router.write("POST /logout", end_session)
  router.read("GET /pupils", list_pupils)

  // These hash a password, so they get a longer time limit.
  router.with(members.slow, group => {
    group.write("POST /login", start_session)
    group.write("PUT /me/password", change_password)
    group.write("POST /pupils", add_pupil)
    group.write("PUT /pupils/:id/password", reset_password)
  })
}

// server/members slows down a guesser itself.
fn start_session(_: Anyone<NoLimit>, request: Request) -> Response {
  members.log_in_by_name(request, database)
}

fn end_session(caller: SignedIn<Text>, request: Request) -> Response {
  members.log_out(request, caller, database)
}

data PasswordChange is Json { old_password: account.Password, password: account.Password }

fn change_password(caller: SignedIn<Text>, request: Request, change: PasswordChange) -> Response {
  members.new_password(
    request,
    caller,
    change.old_password,
    change.password,
    database,
    (_, member) => member.to_response(),
  )
}

data PupilView is Json { id: Text, name: Text }
data PupilList is Json { pupils: List<PupilView> }

fn list_pupils(_: Staff<Text>, request: Request) -> PupilList {
  database.read(request, state => {
    PupilList {
      pupils: state.pupils.all().to_list().map(((id, pupil)) => PupilView { id, name: pupil.name }),
    }
  })
}

data NewPupil is Json { name: Text, password: Text }

fn add_pupil(teacher: Staff<Text>, request: Request, new: NewPupil) -> Response {
  password = members.hash_password(new.password, database)
  database.write(request, teacher, (state, tx) => {
    member = members.add_account(edit tx, new.name, password, database)
    state.pupils.insert(member.id, Pupil { name: member.name })
    Created(PupilView { id: member.id, name: member.name }).respond()
  })
}

data NewPassword is Json { password: Text }

// Pupils have no mail, so one who forgets their password gets a new one from the teacher.
fn reset_password(teacher: Staff<Text>, request: Request, id: Str, new: NewPassword) -> Response {
  password = members.hash_password(new.password, database)
  database.write(request, teacher, (state, tx) => {
    _ = error.found(state.pupils.get(id))
    members.set_password(edit tx, id, password, members.as_staff(teacher), database)
    http.empty(204)
  })
}
