import random
import tasks
import server/members
import server/saved_state
import server/scenarios { TestClient, anonymous, as_user, kill, power_loss, start, wait }
import ./classroom {
  class_of_six, enroll, log_in, login_body, login_status, new_pupil, refusal, set_daily_limit_as,
  start_with, with_server, with_settings,
}
import ./main
import ./state { store_options, teacher_role }

test "only the teacher enrolls a pupil, and only once" with scenarios {
  with_server(() => {
    teacher = log_in("teacher")
    ann = new_pupil(teacher, "ann")
    expect ann.post("/pupils", login_body("ann's twin", "twin password")).status() == 403
    expect refusal(teacher.post("/pupils", login_body("Ann", "other password"))) == "409 taken"
    pupils = teacher.get("/pupils")
    expect pupils.int_at("pupils.size") == 1 and pupils.text_at("pupils.0.name") == "ann"
  })
}

test "a session that's left open on a shared phone ends" with scenarios {
  with_server(() => {
    teacher = log_in("teacher")
    (ann, bo) = (new_pupil(teacher, "ann"), new_pupil(teacher, "bo"))
    expect bo.post("/logout", "").status() == 204
    expect bo.get("/topics").status() == 401
    expect ann.get("/topics").status() == 200
    wait(16m)
    expect ann.get("/topics").status() == 401
  })
}

test "a restart neither brings back a session nor lengthens one" with scenarios {
  with_server(() => {
    teacher = log_in("teacher")
    ann = new_pupil(teacher, "ann")
    wait(14m)
    expect teacher.post("/logout", "").status() == 204
    if each(true, false) { power_loss() } else { kill() }
    start([])
    expect teacher.get("/topics").status() == 401
    wait(2m)
    expect ann.get("/topics").status() == 401
  })
}

test "a session that's kept in use still ends after 8 hours" with scenarios {
  with_server(() => {
    teacher = log_in("teacher")
    for _ in 0..34 {
      wait(14m)
      expect teacher.get("/topics").status() == 200
    }

    wait(5m)
    expect teacher.get("/topics").status() == 401
  })
}

test "a new password ends the session that a classmate still has" with scenarios {
  with_server(() => {
    teacher = log_in("teacher")
    id = enroll(teacher, "ann")
    left_open = log_in("ann")
    if each(true, false) {
      expect teacher.put("/pupils/{id}/password", `{"password":"a fresh start"}`).status() == 204
    } else {
      change = `{"old_password":"ann password","password":"a fresh start"}`
      expect log_in("ann").put("/me/password", change).status() == 200
    }

    expect left_open.get("/topics").status() == 401
  })
}

test "a pupil changes their password, and the teacher replaces a forgotten one" with scenarios {
  with_server(() => {
    teacher = log_in("teacher")
    id = enroll(teacher, "ann")
    change = `{"old_password":"ann password","password":"only ann knows"}`
    expect log_in("ann").put("/me/password", change).status() == 200
    expect login_status("ann", "ann password") == 401
    expect login_status("ann", "only ann knows") == 200

    reset = `{"password":"a fresh start"}`
    expect new_pupil(teacher, "bo").put("/pupils/{id}/password", reset).status() == 403
    expect teacher.put("/pupils/nobody/password", reset).status() == 404
    expect teacher.put("/pupils/{id}/password", reset).status() == 204
    expect login_status("ann", "only ann knows") == 401
    expect login_status("ann", "a fresh start") == 200
  })
}

// A login as a proxy passes it on, from the phone at this address.
fn teacher_login_from(address: Str, password: Str) -> Int {
  phone = anonymous().with_host("school.example").with_header("x-forwarded-for", address)
  phone.post("/login", login_body("teacher", password)).status()
}

const readme: [u8] = embed "../README.md"

test "behind a proxy, guesses on one phone don't shut the teacher out of another" with scenarios {
  // Whoever sets the server up only knows of the settings that README.md names.
  settings: List<Text> = ["HOSTS=school.example", "STET_BEHIND_PROXY=https"]
  with_settings(settings.filter(setting => readme.contains(setting.cut('=').0)), () => {
    for _ in 0..5 {
      expect teacher_login_from("192.0.2.5", "a wrong guess") == 401
    }

    statuses = tasks.map_index(4, i => {
      if i > 0 { return teacher_login_from("192.0.2.5", "a wrong guess") }
      wait(100ms)  // so that the guesses are ahead of her
      teacher_login_from("192.0.2.9", "teacher password")
    })

    expect statuses[0] == 200
    expect statuses[1..].sorted() == [401, 401, 429]
  })
}

// ## Replacing the teacher's account

test "a new teacher's account shuts out the old one, for good" with scenarios {
  with_server(() => {
    class = class_of_six()
    start_with("phiri", "phiri password")
    expect class.review("bo", "pass").status() == 401
    expect login_status("teacher", "teacher password") == 401
    phiri = log_in("phiri")
    expect phiri.get("/topics").json_at("topics.0.verified") == `["ann","di","ed"]`
    expect class.pupils["ann"].get("/topics").status() == 200
    expect refusal(phiri.post("/pupils", login_body("teacher", "teacher password"))) == "409 taken"

    start_with("teacher", "teacher password")
    expect login_status("teacher", "teacher password") == 401
    expect phiri.get("/review").status() == 200
  })
}

test "a thief who changed the teacher's password is shut out too" with scenarios {
  with_server(() => {
    change = `{"old_password":"teacher password","password":"only the thief knows"}`
    thief = as_user("thief").with_login(log_in("teacher").put("/me/password", change))
    retrying = thief.with_header("idempotency-key", "1")
    expect set_daily_limit_as(retrying, 9).status() == 200

    start_with("phiri", "phiri password")
    expect thief.get("/review").status() == 401
    expect set_daily_limit_as(retrying, 9).status() == 401
    expect login_status("teacher", "only the thief knows") == 401
  })
}

test "a start that makes no account changes nothing" with scenarios {
  with_server(() => {
    class = class_of_six()
    for (name, password) in [("", ""), ("ann", "a good password"), ("phiri", "short")] {
      start_with(name, password)
      expect class.teacher.get("/review").status() == 200
      expect class.pupils["ann"].get("/review").status() == 403
    }
  })
}

data Teacher { name: Text, password: Text, session: TestClient }

fn log_in_teacher(name: Str, password: Str) -> Teacher {
  session = as_user(name).with_login(anonymous().post("/login", login_body(name, password)))
  Teacher { name, password, session }
}

// What a new login gets, and then the old session for a teacher's read and a teacher's write.
fn Teacher.statuses(self) -> List<Int> {
  [
    login_status(@name, @password),
    @session.get("/review").status(),
    set_daily_limit_as(@session, 10).status(),
  ]
}

// Makes a teacher's account as older releases did, which left the others alone.
fn add_second_teacher() -> u8 {
  {
    with saved_state.Store = database.open(store_options) {
      members.add_admin_from_env("SECOND_NAME", "SECOND_PASSWORD", database, role: teacher_role)
    }
  } catch _ {
    return 1
  }

  0
}

test "after any starts, the teacher is whoever's account was made last" (seed: u64) with scenarios {
  set_time_limit(2m)
  settings: [Str] = ["TEACHER_NAME=teacher", "TEACHER_PASSWORD=teacher password"]
  scenarios.run(main.main, settings: settings, other_programs: _ => add_second_teacher(), () => {
    var rng = random.new(seed), used: List<Text> = ["teacher", "ann"]
    var current: List<Teacher> = [log_in_teacher("teacher", "teacher password")]
    var earlier = List<Teacher>()
    ann = new_pupil(current[0].session, "ann")
    if rng.below(2) == 0 {
      kill()
      _ = scenarios.run_command("SECOND_NAME=moyo SECOND_PASSWORD=moyo-password", program: "older")
      start([])
      current.push(log_in_teacher("moyo", "moyo-password"))
      used.push("moyo")
    }

    names: [Str] = ["", "teacher", "ann", "moyo", "phiri", "zulu", "tembo"]
    for round in 0..10 {
      name = names[rng.below(names.size)]
      typed = if rng.below(3) == 0 { name.upper_ascii() } else { copy name }
      is_good = rng.below(3) > 0
      password = if is_good { "password number {round}" } else { copy ["", "short"][rng.below(2)] }
      if rng.below(2) == 0 { power_loss() }
      start_with(typed, password)
      if is_good and name != "" and not used.has(name) {
        used.push(name)
        earlier.append(current)
        current = [log_in_teacher(typed, password)]
      } else if is_good and name != "" {
        expect login_status(typed, password) == 401
      }

      for teacher in earlier { expect teacher.statuses() == [401, 401, 401] }
      for teacher in current { expect teacher.statuses() == [200, 200, 200] }
      expect ann.get("/topics").status() == 200 and ann.get("/review").status() == 403
    }
  })
}

test "whatever fails during a start, the class is left with just one teacher" with scenarios {
  with_server(() => {
    first = log_in_teacher("teacher", "teacher password")
    kill()
    simulate(() => start_with("phiri", "phiri password"))
    if login_status("phiri", "phiri password") == 200 {
      expect log_in("phiri").get("/review").status() == 200
      expect first.statuses() == [401, 401, 401]
    } else {
      expect first.statuses() == [200, 200, 200]
    }
  })
}
