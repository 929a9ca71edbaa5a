import tasks
import server/scenarios { anonymous, as_user, kill, power_loss, start, wait }
import ./classroom {
  class_of_five, enroll, log_in, login_body, new_pupil, refusal, with_server, with_settings,
}

fn login_status(name: Str, password: Str) -> Int {
  anonymous().post("/login", login_body(name, password)).status()
}

test "only the teacher enrolls a pupil, and only once" with scenarios {
  with_server(() => {
    teacher = log_in("teacher")
    ann = new_pupil(teacher, "ann")
    expect ann.post("/pupils", login_body("ann's twin", "twin password")).status() == 403
    expect refusal(teacher.post("/pupils", login_body("Ann", "other password"))) == "409 taken"
    pupils = teacher.get("/pupils")
    expect pupils.int_at("pupils.size") == 1 and pupils.text_at("pupils.0.name") == "ann"
  })
}

test "a session that's left open on a shared phone ends" with scenarios {
  with_server(() => {
    teacher = log_in("teacher")
    (ann, bo) = (new_pupil(teacher, "ann"), new_pupil(teacher, "bo"))
    expect bo.post("/logout", "").status() == 204
    expect bo.get("/topics").status() == 401
    expect ann.get("/topics").status() == 200
    wait(16m)
    expect ann.get("/topics").status() == 401
  })
}

test "a restart neither brings back a session nor lengthens one" with scenarios {
  with_server(() => {
    teacher = log_in("teacher")
    ann = new_pupil(teacher, "ann")
    wait(14m)
    expect teacher.post("/logout", "").status() == 204
    if each(true, false) { power_loss() } else { kill() }
    start([])
    expect teacher.get("/topics").status() == 401
    wait(2m)
    expect ann.get("/topics").status() == 401
  })
}

test "a session that's kept in use still ends after 8 hours" with scenarios {
  with_server(() => {
    teacher = log_in("teacher")
    for _ in 0..34 {
      wait(14m)
      expect teacher.get("/topics").status() == 200
    }

    wait(5m)
    expect teacher.get("/topics").status() == 401
  })
}

test "a new password ends the session that a classmate still has" with scenarios {
  with_server(() => {
    teacher = log_in("teacher")
    id = enroll(teacher, "ann")
    left_open = log_in("ann")
    if each(true, false) {
      expect teacher.put("/pupils/{id}/password", `{"password":"a fresh start"}`).status() == 204
    } else {
      change = `{"old_password":"ann password","password":"a fresh start"}`
      expect log_in("ann").put("/me/password", change).status() == 200
    }

    expect left_open.get("/topics").status() == 401
  })
}

test "a pupil changes their password, and the teacher replaces a forgotten one" with scenarios {
  with_server(() => {
    teacher = log_in("teacher")
    id = enroll(teacher, "ann")
    change = `{"old_password":"ann password","password":"only ann knows"}`
    expect log_in("ann").put("/me/password", change).status() == 200
    expect login_status("ann", "ann password") == 401
    expect login_status("ann", "only ann knows") == 200

    reset = `{"password":"a fresh start"}`
    expect new_pupil(teacher, "bo").put("/pupils/{id}/password", reset).status() == 403
    expect teacher.put("/pupils/nobody/password", reset).status() == 404
    expect teacher.put("/pupils/{id}/password", reset).status() == 204
    expect login_status("ann", "only ann knows") == 401
    expect login_status("ann", "a fresh start") == 200
  })
}

// A login as a proxy passes it on, from the phone at this address.
fn teacher_login_from(address: Str, password: Str) -> Int {
  phone = anonymous().with_host("school.example").with_header("x-forwarded-for", address)
  phone.post("/login", login_body("teacher", password)).status()
}

const readme: [u8] = embed "../README.md"

test "behind a proxy, guesses on one phone don't shut the teacher out of another" with scenarios {
  // Whoever sets the server up only knows of the settings that README.md names.
  settings: List<Text> = ["HOSTS=school.example", "STET_BEHIND_PROXY=https"]
  with_settings(settings.filter(setting => readme.contains(setting.cut('=').0)), () => {
    for _ in 0..5 {
      expect teacher_login_from("192.0.2.5", "a wrong guess") == 401
    }

    statuses = tasks.map_index(4, i => {
      if i > 0 { return teacher_login_from("192.0.2.5", "a wrong guess") }
      wait(100ms)  // so that the guesses are ahead of her
      teacher_login_from("192.0.2.9", "teacher password")
    })

    expect statuses[0] == 200
    expect statuses[1..].sorted() == [401, 401, 429]
  })
}

// ## Replacing the teacher's account

fn start_with(name: Str, password: Str) {
  start(["TEACHER_NAME={name}", "TEACHER_PASSWORD={password}"])
}

test "a new teacher's account shuts out the old one, for good" with scenarios {
  with_server(() => {
    class = class_of_five()
    start_with("phiri", "phiri password")
    expect class.review("bo", "pass").status() == 401
    expect login_status("teacher", "teacher password") == 401
    phiri = log_in("phiri")
    expect phiri.get("/topics").json_at("topics.0.verified") == `["ann","di","ed"]`
    expect class.pupils["ann"].get("/topics").status() == 200
    expect refusal(phiri.post("/pupils", login_body("teacher", "teacher password"))) == "409 taken"

    start_with("teacher", "teacher password")
    expect login_status("teacher", "teacher password") == 401
    expect phiri.get("/review").status() == 200
  })
}

test "a thief who changed the teacher's password is shut out too" with scenarios {
  with_server(() => {
    change = `{"old_password":"teacher password","password":"only the thief knows"}`
    thief = as_user("thief").with_login(log_in("teacher").put("/me/password", change))
    retrying = thief.with_header("idempotency-key", "1")
    expect retrying.put("/daily-limit", `{"notebooks":9}`).status() == 200

    start_with("phiri", "phiri password")
    expect thief.get("/review").status() == 401
    expect retrying.put("/daily-limit", `{"notebooks":9}`).status() == 401
    expect login_status("teacher", "only the thief knows") == 401
  })
}

test "a start that makes no account changes nothing" with scenarios {
  with_server(() => {
    class = class_of_five()
    for (name, password) in [("", ""), ("ann", "a good password"), ("phiri", "short")] {
      start_with(name, password)
      expect class.teacher.get("/review").status() == 200
      expect class.pupils["ann"].get("/review").status() == 403
    }
  })
}
