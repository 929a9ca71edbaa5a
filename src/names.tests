// The names that only old data can have are tested with that data, in upgrade.tests.
import random
import tasks
import server/scenarios { kill, start }
import ./classroom {
  add_topic, enroll, log_in, login_body, login_status, refusal, start_with, try_login, try_topic,
  with_server,
}
import ./state { teacher_role }

// No two of these are the same name, though some are close.
const different_names: [Str] = [
  "ng'oma phiri",
  "ngoma phiri",
  "ng'omaphiri",
  "ng oma phiri",
  "ng''oma phiri",
  "'ng'oma a phiri'",
  "ŵaŵa ng'ombe",
  "wawa ng'ombe",
]

// Types each character in any of the ways that leave it the same name.
fn any_spelling(edit rng: random.Rng, name: Str) -> Text {
  name.char_list()
    .map(c => {
      ways: List<Text> = match c {
        '\'' => ["'", "`", "\u{2bc}", "\u{2018}", "\u{2019}"]
        ' ' => [" ", "  ", "   "]
        'ŵ' => ["ŵ", "Ŵ", "w\u{302}", "W\u{302}"]
        else => ["{c}", "{c}".upper_ascii()]
      }

      copy ways[rng.below(ways.size)]
    })
    .join("")
}

expect key("a\u{200c}b\u{200d}c") == key("abc")

// ## Pupils' names

const ngoma_spellings: [Str] = ["Ng\u{2019}oma Phiri", "ng\u{2bc}oma phiri", "Ng'oma  Phiri"]

test "a pupil has one account, however her name is typed" with scenarios {
  with_server(() => {
    teacher = log_in("teacher")
    id = enroll(teacher, "Ng'oma Phiri")
    for typed in ngoma_spellings {
      reply = try_login(typed, "Ng'oma Phiri password")
      expect reply.status() == 200
      expect reply.text_at("id") == id and reply.text_at("name") == "Ng'oma Phiri"
      expect login_status(typed, "a wrong guess") == 401
      expect refusal(teacher.post("/pupils", login_body(typed, "other password"))) == "409 taken"
    }

    pupils = teacher.get("/pupils")
    expect pupils.int_at("pupils.size") == 1 and pupils.text_at("pupils.0.name") == "Ng'oma Phiri"
    expect teacher.post("/pupils", login_body("Ngoma Phiri", "other password")).status() == 201
  })
}

test "Straße and Strasse are one name" with scenarios {
  with_server(() => {
    teacher = log_in("teacher")
    _ = enroll(teacher, "Straße")
    expect refusal(teacher.post("/pupils", login_body("STRASSE", "other password"))) == "409 taken"
    expect try_login("strasse", "Straße password").text_at("name") == "Straße"
  })
}

test "wrong guesses under all of a name's spellings count together" with scenarios {
  with_server(() => {
    _ = enroll(log_in("teacher"), "Ng'oma Phiri")
    began = Clock.now()
    for i in 0..5 {
      expect login_status(ngoma_spellings[i % 3], "a wrong guess") == 401
    }

    expect Clock.now() - began < 1s
    expect login_status("Ng`oma Phiri", "a wrong guess") == 401
    expect Clock.now() - began > 1s
  })
}

test "of several spellings that are enrolled at once, one is" with scenarios {
  with_server(() => {
    teacher = log_in("teacher")
    statuses = simulate(only: [], () => tasks.map_index(3, i => {
      teacher.post("/pupils", login_body(ngoma_spellings[i], "a good password")).status()
    }))

    expect statuses.sorted() == [201, 409, 409]
  })
}

test "a pupil with a name like the teacher's doesn't take over her login" with scenarios {
  with_server(() => {
    _ = enroll(log_in("teacher"), "Ng\u{2019}oma")
    start_with("Ng'oma", "her own password")
    for typed in ["Ng'oma", " NG'OMA "] {
      expect try_login(typed, "her own password").int_at("role") == teacher_role
    }

    for typed in ["Ng\u{2019}oma", "Ng`oma"] {
      expect try_login(typed, "Ng\u{2019}oma password").int_at("role") == 0
      expect login_status(typed, "her own password") == 401
    }
  })
}

test "each name is enrolled once, and all its spellings log in to that account" (seed: u64)
    with scenarios {
  with_server(() => {
    teacher = log_in("teacher")
    var rng = random.new(seed), enrolled = Map<Text, Text>()
    for _ in 0..20 {
      name = different_names[rng.below(different_names.size)]
      typed = any_spelling(edit rng, name)
      reply = teacher.post("/pupils", login_body(typed, "{name} password"))
      if enrolled.has(name) {
        expect refusal(reply) == "409 taken"
      } else {
        expect reply.status() == 201
        enrolled[name] = reply.text_at("name")
      }

      login = try_login(any_spelling(edit rng, name), "{name} password")
      expect login.status() == 200 and login.text_at("name") == enrolled[name]
    }

    expect teacher.get("/pupils").int_at("pupils.size") == enrolled.size
  })
}

// ## Topics' names

test "a topic's name is its own, even after a crash" with scenarios {
  with_server(() => {
    teacher = log_in("teacher")
    _ = add_topic(teacher, "Fractions")
    kill()
    start([])
    expect refusal(teacher.post("/topics", `{"name":"fractions"}`)) == "409 taken"
    expect teacher.post("/topics", `{"name":"Angles"}`).status() == 201
  })
}

test "a topic's name is its own, whichever apostrophe or spacing is typed" with scenarios {
  with_server(() => {
    teacher = log_in("teacher")
    _ = add_topic(teacher, "Pythagoras' rule")
    for name in ["pythagoras\u{2019} rule", "Pythagoras'  rule", " Pythagoras' rule "] {
      expect refusal(try_topic(teacher, name)) == "409 taken"
    }
  })
}

test "a topic's name has no control characters, or invisible ones" with scenarios {
  with_server(() => {
    teacher = log_in("teacher")
    for name in ["\u{200b}", "Frac\u{200b}tions", "a\u{0}b"] {
      expect try_topic(teacher, name).status() == 400
    }

    expect teacher.get("/topics").int_at("topics.size") == 0
  })
}

test "a topic's name has no no-break space, or variation selector" with scenarios {
  with_server(() => {
    teacher = log_in("teacher")
    for name in ["Long\u{a0}division", "Sets \u{2714}\u{fe0f}"] {
      expect try_topic(teacher, name).status() == 400
    }

    expect try_topic(teacher, "Sets \u{2714}").status() == 201
  })
}

test "each name is given to one topic, and is shown as it was typed" (seed: u64) with scenarios {
  with_server(() => {
    teacher = log_in("teacher")
    var rng = random.new(seed), used = Set<Text>()
    for _ in 0..20 {
      name = different_names[rng.below(different_names.size)]
      typed = any_spelling(edit rng, name)
      reply = try_topic(teacher, typed)
      if used.add(name) {
        expect reply.status() == 201 and reply.text_at("name") == typed
      } else {
        expect refusal(reply) == "409 taken"
      }
    }
  })
}

test "a topic's name is refused for a character that doesn't show, wherever it is" with scenarios {
  with_server(() => {
    teacher = log_in("teacher")
    controls = "\u{0}\t\n\u{1b}\u{7f}\u{85}"
    invisibles = "\u{ad}\u{200b}\u{200c}\u{200d}\u{2028}\u{202e}\u{2060}\u{3164}\u{feff}\u{e0041}"
    for c in (controls + invisibles).char_list() {
      for name in ["{c}", "{c}Angles", "Ang{c}les", "Angles{c}"] {
        expect try_topic(teacher, name).status() == 400
      }
    }

    for name in [" Angles ", "Maŵerengero", "x² ÷ ½ ≤ π", "a/b", "x".repeat(200)] {
      expect try_topic(teacher, name).text_at("name") == name
    }
  })
}
