import random
import server/scenarios
import ./classroom { log_in, login_body, refusal, try_login, try_topic, with_server }

// No two of these are the same name, though some are close.
const different_names: [Str] = [
  "ng'oma phiri",
  "ngoma phiri",
  "ng'omaphiri",
  "ng oma phiri",
  "ng''oma phiri",
  "'ng'oma a phiri'",
  "ŵaŵa ng'ombe",
  "wawa ng'ombe",
]

// Types each character in any of the ways that leave it the same name.
fn any_spelling(edit rng: random.Rng, name: Str) -> Text {
  name.char_list()
    .map(c => {
      ways: List<Text> = match c {
        '\'' => ["'", "`", "\u{2bc}", "\u{2018}", "\u{2019}"]
        ' ' => [" ", "  ", "   "]
        'ŵ' => ["ŵ", "Ŵ", "w\u{302}", "W\u{302}"]
        else => ["{c}", "{c}".upper_ascii()]
      }

      copy ways[rng.below(ways.size)]
    })
    .join("")
}

test "each name is enrolled once, and all its spellings log in to that account" (seed: u64)
    with scenarios {
  with_server(() => {
    teacher = log_in("teacher")
    var rng = random.new(seed), enrolled = Map<Text, Text>()
    for _ in 0..20 {
      name = different_names[rng.below(different_names.size)]
      typed = any_spelling(edit rng, name)
      reply = teacher.post("/pupils", login_body(typed, "{name} password"))
      if enrolled.has(name) {
        expect refusal(reply) == "409 taken"
      } else {
        expect reply.status() == 201
        enrolled[name] = reply.text_at("name")
      }

      login = try_login(any_spelling(edit rng, name), "{name} password")
      expect login.status() == 200 and login.text_at("name") == enrolled[name]
    }

    expect teacher.get("/pupils").int_at("pupils.size") == enrolled.size
  })
}

test "each name is given to one topic, and is shown as it was typed" (seed: u64) with scenarios {
  with_server(() => {
    teacher = log_in("teacher")
    var rng = random.new(seed), used = Set<Text>()
    for _ in 0..20 {
      name = different_names[rng.below(different_names.size)]
      typed = any_spelling(edit rng, name)
      reply = try_topic(teacher, typed)
      if used.add(name) {
        expect reply.status() == 201 and reply.text_at("name") == typed
      } else {
        expect refusal(reply) == "409 taken"
      }
    }
  })
}

test "a topic's name is refused for a character that doesn't show, wherever it is" with scenarios {
  with_server(() => {
    teacher = log_in("teacher")
    controls = "\u{0}\t\n\u{1b}\u{7f}\u{85}"
    invisibles = "\u{ad}\u{200b}\u{200c}\u{200d}\u{2028}\u{202e}\u{2060}\u{3164}\u{feff}\u{e0041}"
    for c in (controls + invisibles).char_list() {
      for name in ["{c}", "{c}Angles", "Ang{c}les", "Angles{c}"] {
        expect try_topic(teacher, name).status() == 400
      }
    }

    for name in [" Angles ", "Maŵerengero", "x² ÷ ½ ≤ π", "a/b", "x".repeat(200)] {
      expect try_topic(teacher, name).text_at("name") == name
    }
  })
}

expect key("a\u{200c}b\u{200d}c") == key("abc")
