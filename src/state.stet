// The stored data, and the rules that every change to it has to follow.
import unicode
import server/members
import server/saved_state { Tx }
import server/store

// A pupil's role is 0.
pub const teacher_role = 1

pub type Title = Text
  where not unicode.trim(it).is_empty() and it.char_count() <= 200, "must be 1 to 200 characters"

pub data Pupil { name: Text }

pub data Topic { name: Title }
pub data TopicIndexes { name: store.Index<Text> }

pub TopicIndexes is store.Indexes<Text, Topic> {
  fn add_keys(edit self, _id: Text, topic: Topic) { @name.add_unique(unicode.name_key(topic.name)) }
}

pub type State {
  pub pupils: store.Table<Text, Pupil> = store.Table(),  // by account id
  pub topics: store.Table<Text, Topic, store.InMemory, TopicIndexes> = store.Table(),
}

pub State is store.Tables

pub const database = saved_state.Database<State>.new()

// Phones are shared, so a session that someone forgets to end mustn't last long.
pub const store_options: saved_state.Options = saved_state.Options {
  members: members.Options { idle_timeout: 15m, lifetime: 8h },
}

pub State is saved_state.Stored {
  keeps_members = true

  // This runs after every change, whichever route made it. If a rule is broken, nothing is saved.
  fn rules(before: State, after: State, edit tx: Tx) {
    State { pupils, topics } = after  // A new table won't compile until it's listed here.
    is_teacher = tx.role >= teacher_role

    // A pupil who could make a second account could check their own work with it.
    teacher_enrolls = pupils.all_changes(before.pupils, (_, _, _) => is_teacher)
    tx.guard_rule("only the teacher enrolls pupils", teacher_enrolls)

    teacher_sets_topics = topics.all_changes(before.topics, (_, _, _) => is_teacher)
    tx.guard_rule("only the teacher sets the topics", teacher_sets_topics)
  }
}
