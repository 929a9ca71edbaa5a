// The stored data, and the rules that every change to it has to follow.
import unicode
import server/members
import server/saved_state { Tx }
import server/store
import ./names
import ./passes { Passes }
import ./rules

// A pupil's role is 0.
pub const teacher_role = 1

pub type Title = Text
  where not unicode.trim(it).is_empty() and it.char_count() <= 200, "must be 1 to 200 characters"

pub data Pupil { name: Text }

// Neither this index of names nor the topics' is unique, since old data may have a name twice.
pub data PupilIndexes { name: store.Index<Text> }

pub PupilIndexes is store.Indexes<Text, Pupil> {
  fn add_keys(edit self, _id: Text, pupil: Pupil) { @name.add(names.key(pupil.name)) }
}

// How many classmates should pass each notebook in a topic, counting the first.
pub type Opinions = Int where 1 <= it <= 5

pub data Topic { name: Title, passes: Passes, opinions: Opinions = 2 }
pub data TopicIndexes { name: store.Index<Text> }

pub TopicIndexes is store.Indexes<Text, Topic> {
  fn add_keys(edit self, _id: Text, topic: Topic) { @name.add(names.key(topic.name)) }
}

pub type Verdict = pass | fail

// What the last check to decide on a notebook said. Whether its pass still stands is up to the
// topic's `passes`.
pub type Mark = unmarked | passed | failed

// The number of the day in Malawi, which is two hours ahead of UTC all year.
pub fn day_of(now: Moment) -> Int {
  claim result * 86_400_000 <= now.ms() + 7_200_000 < (result + 1) * 86_400_000

  (now.ms() + 2h.ms()).floor_div(24h.ms())
}

// A pupil's sole right to check a notebook. It lapses at midnight, so claims can't be saved up.
pub data Claim { checker: Text, day: Int }

// A pupil's latest exercise in a topic. Each registration gets a new id, so that a late verdict on
// old work can't land on new work.
pub data Notebook {
  topic: Text,
  pupil: Text,
  exercise: Title,
  registered_at: Moment,
  mark: Mark = :unmarked,
  last_claim: Claim? = none,
  disputed_by: List<Text> = [],  // those whose second opinion was that the work is wrong
  returned_by: Text? = none,     // the classmate who returned it, until the teacher decides on it
  // Those who had passed it when they lost their own pass, and haven't passed it again. Their names
  // are no longer shown, but they're barred if the teacher fails it.
  fallen_checkers: List<Text> = [],
}

// The first release called a disputer a doubter, and the stored data keeps that name.
pub Notebook is store.Row { disputed_by as "doubters" }

// For the routes. Rules and claims read `disputed_by` themselves, so they'd catch a slip here.
pub fn Notebook.is_disputed(self) -> Bool { not @disputed_by.is_empty() }

pub fn Notebook.claimant(self, today: Int) -> Text? {
  last = try @last_claim
  if last.day == today { last.checker } else { none }
}

pub data NotebookIndexes {
  pupil_and_topic: store.Index<(Text, Text)>,
  topic: store.Index<Text>,
  claimant_and_day: store.Index<(Text, Int)>,
}

pub NotebookIndexes is store.Indexes<Text, Notebook> {
  fn add_keys(edit self, _id: Text, notebook: Notebook) {
    @pupil_and_topic.add_unique((notebook.pupil, notebook.topic))
    @topic.add(notebook.topic)
    if notebook.last_claim is some(last) { @claimant_and_day.add((last.checker, last.day)) }
  }
}

pub type Status = waiting | passed | reopened | returned

pub fn Notebook.status(self, passes: Passes) -> Status {
  if passes.has(@pupil) { return :passed }
  match @mark {
    :unmarked => :waiting
    :passed => :reopened
    :failed => :returned
  }
}

// The record of one verdict by a pupil. It outlasts the notebook, and the pass that it gave.
pub data Check { topic: Text, pupil: Text, verdict: Verdict }

// The teacher overturned this checker's pass of this pupil, so they never check them again in this
// topic. It outlasts the notebook, and both pupils' passes.
pub data Bar { topic: Text, pupil: Text, checker: Text }
pub Bar is Ordered

pub type State {
  // by account id
  pub pupils: store.Table<Text, Pupil, store.InMemory, PupilIndexes> = store.Table(),
  pub topics: store.Table<Text, Topic, store.InMemory, TopicIndexes> = store.Table(),
  pub notebooks: store.Table<Text, Notebook, store.InMemory, NotebookIndexes> = store.Table(),
  pub checks: store.Table<(Text, Int, Text), Check> = store.Table(),  // by checker, day and id
  pub bars: store.Table<Bar, ()> = store.Table(),
  pub daily_limit: Size = 3,
}

pub State is store.Tables

// These take an id that was stored in another row. Pupils and topics are never removed.
pub fn State.name_of(self, pupil: Str) -> Text {
  @pupils.get(pupil)?.name else panic("a stored pupil is enrolled")
}

pub fn State.names_of(self, pupils: [Text]) -> List<Text> { pupils.map(id => @name_of(id)) }

pub fn State.pupils_named(self, name: Str) -> List<(Text, Pupil)> {
  @pupils.all_with_key(it => it.name, names.key(name)).to_list()
}

pub fn State.topics_named(self, name: Str) -> List<(Text, Topic)> {
  @topics.all_with_key(it => it.name, names.key(name)).to_list()
}

pub fn State.topic(self, id: Str) -> Topic { @topics.get(id) else panic("a stored topic exists") }

pub fn State.notebook_of(self, pupil: Str, topic: Str) -> (Text, Notebook)? {
  @notebooks.find(it => it.pupil_and_topic, (pupil, topic))
}

pub fn State.checks_made(self, checker: Str, day: Int) -> Int {
  @checks.count_under((checker, day))
}

// Oldest first.
pub fn State.notebooks_in(self, topic: Str) -> List<(Text, Notebook)> {
  @notebooks.all_with_key(it => it.topic, topic).to_list()
}

pub const database = saved_state.Database<State>.new()

pub const store_options: saved_state.Options = saved_state.Options {
  // Phones are shared, so a session that someone forgets to end mustn't last long.
  members: members.Options { idle_timeout: 15m, lifetime: 8h },
  // Each key holds a reply in memory for a day. The busiest fair day is the teacher's first, and
  // this lets her enroll 150 pupils and review a dozen notebooks from each.
  max_idempotency_keys_per_caller: 2_000,
}

pub State is saved_state.Stored {
  keeps_members = true

  // This runs after every change, whichever route made it. If a rule is broken, nothing is saved,
  // and the log names the first such rule. Each `proved require`, here or in a `guard_` function,
  // also has it proved that no route can break that rule.
  fn rules(before: State, after: State, edit tx: Tx) {
    // A new table won't compile until it's listed here, as a reminder to give it rules.
    State { pupils: _, topics: _, notebooks: _, checks, bars: _, daily_limit: _ } = after
    (user, today) = (copy tx.user_id, day_of(tx.now))
    has_checked = checks.count_under((user, today)) > before.checks.count_under((user, today))
    context = rules.Context { user, is_teacher: tx.role >= teacher_role, today, has_checked }

    rules.guard_enrollment(before, after, context, edit tx)
    rules.guard_teachers_powers(before, after, context, edit tx)
    rules.guard_checks(before, after, context, edit tx)
    rules.guard_second_opinions(before, after, context, edit tx)
    rules.guard_passes(before, after, context, edit tx)
    rules.guard_notebooks(before, after, context, edit tx)
    rules.guard_bars(before, after, context, edit tx)

    // These are only proved, since testing them would read every row.
    if not tx.skips_proof {
      proved require if rules.has_one_notebook_each(before) { rules.has_one_notebook_each(after) }
      proved require if rules.is_consistent(before) { rules.every_pass_has_notebook(after) }
      proved require if rules.is_consistent(before) { rules.has_no_stale_claims_or_disputes(after) }
      proved require if rules.overturns_stick(before) { rules.overturns_stick(after) }
      proved require rules.makes_no_pair(before, after)
      proved require rules.lets_no_checker_escape(before, after, context.user)
    }
  }
}
