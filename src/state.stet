// The stored data, and the rules that every change to it has to follow.
import unicode
import server/members
import server/saved_state { Tx }
import server/store
import ./names
import ./passes { Passes }
import ./rules

// A pupil's role is 0.
pub const teacher_role = 1

pub type Title = Text
  where not unicode.trim(it).is_empty() and it.char_count() <= 200, "must be 1 to 200 characters"

pub data Pupil { name: Text }

// Neither this index of names nor the topics' is unique, since old data may have a name twice.
pub data PupilIndexes { name: store.Index<Text> }

pub PupilIndexes is store.Indexes<Text, Pupil> {
  fn add_keys(edit self, _id: Text, pupil: Pupil) { @name.add(names.key(pupil.name)) }
}

// How many classmates should pass each notebook in a topic, counting the first.
pub type Opinions = Int where 1 <= it <= 5

pub data Topic { name: Title, passes: Passes, opinions: Opinions = 2 }
pub data TopicIndexes { name: store.Index<Text> }

pub TopicIndexes is store.Indexes<Text, Topic> {
  fn add_keys(edit self, _id: Text, topic: Topic) { @name.add(names.key(topic.name)) }
}

pub type Verdict = pass | fail

// What the last check to decide on a notebook said. Whether its pass still stands is up to the
// topic's `passes`.
pub type Mark = unmarked | passed | failed

// The number of the day in Malawi, which is two hours ahead of UTC all year.
pub fn day_of(now: Moment) -> Int {
  claim result * 86_400_000 <= now.ms() + 7_200_000 < (result + 1) * 86_400_000

  (now.ms() + 2h.ms()).floor_div(24h.ms())
}

// A pupil's sole right to check a notebook. It lapses at midnight, so claims can't be saved up.
pub data Claim { checker: Text, day: Int }

// A pupil's latest exercise in a topic. Each registration gets a new id, so that a late verdict on
// old work can't land on new work.
pub data Notebook {
  topic: Text,
  pupil: Text,
  exercise: Title,
  registered_at: Moment,
  mark: Mark = :unmarked,
  last_claim: Claim? = none,
  disputed_by: List<Text> = [],  // those whose second opinion was that the work is wrong
  returned_by: Text? = none,     // the classmate who returned it, until the teacher decides on it
  // Those who had passed it when they lost their own pass, and haven't passed it again. Their names
  // are no longer shown, but they're barred if the teacher fails it.
  fallen_checkers: List<Text> = [],
}

// The first release called a disputer a doubter, and the stored data keeps that name.
pub Notebook is store.Row { disputed_by as "doubters" }

// For the routes. Rules and claims read `disputed_by` themselves, so they'd catch a slip here.
pub fn Notebook.is_disputed(self) -> Bool { not @disputed_by.is_empty() }

pub fn Notebook.claimant(self, today: Int) -> Text? {
  last = try @last_claim
  if last.day == today { last.checker } else { none }
}

pub data NotebookIndexes {
  pupil_and_topic: store.Index<(Text, Text)>,
  topic: store.Index<Text>,
  claimant_and_day: store.Index<(Text, Int)>,
}

pub NotebookIndexes is store.Indexes<Text, Notebook> {
  fn add_keys(edit self, _id: Text, notebook: Notebook) {
    @pupil_and_topic.add_unique((notebook.pupil, notebook.topic))
    @topic.add(notebook.topic)
    if notebook.last_claim is some(last) { @claimant_and_day.add((last.checker, last.day)) }
  }
}

pub type Status = waiting | passed | reopened | returned

pub fn Notebook.status(self, passes: Passes) -> Status {
  if passes.has(@pupil) { return :passed }
  match @mark {
    :unmarked => :waiting
    :passed => :reopened
    :failed => :returned
  }
}

// The record of one verdict by a pupil. It outlasts the notebook, and the pass that it gave.
pub data Check { topic: Text, pupil: Text, verdict: Verdict }

// The teacher overturned this checker's pass of this pupil, so they never check them again in this
// topic. It outlasts the notebook, and both pupils' passes.
pub data Bar { topic: Text, pupil: Text, checker: Text }
pub Bar is Ordered

pub type State {
  // by account id
  pub pupils: store.Table<Text, Pupil, store.InMemory, PupilIndexes> = store.Table(),
  pub topics: store.Table<Text, Topic, store.InMemory, TopicIndexes> = store.Table(),
  pub notebooks: store.Table<Text, Notebook, store.InMemory, NotebookIndexes> = store.Table(),
  pub checks: store.Table<(Text, Int, Text), Check> = store.Table(),  // by checker, day and id
  pub bars: store.Table<Bar, ()> = store.Table(),
  pub daily_limit: Size = 3,
}

pub State is store.Tables

// These take an id that was stored in another row. Pupils and topics are never removed.
pub fn State.name_of(self, pupil: Str) -> Text {
  @pupils.get(pupil)?.name else panic("a stored pupil is enrolled")
}

pub fn State.names_of(self, pupils: [Text]) -> List<Text> { pupils.map(id => @name_of(id)) }

pub fn State.pupils_named(self, name: Str) -> List<(Text, Pupil)> {
  @pupils.all_with_key(it => it.name, names.key(name)).to_list()
}

pub fn State.topics_named(self, name: Str) -> List<(Text, Topic)> {
  @topics.all_with_key(it => it.name, names.key(name)).to_list()
}

pub fn State.topic(self, id: Str) -> Topic { @topics.get(id) else panic("a stored topic exists") }

pub fn State.notebook_of(self, pupil: Str, topic: Str) -> (Text, Notebook)? {
  @notebooks.find(it => it.pupil_and_topic, (pupil, topic))
}

pub fn State.checks_made(self, checker: Str, day: Int) -> Int {
  @checks.count_under((checker, day))
}

// Oldest first.
pub fn State.notebooks_in(self, topic: Str) -> List<(Text, Notebook)> {
  @notebooks.all_with_key(it => it.topic, topic).to_list()
}

pub const database = saved_state.Database<State>.new()

pub const store_options: saved_state.Options = saved_state.Options {
  // Phones are shared, so a session that someone forgets to end mustn't last long.
  members: members.Options { idle_timeout: 15m, lifetime: 8h },
  // Each key holds a reply in memory for a day. The busiest fair day is the teacher's first, and
  // this lets her enroll 150 pupils and review a dozen notebooks from each.
  max_idempotency_keys_per_caller: 2_000,
}

pub State is saved_state.Stored {
  keeps_members = true

  // This runs after every change, whichever route made it. If a rule is broken, nothing is saved.
  // Each `proved require` also has it proved that no route can break that rule.
  fn rules(before: State, after: State, edit tx: Tx) {
    // A new table won't compile until it's listed here.
    State { pupils, topics, notebooks, checks, bars, daily_limit } = after
    is_teacher = tx.role >= teacher_role

    // A pupil who could make a second account could check their own work with it.
    teacher_enrolls = pupils.all_changes(before.pupils, (_, _, _) => is_teacher)
    kept_enrolling = tx.keeps_rule("only the teacher enrolls pupils", teacher_enrolls)
    proved require kept_enrolling

    no_namesake = rules.enrolls_no_namesake(before, after)
    kept_names = tx.keeps_rule("no pupil is enrolled under another's name", no_namesake)
    proved require kept_names

    clear_names = rules.names_topics_clearly(before, after)
    kept_clear = tx.keeps_rule("a topic's name is visible, and is its own", clear_names)
    proved require kept_clear

    teacher_sets_topics =
      topics.all_changes(before.topics, (_, was, now) => is_teacher or was?.name == now?.name)
    kept_topics = tx.keeps_rule("only the teacher sets the topics", teacher_sets_topics)
    proved require kept_topics

    sets_fairly = rules.sets_opinions_fairly(before, after, is_teacher)
    kept_opinions =
      tx.keeps_rule("only the teacher sets a topic's number, and by itself", sets_fairly)
    proved require kept_opinions

    teacher_sets_limit = is_teacher or daily_limit == before.daily_limit
    kept_limit = tx.keeps_rule("only the teacher sets the daily limit", teacher_sets_limit)
    proved require kept_limit

    own_notebooks = notebooks.all_changes(before.notebooks, (_, was, now) => match (was, now) {
      (some(a), some(b)) => a.pupil == b.pupil and a.topic == b.topic and a.exercise == b.exercise
      (some(only), none) | (none, some(only)) => only.pupil == tx.user_id
      (none, none) => true
    })

    kept_owners = tx.keeps_rule("only its owner registers or replaces a notebook", own_notebooks)
    proved require kept_owners

    (user, today) = (copy tx.user_id, day_of(tx.now))
    checks_are_kept = checks.all_changes(before.checks, ((checker, day, _), was, _) => {
      was is none and checker == user and day == today
    })

    kept_checks =
      tx.keeps_rule("a check is recorded for good, by its checker and day", checks_are_kept)
    proved require kept_checks

    not_own_work = rules.all_new_checks(before, after, (checker, check) => check.pupil != checker)
    kept_not_own_work = tx.keeps_rule("no pupil checks their own work", not_own_work)
    proved require kept_not_own_work

    within_limit = checks.all_changes(before.checks, ((checker, day, _), _, _) => {
      checks.count_under((checker, day)) <= daily_limit
    })

    kept_within_limit = tx.keeps_rule("no pupil checks more than the daily limit", within_limit)
    proved require kept_within_limit

    teacher_has_last_word = is_teacher or topics.all_changes(before.topics, (_, was, now) => {
      was is some(earlier) and now is some(later) and later.passes.keeps_standing_of(earlier.passes)
    })

    kept_last_word =
      tx.keeps_rule("only the teacher verifies or removes a pass", teacher_has_last_word)
    proved require kept_last_word

    // Without this, a route could get around the rules on checks by not recording its check.
    has_checked = checks.count_under((user, today)) > before.checks.count_under((user, today))
    same_topics = topics.all_changes(before.topics, (_, _, _) => false)
    same_verdicts = notebooks.all_changes(before.notebooks, (_, was, now) => match (was, now) {
      (some(a), some(b)) => a.mark == b.mark and a.disputed_by == b.disputed_by
      (none, some(new)) => new.mark is :unmarked and new.disputed_by.is_empty()
      (_, none) => true
    })

    // Taking their own name off is all that a pupil may do to the passes without a check.
    checks_are_recorded = is_teacher
      or has_checked
      or (same_topics and same_verdicts)
      or rules.only_withdraws(before, after, user)
    kept_recorded = tx.keeps_rule("a pupil's verdict is recorded as a check", checks_are_recorded)
    proved require kept_recorded

    // And without this, one record would cover any number of verdicts.
    is_carried_out = rules.all_new_checks(
      before,
      after,
      (_, check) => rules.carries_out(before, after, user, check),
    )
    matches_record = is_carried_out and checks.size() <= before.checks.size() + 1
    kept_matching = tx.keeps_rule("a check does just what its one record says", matches_record)
    proved require kept_matching

    is_entitled = rules.all_new_checks(
      before,
      after,
      (_, check) => rules.may_check(before, after, user, today, check),
    )
    kept_entitled = tx.keeps_rule("a check takes a pass and a claim, and is made once", is_entitled)
    proved require kept_entitled

    is_wanted =
      rules.all_new_checks(before, after, (_, check) => rules.is_wanted(before, after, check))
    kept_wanted = tx.keeps_rule("a second opinion is on a pass that wants one", is_wanted)
    proved require kept_wanted

    has_no_stake =
      rules.all_new_checks(before, after, (_, check) => rules.has_no_stake(before, user, check))
    kept_no_stake = tx.keeps_rule("nobody checks a pass that their own depends on", has_no_stake)
    proved require kept_no_stake

    returns_no_favor =
      rules.all_new_checks(before, after, (_, check) => rules.returns_no_favor(before, user, check))
    kept_no_favor = tx.keeps_rule("nobody checks a classmate who passed them", returns_no_favor)
    proved require kept_no_favor

    in_own_name = rules.acts_in_own_name(before, after, user, is_teacher, today)
    kept_own_name = tx.keeps_rule("nobody takes or forges another's claim or dispute", in_own_name)
    proved require kept_own_name

    right_returner = rules.names_who_returned(before, after, user, is_teacher, has_checked)
    kept_returner = tx.keeps_rule("a notebook names the classmate who returned it", right_returner)
    proved require kept_returner

    have_notebooks = rules.passes_keep_their_notebooks(before, after)
    kept_notebooks = tx.keeps_rule("a pass has a notebook that's marked as passed", have_notebooks)
    proved require kept_notebooks

    is_review =
      has_checked or rules.only_reviews(before, after) or rules.only_withdraws(before, after, user)
    kept_review =
      tx.keeps_rule("a review verifies a pass, or reopens just what rests on it", is_review)
    proved require kept_review

    // Every pass has a notebook, so an account that isn't on the register can't check anyone.
    owners_are_enrolled = notebooks.all_changes(
      before.notebooks,
      (_, was, now) => match (was, now) {
        (none, some(new)) => pupils.has(new.pupil)
        else => true
      },
    )

    stay_enrolled = pupils.all_changes(before.pupils, (_, _, now) => now is not none)
    kept_enrolled = tx.keeps_rule(
      "a notebook's owner is enrolled, for good",
      owners_are_enrolled and stay_enrolled,
    )
    proved require kept_enrolled

    all_last = rules.ends_nothing_early(before, after, user, today)
    kept_lasting = tx.keeps_rule("a notebook, claim or dispute lasts until it's settled", all_last)
    proved require kept_lasting

    bars_last = bars.all_changes(before.bars, (_, was, _) => is_teacher and was is none)
    kept_bars = tx.keeps_rule("only the teacher bars a checker, and it's for good", bars_last)
    proved require kept_bars

    right_bars = rules.bars_overturned_checkers(before, after)
    kept_right_bars = tx.keeps_rule("an overturn bars just those who gave the pass", right_bars)
    proved require kept_right_bars

    obeys_bars = rules.obeys_bars(before, after)
    kept_out = tx.keeps_rule("a barred classmate neither claims nor checks", obeys_bars)
    proved require kept_out

    notes_fallen = rules.remembers_fallen_checkers(before, after)
    kept_fallen = tx.keeps_rule("a notebook remembers its checkers who fell", notes_fallen)
    proved require kept_fallen

    // This is only proved, since testing it would read every row.
    if not tx.skips_proof {
      proved require if rules.has_one_notebook_each(before) { rules.has_one_notebook_each(after) }
      proved require if rules.is_consistent(before) { rules.every_pass_has_notebook(after) }
      proved require if rules.is_consistent(before) { rules.has_no_stale_claims_or_disputes(after) }
      proved require if rules.overturns_stick(before) { rules.overturns_stick(after) }
      proved require rules.makes_no_pair(before, after)
      proved require rules.lets_no_checker_escape(before, after, user)
    }
  }
}
