// Why a pupil may not claim or check a notebook, or take their name off it.
import error
import ./state { Bar, Notebook, State, Topic }

pub type Refusal =
  | own_work
  | topic_not_passed
  | needs_no_check
  | check_overturned
  | already_checked
  | enough_opinions
  | depends_on_it
  | passed_you
  | taken
  | not_claimed
  | daily_limit
  | not_passed_by_you
  | still_needed

pub fn Refusal.to_error(self) -> error.Error {
  match self {
    :own_work => error.forbidden("Nobody checks their own work.", code: "{self}")
    :topic_not_passed => error.forbidden("You need a pass in this topic.", code: "{self}")
    :needs_no_check => error.conflict("This notebook needs no check.", code: "{self}")
    :check_overturned =>
      error.forbidden("The teacher overturned your pass of this classmate.", code: "{self}")
    :already_checked => error.conflict("You have checked this notebook.", code: "{self}")
    :enough_opinions => error.conflict("This pass needs no more opinions.", code: "{self}")
    :depends_on_it => error.forbidden("Your own pass depends on this one.", code: "{self}")
    :passed_you => error.forbidden("This classmate passed your notebook.", code: "{self}")
    :taken => error.conflict("A classmate has claimed this notebook.", code: "{self}")
    :not_claimed => error.conflict("You haven't claimed this notebook today.", code: "{self}")
    :daily_limit => error.conflict("You have reached the daily limit.", code: "{self}")
    :not_passed_by_you => error.conflict("Your name isn't on this pass.", code: "{self}")
    :still_needed => error.conflict("This pass can't stand without your name.", code: "{self}")
  }
}

// What decides which of a topic's notebooks one pupil may check today. A list works it out once for
// all of them.
pub data Eligibility {
  topic: read Topic,
  checker: Str,
  today: Int,
  checker_counts: Map<Text, Int>,
  relied_on: Set<Text>,  // those whose overturn would reopen the checker's own pass
}

pub fn Eligibility.new(topic: Topic, checker: Str, today: Int) -> Eligibility {
  Eligibility {
    topic,
    checker,
    today,
    checker_counts: topic.passes.checker_counts(),
    relied_on: topic.passes.relied_on_by(checker),
  }
}

// Why the pupil may not check this notebook, apart from their daily limit.
pub fn Eligibility.why_not(self, state: State, notebook: Notebook) -> Refusal? {
  claim if result is none { @checker != notebook.pupil and @topic.passes.has(@checker) }

  passes = @topic.passes
  checker = @checker
  pupil = notebook.pupil
  if checker == pupil { return :own_work }
  if not passes.has(checker) { return :topic_not_passed }
  if notebook.mark is :failed or passes.is_verified(pupil) { return :needs_no_check }
  if state.bars.has(Bar { topic: notebook.topic, pupil, checker }) { return :check_overturned }
  if passes.has_passed(checker, pupil) or notebook.disputed_by.has(checker) {
    return :already_checked
  }

  if passes.has(pupil) {
    has_enough = @checker_counts[pupil] >= @topic.opinions
    if has_enough or notebook.is_disputed() { return :enough_opinions }
    if @relied_on.has(pupil) { return :depends_on_it }
    if passes.has_passed(pupil, checker) { return :passed_you }
  }

  if notebook.claimant(@today) is some(claimant) and claimant != checker { return :taken }
  none
}

// The notebook that a pupil asks to claim or check, and its topic. It fails with any reason that
// `why_not` gives.
pub fn find_checkable(state: State, checker: Str, today: Int, id: Str) -> (Notebook, Topic) {
  notebook = error.found(state.notebooks.get(id))
  topic = state.topic(notebook.topic)
  if Eligibility(topic, checker, today).why_not(state, notebook) is some(why) {
    fail why.to_error()
  }

  (notebook, topic)
}
