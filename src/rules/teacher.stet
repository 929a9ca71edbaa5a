// The rules on what only the teacher decides: the topics, the daily limit and who keeps a pass.
part of rules

pub inline fn guard_teachers_powers(before: State, after: State, context: Context, edit tx: Tx) {
  Context { is_teacher, .. } = context

  teacher_sets_topics =
    after.topics.all_changes(before.topics, (_, was, now) => is_teacher or was?.name == now?.name)
  kept_topics = tx.keeps_rule("only the teacher sets the topics", teacher_sets_topics)
  proved require kept_topics

  clear_names = names_topics_clearly(before, after)
  kept_clear = tx.keeps_rule("a topic's name is visible, and is its own", clear_names)
  proved require kept_clear

  sets_fairly = sets_opinions_fairly(before, after, is_teacher)
  kept_opinions =
    tx.keeps_rule("only the teacher sets a topic's number, and by itself", sets_fairly)
  proved require kept_opinions

  teacher_sets_limit = is_teacher or after.daily_limit == before.daily_limit
  kept_limit = tx.keeps_rule("only the teacher sets the daily limit", teacher_sets_limit)
  proved require kept_limit

  teacher_has_last_word = is_teacher or after.topics.all_changes(before.topics, (_, was, now) => {
    was is some(earlier) and now is some(later) and later.passes.keeps_standing_of(earlier.passes)
  })

  kept_last_word =
    tx.keeps_rule("only the teacher verifies or removes a pass", teacher_has_last_word)
  proved require kept_last_word
}

// Whether each name that's new is visible, and no other topic's. Older names may be neither.
fn names_topics_clearly(before: State, after: State) -> Bool {
  after.topics.all_changes(before.topics, (_, was, now) => {
    topic = now else return true
    if was?.name == topic.name { return true }
    names.is_visible(topic.name)
      and after.topics.count_by(it => it.name, names.key(topic.name)) == 1
  })
}

// Whether a topic's number is only changed by the teacher, and with no pass, claim or dispute.
fn sets_opinions_fairly(before: State, after: State, is_teacher: Bool) -> Bool {
  same_numbers = after.topics.all_changes(before.topics, (_, was, now) => {
    (some(earlier), some(later)) = (was, now) else return true
    earlier.opinions == later.opinions
  })

  if same_numbers { return true }
  is_teacher
    and after.topics.all_changes(before.topics, (_, was, now) => was?.passes == now?.passes)
    and after.notebooks.all_changes(before.notebooks, (_, _, _) => false)
}
