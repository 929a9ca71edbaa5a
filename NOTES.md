# Notes

## What must always hold
1. Every standing pass traces back to the teacher, through a chain with no loops.
2. Overturning a pass reopens exactly those that have no other support.
3. No pupil checks their own work.
4. No pupil checks more than the daily limit of notebooks.
5. Only the teacher can verify a pass or take one away.
6. Of the unverified passes, the teacher is shown first the one on which the most others depend.
7. A check that was acknowledged is never lost, and never counted twice. Its record stays even if
   its checker takes their name off.
8. Every standing pass has one notebook, which is marked as passed.
9. Only an enrolled pupil has a notebook, or a pass.
10. A dispute lasts until the teacher decides on the notebook, it's returned, or the disputer loses
    their pass.
11. Whoever passed a notebook that the teacher then fails, and hadn't taken their name off, never
    checks that pupil in that topic again.
12. Once a new teacher's account is made, no earlier one can do anything, and no start leaves the
    class without a teacher.
13. No second opinion is accepted on a pass that's disputed or already has its topic's number, or
    from a pupil whose own pass depends on it.
14. Every standing pass that's disputed is counted in `/disputes`, and is left out only of a full
    page whose entries all come before it.
15. Only the teacher sets a topic's number, and setting it changes no pass, claim or dispute.
16. A pupil can take off only their own name, and only from the notebook that they named.
17. Taking a name off never gives anyone more checks for the day.
18. No pupil's check is accepted on a classmate whose name is on their own pass in that topic.
19. No pupil is enrolled under another pupil's name, however it's typed.

## Other rules
- The daily limit starts at 3, and the teacher can change it. It counts all topics together, from
  midnight to midnight in Malawi (UTC+2), by the machine's clock.
- "Other support" is the teacher's own check, or a second opinion from a classmate whose pass still
  stands. A pupil has one notebook in a topic at a time, which several may check.
- A "sound" pass is any that stands. Those that the teacher checked herself are also verified.
- A reopened pass doesn't come back when its checker passes again. Someone has to check it again.
- The notebooks that an overturned pupil failed aren't reopened. Their owners can register again.
- A session ends after 15 minutes without a request, or 8 hours after the login.
- A new password ends all of that account's earlier sessions.
- A logout that can't be saved, as on a full disk, is refused, and the session stays open.
- Wrong passwords for a name slow down its logins from that address. Phones that reach the proxy
  from one address share that.
- Names are also the same if they differ only in spaces at the ends, in joiners (U+200C and U+200D),
  or in how an accent was typed. "ß" is "ss" in another case. Words that are run together, or a
  missing apostrophe, make another name.
- The teacher's name matches in any case, but only with her own spaces and apostrophe. A pupil may
  have another spelling of it, and hers always logs in to her account.
- A topic's name may have just the characters that an account's may. So it can't have a no-break
  space or an emoji's variation selector, and has a joiner only inside a Persian or Indic word.
- The teacher sets and replaces pupils' passwords, and isn't asked for her own again. So she, or
  anyone who finds her session open, could log in as any pupil or enroll a new one.
- A start on empty data with no `TEACHER_NAME` makes no account. There's no class until one does.
- A teacher who has been shut out keeps her name, so no pupil can be enrolled under it.
- Data that already has two teachers keeps both, until the next new one.
- A pupil can register again in a topic only once their notebook has been returned. The new one
  replaces it, under a new id.
- The teacher can pass or fail any notebook at any time, even one that she decided on before.
- Her failure bars a notebook's checkers even if she had verified it, or a classmate has already
  returned it. Nobody is barred because a classmate failed a notebook, or by an overturn from before
  the service kept bars. A bar stays even if she then passes that notebook.
- A checker whose name went with their own pass can take it off only by passing that notebook again.
  Failing or disputing it doesn't spare them a bar.
- A barred classmate keeps their own pass, and may check other pupils, and that pupil in other
  topics. `check_overturned` costs them nothing, and comes after `own_work`, `topic_not_passed` and
  `needs_no_check`, and before the other refusals.
- A claim lapses at midnight. It also ends when the teacher decides on that notebook, or when its
  holder loses their pass.
- An open claim counts toward the daily limit, and one that ends without a verdict doesn't.
- A second opinion that fails a pass only marks it as disputed. The dispute still shows while the
  notebook is reopened, and counts as before once it passes again. As long as it lasts, the disputer
  gets `already_checked`.
- `enough_opinions`, `depends_on_it` and `passed_you` come in that order, after `already_checked`
  and before `taken`, and cost nothing. They're judged at the claim and again at the verdict, and
  never refuse a first check, even of a disputed notebook. A claim that's already held stays, and
  still counts toward the daily limit.
- A pupil who claims again a notebook that they hold gets one of those three where it applies, and
  keeps the claim. Under a lowered daily limit, they get 200.
- A pass wants a second opinion again once it's undisputed and short of its topic's number, as when
  a checker takes their name off, or a checker or a disputer loses their own pass.
- Taking a name off changes only the chains that went through that check.
- A name that's `still_needed` stays until someone with a chain of their own passes that notebook,
  or one in its ring. If all of those have their topic's number, that takes the teacher.
- Opinions already given, and not taken off, stay and count, even beyond the topic's number, or
  where they'd now be refused.
- A pupil may give a second opinion on someone in their own chain, if that pupil's name isn't on
  their pass, and they also have a chain that avoids that pupil. It supports the pass only while
  they have one.
- A pass depends on a notebook only if overturning that notebook would reopen it. In the teacher's
  queue, a tie goes to a disputed pass, and then to the oldest notebook.
- A pass with two checkers depends on neither, if each has a chain without the other.
- The queue never offers a verified notebook, however much depends on it. The teacher can still find
  it in its topic, and overturn it.
