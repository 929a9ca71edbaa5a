# Notes

README.md explains the words that are used here, and has the rules that users meet most often.

## What must always hold
1. Every standing pass traces back to the teacher, through a chain with no loops.
2. Overturning a pass reopens exactly those that have no other support.
3. Only the teacher can verify a pass or take one away.
4. Only an enrolled pupil has a notebook or a pass, and every standing pass has one notebook, which
   is marked as passed.
5. No pupil checks their own work.
6. No pupil checks more than the daily limit of notebooks, and taking a name off never gives anyone
   more checks for the day.
7. A check that was acknowledged is never lost, and never counted twice. Its record stays even if
   its checker takes their name off.
8. No second opinion is accepted on a pass that's disputed or already has its topic's number, or
   from a pupil whose own pass depends on it.
9. No pupil's check is accepted on a classmate whose name is on their own pass in that topic.
10. A pupil can take off only their own name, and only from the notebook that they named.
11. Whoever passed a notebook that the teacher then fails, and hadn't taken their name off, never
    checks that pupil in that topic again.
12. A dispute lasts until the teacher decides on the notebook, it's returned, or the disputer loses
    their pass.
13. Every standing pass that's disputed is counted in `/disputes`, and is left out only of a full
    page whose entries all come before it.
14. Of the unverified passes, the teacher is shown first the one on which the most others depend.
15. Only the teacher sets a topic's number, and setting it changes no pass, claim or dispute.
16. No pupil is enrolled under another pupil's name, however it's typed.
17. Once a new teacher's account is made, no earlier one can do anything, and no start leaves the
    class without a teacher.

## Other rules

### Accounts and names
- A session ends after 15 minutes without a request, 8 hours after the login, or when its account
  gets a new password.
- The teacher sets and replaces pupils' passwords, and isn't asked for her own again. So she, or
  anyone who finds her session open, could log in as any pupil or enroll a new one.
- On empty data, there's no class until a start makes a teacher's account. Old data that has two
  teachers keeps both until a start makes another. One who has been shut out keeps her name, so no
  pupil can be enrolled under it.
- Names are also the same if they differ only in spaces at the ends, in joiners (U+200C and U+200D),
  or in how an accent was typed, and "ß" is "ss" in another case. Words that are run together, or a
  missing apostrophe, make another name. The teacher's name is the exception: it matches in any
  case, but only with her own spaces and apostrophe. A pupil may have another spelling of it, and
  hers always logs in to her account.
- A topic's name may have just the characters that an account's may. So it can't have a no-break
  space or an emoji's variation selector, and has a joiner only inside a Persian or Indic word.

### Claims and checks
- A claim ends when the teacher decides on that notebook, or when its holder loses their pass. One
  that ends without a verdict no longer counts toward the daily limit.
- A refusal costs nothing, and leaves a claim that's already held in place, still counting toward
  the daily limit. Repeating such a claim gets whichever refusal now applies, except that it gets
  200 under a lowered daily limit.
- A dispute still shows while its notebook is reopened, when it holds up no first check by anyone
  else. It counts as before once the notebook passes again.
- A pass wants a second opinion again once it's undisputed and short of its topic's number, as when
  a checker takes their name off, or a checker or a disputer loses their own pass.
- A pupil may give a second opinion on someone in their own chain, if that pupil's name isn't on
  their pass, and they also have a chain that avoids that pupil. It supports the pass only while
  they have one.
- Taking a name off changes only the chains that went through that check. A name that's
  `still_needed` stays until someone with a chain of their own passes that notebook, or one in its
  ring. If all of those have their topic's number, that takes the teacher.

### The teacher's reviews
- The queue never offers a verified notebook, however much depends on it. The teacher can still find
  it in its topic, and overturn it.
- A reopened pass doesn't come back when its checker passes again, and the notebooks that an
  overturned pupil failed aren't reopened.
- The teacher's failure bars a notebook's checkers even if she had verified it, or a classmate has
  already returned it, and the bar stays if she then passes it. A checker whose name went with their
  own pass is spared only by passing that notebook again and taking the name off, and not by failing
  or disputing it. A barred pupil keeps their own pass, and may check other pupils, and that pupil
  in other topics. Nobody is barred by a classmate's failure, a reopening alone or a pass of the
  pupil's earlier notebook. Nor does an overturn from before the service kept bars count, or a name
  that went with a lost pass before it kept those.
