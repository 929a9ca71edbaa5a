# Notes

## Open questions
SPEC.md is a short brief, so these were decided without the owner.

- **What is the daily limit?** It starts at 3, and the teacher can change it. It counts all topics
  together, from midnight to midnight in Malawi (UTC+2).
- **What is "other support"?** The teacher's own check, or a second opinion from a classmate whose
  pass still stands. A pupil has one notebook in a topic at a time, which several may check.
- **Does a reopened pass come back when its checker passes again?** No. Someone has to check the
  notebook again, since the old check was made on the strength of a pass that fell.
- **Are the notebooks that an overturned pupil failed reopened too?** No. No pass rests on those
  checks, and their owners can register again at once.
- **What is a "sound" pass?** Any that stands. Those that the teacher checked herself are also
  shown as verified.

## What must always hold
1. Every standing pass traces back to the teacher, through a chain with no loops.
2. Overturning a pass reopens exactly those that have no other support.
3. No pupil checks their own work.
4. No pupil checks more than the daily limit of notebooks.
5. Only the teacher can verify a pass or take one away.
6. The teacher is shown first the notebook on which the most unverified passes depend.
7. A check that was acknowledged is never lost, and never counted twice.
8. Every standing pass has one notebook, which is marked as passed.
9. Only an enrolled pupil has a notebook, or a pass.
10. A dispute is never dropped while both pupils' passes stand, until the teacher decides on it.

## Other rules
- A session ends after 15 minutes without a request, or 8 hours after the login.
- The teacher can replace any pupil's password, and so could log in as that pupil.
- No two topics, and no two accounts, have names that differ only in case.
- A pupil can register again in a topic only once their notebook has been returned. The new one
  replaces it, under a new id.
- The teacher can pass or fail any notebook at any time, even one that she decided on before.
- A claim lapses at midnight. It also ends when the teacher decides on that notebook, or when its
  holder loses their pass.
- An open claim counts toward the daily limit, and one that ends without a verdict doesn't.
- A second opinion that fails a pass only marks it as disputed. The dispute ends when the teacher
  decides on that notebook, or when either pupil loses their pass.
- A pupil may give a second opinion on someone in their own chain. That supports the pass only
  while the checker has a chain that avoids it.
- A pass depends on a notebook only if overturning that notebook would reopen it. In the teacher's
  queue, a tie goes to a disputed pass, and then to the oldest notebook.
