# Reviews

## 2027-01-08, at 06c4801

**No bug was found.**

### What was tried
On the built server, over HTTP:
- 42,000 random steps, with 132 restarts, beside a model written for this review. They had
  registrations, claims, verdicts, names taken off, reviews, and new limits and numbers. Every
  refusal, chain and list agreed with the model.
- 100 rounds of each of five races: two names off one notebook, a name off each end of a loop, a name
  off during an overturn, two claims of one notebook, and one verdict sent twice.
- A stranger and a pupil on each of the teacher's routes. Idempotency keys that were repeated, late,
  or used for another request. Odd names, passwords, ids, limits and bodies.
- 20 kills during checks, which lost no acknowledged check and counted none twice. With a data file
  halved, emptied or removed, the server either refused to start or had every pass. A second server
  on the same data was refused. Each of three new teachers shut out the one before.
- Idle sessions, in real time. A kill just after a request can forget that request, so the session
  ends early and the pupil has to log in again.
- 150 pupils and 60 topics, with five names on a pass. `/review` took 0.3 s, the other lists under
  30 ms, and the server used 48 MB.

Midnight, a clock that's set back and a full disk were tried in simulation.

### For the owner to decide
Each of these follows README.md or NOTES.md, and was seen to happen. Each could hurt someone. In the
examples, the teacher has passed Ann, Di and Ed.

1. **A checker can dodge the bar.** With the topic's number at 3, Ann and Di pass Bo, and Ed disputes
   it. Ann takes her name off, and the teacher fails Bo. Only Di is barred, and Ann passes Bo's next
   notebook. Should a name that comes off after a dispute still be barred?
2. **Bars depend on the order of the teacher's reviews.** Ann passes Bo. If the teacher fails Ann and
   then Bo, Ann isn't barred, and may check Bo once she passes again. The queue leads to that order,
   since it puts an unverified checker before those who depend on them.
3. **A dispute can end without the teacher.** Ann passes Bo, and Di disputes it. The teacher fails
   Ann, so Bo is reopened and leaves `/disputes`. Ed fails Bo, who registers the same exercise, and
   Ed passes it. The dispute is gone.
4. **Nobody sees who failed a notebook.** Ann failed Bo four times running. The notebook doesn't name
   her, the queue doesn't offer it, and it stays returned when Ann is overturned.
5. **Two checkers can hide each other from the queue.** An unverified pupil who had passed two
   classmates came first, with 2 dependents. Once another unverified pupil passed the same two, both
   checkers had 0, and came after a pupil who had checked nobody.
6. **A mistaken name can be stuck on a confirmed pass** (the open question in NOTES.md). Ann passes
   Bo, Di passes Cy, Bo and Cy pass each other, and Ann takes her name off. Cy is still `confirmed`,
   by Di and by Bo, whose pass now rests on Cy's. Di gets `still_needed`, and Ed `enough_opinions`.
   Likewise, a sole checker who tapped "pass" by mistake can neither undo it nor dispute it.
7. **The teacher can't fully undo a mistaken "fail".** Passing that notebook again doesn't bring back
   the passes that were reopened. Each needs a new check.
8. **A failed recovery still starts the server.** With the same `TEACHER_NAME` and a new password, or
   with a pupil's name, the old account's session goes on working.
9. **On a full disk, the teacher can't log out.** She gets 507, and her session stays open on the
   shared phone. Once there's room, whoever has it can enroll a second account for themselves.
10. **A wrong clock lifts the daily limit.** With a limit of 3, Ann made three checks, the clock went
    back a day, and she made three more.
