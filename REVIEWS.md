# Reviews

Cases 2, 4, 11, 13 and 17 have since been fixed, and the open question in case 6 is settled:
`still_needed` stays. The other cases stay as they are.

## 2027-01-08, at 06c4801

**No bug was found.**

### What was tried
On the built server, over HTTP:
- 42,000 random steps, with 132 restarts, beside a model written for this review. They had
  registrations, claims, verdicts, names taken off, reviews, and new limits and numbers. Every
  refusal, chain and list agreed with the model.
- 100 rounds of each of five races: two names off one notebook, a name off each end of a loop, a name
  off during an overturn, two claims of one notebook, and one verdict sent twice.
- A stranger and a pupil on each of the teacher's routes. Idempotency keys that were repeated, late,
  or used for another request. Odd names, passwords, ids, limits and bodies.
- 20 kills during checks, which lost no acknowledged check and counted none twice. With a data file
  halved, emptied or removed, the server either refused to start or had every pass. A second server
  on the same data was refused. Each of three new teachers shut out the one before.
- Idle sessions, in real time. A kill just after a request can forget that request, so the session
  ends early and the pupil has to log in again.
- 150 pupils and 60 topics, with five names on a pass. `/review` took 0.3 s, the other lists under
  30 ms, and the server used 48 MB.

Midnight, a clock that's set back and a full disk were tried in simulation.

### For the owner to decide
Each of these follows README.md or NOTES.md, and was seen to happen. Each could hurt someone. In the
examples, the teacher has passed Ann, Di and Ed.

1. **A checker can dodge the bar.** With the topic's number at 3, Ann and Di pass Bo, and Ed disputes
   it. Ann takes her name off, and the teacher fails Bo. Only Di is barred, and Ann passes Bo's next
   notebook. Should a name that comes off after a dispute still be barred?
2. **Bars depend on the order of the teacher's reviews.** Ann passes Bo. If the teacher fails Ann and
   then Bo, Ann isn't barred, and may check Bo once she passes again. The queue leads to that order,
   since it puts an unverified checker before those who depend on them.
3. **A dispute can end without the teacher.** Ann passes Bo, and Di disputes it. The teacher fails
   Ann, so Bo is reopened and leaves `/disputes`. Ed fails Bo, who registers the same exercise, and
   Ed passes it. The dispute is gone.
4. **Nobody sees who failed a notebook.** Ann failed Bo four times running. The notebook doesn't name
   her, the queue doesn't offer it, and it stays returned when Ann is overturned.
5. **Two checkers can hide each other from the queue.** An unverified pupil who had passed two
   classmates came first, with 2 dependents. Once another unverified pupil passed the same two, both
   checkers had 0, and came after a pupil who had checked nobody.
6. **A mistaken name can be stuck on a confirmed pass** (the open question in NOTES.md). Ann passes
   Bo, Di passes Cy, Bo and Cy pass each other, and Ann takes her name off. Cy is still `confirmed`,
   by Di and by Bo, whose pass now rests on Cy's. Di gets `still_needed`, and Ed `enough_opinions`.
   Likewise, a sole checker who tapped "pass" by mistake can neither undo it nor dispute it.
7. **The teacher can't fully undo a mistaken "fail".** Passing that notebook again doesn't bring back
   the passes that were reopened. Each needs a new check.
8. **A failed recovery still starts the server.** With the same `TEACHER_NAME` and a new password, or
   with a pupil's name, the old account's session goes on working.
9. **On a full disk, the teacher can't log out.** She gets 507, and her session stays open on the
   shared phone. Once there's room, whoever has it can enroll a second account for themselves.
10. **A wrong clock lifts the daily limit.** With a limit of 3, Ann made three checks, the clock went
    back a day, and she made three more.

## 2027-01-08, at bfc6a44

A second review of the same code, which looked where the first didn't. **No bug was found.**

### What was tried
On the built server, over HTTP:
- 62 upgrades of random data that four earlier releases wrote, each built from its own commit. None
  changed a notebook, a claim or the queue. For 12,000 steps after them, the chains, overturns,
  `confirmed`, the queue and the disputes agreed with a search written for this review.
- 150 races of the teacher's password reset with a login or a change of password. Her reset always
  held, and no earlier session outlived it. A write whose body came after a logout or a reset got 401.
- Idempotency keys on logins, logouts and passwords, even with all 2,000 used. Names such as Ng'oma
  and Ŵaŵa, with the accent typed either way. A forged `X-Forwarded-For`. No password or token was
  in the log or the data.
- Writes and syncs that failed with EIO or ENOSPC: once, a few times, or for good. After a kill, the
  number of checks on record was always the number acknowledged.
- 60 copies of the data made during checks. Each opened, with all that was acknowledged before it.
- The data folder reached by a link, and removed, moved or replaced while in use. Writes then got
  503, though one check could first be saved in the folder that had been moved away. An old copy
  written over the files in use went unnoticed until the next start, which refused them as damaged.
- 300 pupils and 60 topics, in long chains with two names on a pass. `/review` took 0.8 s, and an
  overturn of 298 passes 5 ms. On one core with 256 MB, kept busy by six clients, nothing was refused,
  but three `/review`s at once took 13 s.

In simulation, a power cut that set the clock back brought no ended session back.

### For the owner to decide
Each was seen to happen, and the numbers go on from the list above. Unless it says otherwise, the
teacher has passed Ann, Di and Ed.

11. **Two friends can confirm each other, and keep other checkers out.** Ann passes Bo and Cy, who
    then pass each other. Both are `confirmed`, with 0 dependents, and Di gets `enough_opinions`, so
    she can't dispute Bo. Should two pupils be allowed to check each other?
12. **A pupil who keeps guessing can keep the teacher from logging in.** With the proxy's settings
    from README.md, three clients guessed her password for a minute, and 28 of her 29 right logins
    got 429. That was so from the guessers' address, and also from another in the same IPv6 /64, as
    phones on one Wi-Fi would be. From another IPv4 address she got in. It's the library's way of
    holding off guessers, but NOTES.md only says that logins from that one address are slowed down.
13. **A notebook that no pupil may check isn't brought to the teacher.** She has passed only Ann, who
    passes Bo. She fails Bo, who registers again. Ann is barred, and `/review` is empty, since the
    topic has been started. Bo waits until someone else passes, or she looks through the topic.
14. **Putting back a copy of the data from before a theft lets the thief in again,** if the server is
    then started with no `TEACHER_NAME`. The old teacher's password worked. README.md says nothing of
    backups.
15. **Trouble with the disk can look like health.** `/healthz` gave 200 while every write got 503 or
    507. And if `DATA` is an empty folder, as when a card isn't mounted, the usual start makes a new,
    empty class, which the teacher can log in to.
16. **A claim can keep other checkers off until midnight.** Ann passes Bo, and Di claims it and does
    nothing. Ed gets `taken`. The teacher's `DELETE` of the claim gets `not_claimed`, so she has to
    spend a review on it.
17. **Names that look the same can be two pupils.** `Ng'oma` and `Ng’oma` were both enrolled, and so
    was `Mary Banda` with one space and with two. Phones differ in which apostrophe they type. No
    route removes or renames an account, and a pupil with two could check their own work.
