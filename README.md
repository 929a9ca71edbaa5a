# Classmates Checking Exercises

An HTTP service for one teacher and her class. Pupils register finished exercises, and those who
have passed a topic check their classmates' notebooks, so passes spread in chains. The teacher is
given the notebooks on which the most unverified passes depend. If she overturns one, the passes
that have no other support are reopened. [NOTES.md](NOTES.md) has the rules.

## Running it

    stet build
    TEACHER_NAME=banda TEACHER_PASSWORD='a long password' tmp/main

The first start makes the teacher's account. It listens on `HOST` and `PORT` (127.0.0.1:8080), and
keeps its data in the folder `DATA` (data/). It speaks plain HTTP, so to serve phones, put it behind
a proxy that has TLS and adds `X-Forwarded-For`. List its names in `HOSTS`, and set
`STET_BEHIND_PROXY=https`, or wrong passwords on one phone will hold up logins on all the others.

**After a power cut, check the machine's date and time** before the class uses it. The service
trusts its clock to say which day a check counts toward, and when claims and sessions end. A clock
that's set back a day gives pupils what was left of that day's limit, so they can check more than
they should. One that runs ahead ends their claims early, and uses up a later day's limit.

In another shell, the teacher passes Ann, Ann passes Bo, and the teacher then overturns Ann:

    call() { curl -s "127.0.0.1:8080$2" -H "Authorization: Bearer $1" ${3:+--json "$3"}; echo; }
    field() { python3 -c "import json, sys; print(json.load(sys.stdin)['$1'])"; }
    login() { curl -s 127.0.0.1:8080/login --json "$1" | field token; }

    teacher=$(login '{"name": "banda", "password": "a long password"}')
    call $teacher /pupils '{"name": "ann", "password": "green mango"}'
    call $teacher /pupils '{"name": "bo", "password": "blue bicycle"}'
    topic=$(call $teacher /topics '{"name": "Fractions"}' | field id)

    ann=$(login '{"name": "ann", "password": "green mango"}')
    bo=$(login '{"name": "bo", "password": "blue bicycle"}')
    anns=$(call $ann /topics/$topic/notebooks '{"exercise": "Page 12"}' | field id)
    bos=$(call $bo /topics/$topic/notebooks '{"exercise": "Page 12"}' | field id)

    call $teacher /notebooks/$anns/review '{"verdict": "pass"}'
    call $ann /notebooks/$bos/claim '{}'
    call $ann /notebooks/$bos/check '{"verdict": "pass"}'
    call $teacher /review
    call $teacher /notebooks/$anns/review '{"verdict": "fail"}' | field reopened  # ['bo']

## If the teacher's account is lost or stolen

Stop the service, and start it on the same data with a new password, and a name that no teacher or
pupil has had:

    TEACHER_NAME=phiri TEACHER_PASSWORD='another long password' tmp/main

Before it serves a request, this shuts out every earlier teacher's account for good. Their tokens
and logins get 401.

**Then log in under the new name, to be sure that it worked.** A start that makes no account changes
nothing, and the old account still works. So it is with no name, a name that was used before, a
pupil's name, or a password that's refused, as for being too short.

Pupils' sessions, and all that the old account decided, stay as they were. So after a theft, look
over the verified passes, the pupils and the daily limit, and replace any pupil's password that the
thief may have set.

## Routes

Bodies are JSON. A refusal looks like `{"error": "own_work", "message": "…"}`. A write can carry an
`Idempotency-Key` header, so that sending it again is safe. A key lasts a day, and an account that
has 2,000 gets 429 for a new one.

| Route | Who | What it does |
|-|-|-|
| `POST /login` `{name, password}` | anyone | Gives a bearer `token` |
| `POST /logout` | signed in | Ends the session, before the phone is passed on |
| `PUT /me/password` `{old_password, password}` | signed in | Changes the password, and gives a new `token` |
| `GET /topics` | signed in | Who has a sound pass in each topic, `verified` by the teacher or `unverified` |
| `GET /daily-limit` | signed in | How many `notebooks` a pupil may check in a day |
| `POST /topics/:id/notebooks` `{exercise}` | pupil | Registers a finished exercise |
| `GET /me/notebooks` | pupil | Their own notebooks |
| `GET /me/available?limit=20` | pupil | Notebooks that they're fit to check, with second opinions last |
| `GET /me/claims` | pupil | What they have claimed, and their `claims_left` today |
| `POST`, `DELETE /notebooks/:id/claim` | pupil | Claims a notebook until midnight, or gives it back |
| `POST /notebooks/:id/check` `{verdict}` | pupil | Says `pass` or `fail` of a claimed notebook |
| `DELETE /notebooks/:id/check` | pupil | Takes their own name out of its `passed_by` |
| `GET /review?limit=10` | teacher | The `unverified` passes with the most `dependents`, a notebook from each `unstarted` topic, which nobody has passed, and the oldest that are `stuck` |
| `GET /disputes?limit=10` | teacher | The standing passes that are disputed, by the most `dependents` and then the oldest, and their `total`. A review settles one |
| `POST /notebooks/:id/review` `{verdict}` | teacher | Verifies or overturns. Shows who is `reopened`, and who still has a pass |
| `GET /topics/:id/notebooks` | teacher | Every notebook in a topic |
| `POST /topics` `{name}` | teacher | Adds a topic |
| `PUT /topics/:id/opinions` `{opinions}` | teacher | Sets how many classmates should pass each notebook, from 1 to 5 |
| `GET`, `POST /pupils` `{name, password}` | teacher | Lists or enrolls pupils |
| `PUT /pupils/:id/password` `{password}` | teacher | Replaces a forgotten password |
| `PUT /daily-limit` `{notebooks}` | teacher | Sets the limit |
| `GET /healthz` | anyone | Says that the server is up |

A notebook's `status` is `waiting`, `passed`, `returned` (it failed) or `reopened` (its pass lost its
support). It also shows its `chain` back to the teacher, and whom it's `passed_by`, `disputed_by`
and `claimed_by`. A `limit` is 1 to 200, and a topic's name or an exercise 1 to 200 characters.

A notebook that a classmate's verdict returned has their name in `returned_by`. It stays if they
lose their pass, and goes when the teacher decides on that notebook. Every other notebook leaves the
field out, including those returned before the service kept the name.

Two pupils' names are the same if they differ only in case, in the number of spaces between words,
or in the apostrophe (U+0027, U+0060, U+02BC, U+2018 or U+2019). Enrolling the second gets 409
`taken`. Any such spelling logs in, wrong guesses under them count together, and the name is shown
as it was enrolled. Where old data has two such pupils, each logs in only by their own spelling, in
any case. Topics' names clash in the same way, and a new one with a control character or an
invisible one gets 400.

A second opinion is a pupil's check of a `passed` notebook. A pass wants one only while it has no
dispute, and fewer names in `passed_by` than its topic's number, which starts at 2. Otherwise a
claim or a verdict gets 409 `enough_opinions`. A pupil whose own pass would be reopened if that
notebook were overturned gets 403 `depends_on_it`. One who has the notebook's owner in the
`passed_by` of their own, even a verified one, gets 403 `passed_you`. `/me/available` leaves out all
three kinds. It lists first checks, oldest first, and then second opinions, by the fewest names in
`passed_by` and then the oldest.

So two pupils can't pass each other, though pairs that are already in the data stay and count.
Longer rings are still allowed: Bo may pass Cy, Cy pass Flo, and Flo pass Bo.

A topic also shows its number of `opinions`, and who is `confirmed`: those in `unverified` who have
no dispute and at least two names in `passed_by`, whatever that number is.

A checker can take their name off a pass on any day, with no claim, even at the daily limit. The
notebook stays `passed` and keeps any claim or dispute, and all else goes by the remaining names.
The check still counts toward the day when it was made, and checking again is a new check. The
refusals are 409, in this order:
- `needs_no_check`, if the notebook is verified or returned.
- `not_passed_by_you`, if the caller isn't in `passed_by`.
- `still_needed`, if theirs is the only name, or the others are all of pupils whose own passes
  depend on that notebook.

When the teacher fails a notebook, everyone who has passed it, and hasn't since taken their name
off, is barred for good from checking that pupil in that topic. `/me/available` doesn't offer them
the pupil's notebooks there, and their claim or verdict gets 403 `check_overturned`. That includes a
checker whose name left `passed_by` when they lost their own pass, unless it left before the service
kept such names. A reopening alone bars nobody, and nor does a pass of the pupil's earlier notebook.

A notebook is `stuck` if it's `waiting` or `reopened`, in a topic where someone has a pass, and
everyone with a pass there is barred from it or disputes it. `/review` lists up to `limit` of them,
oldest first. The daily limit plays no part.

## What's proved

**Of every route,** including any that's added later (src/state.stet and src/rules.stet):
- Every standing pass traces back to the teacher through a chain with no loops, and nobody's pass is
  supported by their own check (src/passes.stet).
- Passes are only taken away by an overturn, which returns that pupil's notebook. It leaves standing
  exactly those in the topic that have a chain without that pupil.
- When the teacher fails a notebook, she bars exactly those whose names are on its pass, or left it
  when they lost their own and haven't come back. Nothing else bars anyone, and no bar is lifted. A
  barred classmate never claims, checks or supports that pupil's work in that topic.
- For as long as a notebook lasts, it remembers everyone who has passed it, unless they're barred or
  take their own name off.
- Each verdict by a pupil has one record, under their name and that day, which is never edited or
  removed. The request gives just the recorded verdict, on the recorded notebook, and changes no
  other pass or notebook.
- No pupil checks their own work, and no check takes them over the daily limit.
- A check needs a pass in that topic, and that day's claim. No pupil checks a notebook that's
  returned or verified, or that they already support or dispute.
- No second opinion is accepted on a pass that's disputed or already has its topic's number, or from
  a pupil whose own pass depends on it at that moment. Theirs may come to depend on it later.
- No pupil's check is accepted on a classmate whose name is on their own pass, and no two pupils
  come to have each other's names on their passes.
- A notebook gets a `returned_by` just when a classmate's check returns it, and it's that classmate.
  Only the teacher clears it.
- Apart from a check, a pupil can change a pass only by taking their own name off it, while it's
  unverified. Doing so leaves every pass standing, and changes no claim, dispute or record of a
  check.
- Only the teacher changes a topic's number, and that request changes no pass, claim or dispute.
- A pupil has at most one notebook in a topic. It's there, marked as passed, for as long as their
  pass stands. Only its owner registers it, or replaces it once it's returned. They're enrolled, and
  stay so.
- Nobody takes over another's claim, or makes a claim or a dispute in another's name. Neither
  outlasts its maker's pass, and a returned or verified notebook has no disputes.
- While its maker has a pass, a dispute lasts until the notebook is returned or verified, even
  through a reopening. So does a claim, unless its holder ends it or the day is over.
- No new pupil or topic gets a name that's the same as another's, and a new topic's name is visible.
  Which names count as the same, or as visible, is only tested (src/names.stet).
- No pupil's request can verify a pass, take one away, enroll a pupil, add a topic or set the limit.

Most of these are also checked on every write. Five are only proved: that chains reach the teacher,
that claims and disputes end when they should, that no pass has a barred checker, that no new pair
is made, and that a notebook forgets no checker. The proofs assume that the data started empty and
was only changed by these routes, so they don't vouch for what an older release wrote.

**Of the functions behind five routes:**
- A review is accepted for any notebook that exists. It gives the teacher's verdict on that one,
  clears just that one's `returned_by`, and lists exactly who else lost their pass
  (src/review.stet).
- A check records the verdict and the notebook that were sent. It's accepted unless one of the rules
  above forbids it (src/checking.stet).
- Taking a name off removes just the caller's, from the notebook that was named, and changes
  nobody's `claims_left` for any day. It's accepted if the notebook isn't returned or verified, and
  was passed by the caller and by someone else whose own pass doesn't depend on it
  (src/checking.stet).
- The teacher's queue has only unverified passes, each once, with the number of others that its
  overturn would reopen. Within a page, the highest come first, and a tie goes to a disputed pass and
  then the oldest. A pass is only left out of a full page whose every entry has at least as many
  dependents. Each topic in which nobody has a pass offers her a notebook, if one is waiting or
  reopened (src/queue.stet).
- The queue's `stuck` has only notebooks that are stuck, each once, and oldest first. One is only
  left out of a full page of older ones (src/queue.stet).
- Her list of disputes counts exactly the standing passes that are disputed. Its page has only
  those, each once, with the most dependents first and then the oldest. One is only left out of a
  full page whose entries all come before it (src/queue.stet).

The proofs trust the library's store and sign-in, and the machine's clock. To them, a pupil or the
teacher is an account, whoever holds the phone. They're about requests that finish, and don't rule
out a panic or a time limit.

**Only tested:**
- That each route hands the proved code what was sent, and shows its answer rightly. That includes a
  notebook's `status`, and a topic's lists of who is `verified`, `unverified` and `confirmed`.
- Who may use each route, and so who can replace a pupil's password.
- When a registration or a claim is accepted, and which refusal is given.
- What `/me/available` and `/me/claims` list, and how `claims_left` is counted.
- Which spellings log in to which account, and that their wrong guesses count together.
- That being barred or a disputer is all that can leave a notebook with no checker, in a topic that
  has been started.
- That older data still opens, with its extra opinions, its pairs and its names that are the same.
- That taking a name off leaves alone the chains that didn't use it.
- When sessions end, and that a pupil's repeated requests can't fill the store.
- That a new teacher's account shuts out the earlier ones, and that no start, even one that crashes,
  leaves the class without a teacher.
- That "oldest" is right, since the proofs go by notebooks' ids. Also which of several tied passes
  get onto a full page of the queue, and that an unstarted topic offers just its oldest notebook.
- Requests that arrive together, and that a crash, a power cut or a full disk loses no acknowledged
  check.

Random school days, with two topics, open claims, names taken off, changing limits and numbers, and
restarts, are compared with a plain model after every step (src/model.tests). src/state.tests breaks
each rule that's checked on a write, to see it refused. src/names.tests types names in random ways.
test/run.stet takes 150 pupils and 60 topics through the built server.

With 150 pupils, 60 topics and a year's checks (90,000), the teacher's queue took 0.5 to 0.8 s, a
pupil's lists took under 30 ms, and the server used under 100 MB. The queue's time grows with the
class's size times the number of checks that stand. `/disputes` took as long when every pass was
disputed, and 2 ms when none was. Each pass rewrites all of its topic's passes, so in a topic where
everyone had checked everyone, as older releases allowed, a check took 60 ms. With five names on
each pass, taking one off took 2 ms.
