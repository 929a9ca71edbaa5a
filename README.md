# Classmates Checking Exercises

This is an HTTP service for one teacher who has too many pupils to check all of their work herself.
Pupils register their finished exercises, and those who have passed a topic check their classmates'
notebooks, so passes spread in chains. The service shows the teacher the notebooks on which the most
other passes depend. If she fails one, the passes that have no other support are reopened.

[SPEC.md](SPEC.md) is the owner's brief. [NOTES.md](NOTES.md) lists what must always hold, and the
finer rules that this page leaves out.

## The words that it uses

- A **notebook** is a pupil's latest exercise in a topic. A classmate **claims** it, so that nobody
  else takes it, and then **checks** it by giving a verdict of `pass` or `fail`.
- A **pass** carries the names of its **checkers**, the classmates who passed that notebook. It
  stands, or is **sound**, while a **chain** of checkers with standing passes leads from it back to
  the teacher.
- A **review** is the teacher's own verdict. A pass is **verified** if she passed the notebook
  herself, and **overturned** if she fails it.
- A pass is **reopened** when an overturn leaves it with no chain, and someone then has to check it
  again. It **depends** on a notebook if overturning that one would reopen it. So a pass with two
  checkers depends on neither, if each has a chain without the other.
- A **second opinion** is a pupil's check of a notebook that already has a pass. If its verdict is
  `fail`, it's a **dispute**, which leaves the pass standing and brings it to the teacher's notice.
- A **bar** keeps a checker from ever checking one classmate in one topic again, because they passed
  a notebook that the teacher then failed.

## Trying it

Build the service, and start it. The first start makes the teacher's account.

    stet build
    TEACHER_NAME=banda TEACHER_PASSWORD='a long password' tmp/main

Then run this in another shell. It needs curl 7.82 or later, and Python 3. The teacher passes Ann,
Ann passes Bo, and the teacher then overturns Ann, which reopens Bo's pass.

    call() { curl -s "127.0.0.1:8080$2" -H "Authorization: Bearer $1" ${3:+--json "$3"}; echo; }
    field() { python3 -c "import json, sys; print(json.load(sys.stdin)['$1'])"; }
    login() { curl -s 127.0.0.1:8080/login --json "$1" | field token; }

    teacher=$(login '{"name": "banda", "password": "a long password"}')
    call $teacher /pupils '{"name": "ann", "password": "green mango"}'
    call $teacher /pupils '{"name": "bo", "password": "blue bicycle"}'
    topic=$(call $teacher /topics '{"name": "Fractions"}' | field id)

    ann=$(login '{"name": "ann", "password": "green mango"}')
    bo=$(login '{"name": "bo", "password": "blue bicycle"}')
    anns=$(call $ann /topics/$topic/notebooks '{"exercise": "Page 12"}' | field id)
    bos=$(call $bo /topics/$topic/notebooks '{"exercise": "Page 12"}' | field id)

    call $teacher /notebooks/$anns/review '{"verdict": "pass"}'
    call $ann /notebooks/$bos/claim '{}'
    call $ann /notebooks/$bos/check '{"verdict": "pass"}'
    call $teacher /review
    call $teacher /notebooks/$anns/review '{"verdict": "fail"}' | field reopened  # ['bo']

## Running it for a class

The service listens on `HOST` and `PORT` (127.0.0.1:8080), and keeps its data in the folder `DATA`
(data/). It speaks plain HTTP, so to serve phones, put it behind a proxy that has TLS and adds
`X-Forwarded-For`. List the service's host names in `HOSTS`. Set `STET_BEHIND_PROXY=https` too, or
wrong passwords on one phone will hold up logins on all the others.

### What to watch for

- **After a power cut, check the machine's date and time** before the class uses it. The service
  trusts its clock to say which day a check counts toward, and when claims and sessions end. A clock
  that's set back a day gives pupils what was left of that day's limit, so they can check more than
  they should. One that runs ahead ends their claims early, and uses up a later day's limit.
- **Back up the `DATA` folder before an upgrade,** since an earlier release may refuse the data once
  a newer one has used it.
- **An empty `DATA` folder starts a new, empty class,** which the teacher can log in to. So if the
  class seems to have gone, see whether its disk or card is mounted.
- **`/healthz` gives 200 even on a full disk.** Writes are then refused, and so is a logout, which
  leaves that session open on the phone.
- **Someone who keeps guessing the teacher's password can keep her from logging in** from that
  address, or from the same IPv6 /64, which phones on one Wi-Fi network usually share. She can still
  log in from elsewhere. Wrong passwords for any other name slow down its logins in the same way.

### If the teacher's account is lost or stolen

Stop the service, and start it on the same data with a new password, and a name that no teacher or
pupil has had:

    TEACHER_NAME=phiri TEACHER_PASSWORD='another long password' tmp/main

Before it serves a request, this shuts out every earlier teacher's account for good. Their tokens
and logins get 401.

**Then log in under the new name, to be sure that it worked.** A start that makes no account changes
nothing, and the old account still works. That happens with no name, a name that was used before, a
pupil's name, or a password that's refused, such as one that's too short.

Pupils' sessions, and all that the old account decided, stay as they were. So after a theft, look
over the verified passes, the pupils and the daily limit, and replace any pupil's password that the
thief may have set.

**Putting back a copy of the data from before the theft lets the old account in again,** until a
start makes a new one.

### How fast it is

With 150 pupils, 60 topics and a year's checks (90,000), the teacher's queue took 0.5 to 0.8 s, a
pupil's lists took under 30 ms, and the server used under 100 MB. The queue's time grows with the
class's size times the number of checks that stand. `/disputes` took as long when every pass was
disputed, and 2 ms when none was. Each pass rewrites all of its topic's passes, so in a topic where
everyone had checked everyone, as older releases allowed, a check took 60 ms. With five names on
each pass, taking one off took 2 ms.

## Routes

Bodies are JSON. A refusal looks like `{"error": "own_work", "message": "…"}`. A write can carry an
`Idempotency-Key` header, so that sending it again is safe. A key lasts a day, and an account that
has 2,000 gets 429 for a new one. A `limit` is 1 to 200, and a topic's name or an exercise is 1 to
200 characters.

| Route | Who | What it does |
|-|-|-|
| `POST /login` `{name, password}` | anyone | Gives a bearer `token` |
| `POST /logout` | signed in | Ends the session, before the phone is passed on |
| `PUT /me/password` `{old_password, password}` | signed in | Changes the password, and gives a new `token` |
| `GET /topics` | signed in | Who has a sound pass in each topic, `verified` by the teacher or `unverified` |
| `GET /daily-limit` | signed in | How many `notebooks` a pupil may check in a day |
| `POST /topics/:id/notebooks` `{exercise}` | pupil | Registers a finished exercise |
| `GET /me/notebooks` | pupil | Their own notebooks |
| `GET /me/available?limit=20` | pupil | Notebooks that they're fit to check, with second opinions last |
| `GET /me/claims` | pupil | What they have claimed, and their `claims_left` today |
| `POST`, `DELETE /notebooks/:id/claim` | pupil | Claims a notebook until midnight, or gives it back |
| `POST /notebooks/:id/check` `{verdict}` | pupil | Says `pass` or `fail` of a claimed notebook |
| `DELETE /notebooks/:id/check` | pupil | Takes their own name out of its `passed_by` |
| `GET /review?limit=10` | teacher | The `unverified` passes with the most `dependents`, a notebook from each `unstarted` topic, which nobody has passed, and the oldest that are `stuck` |
| `GET /disputes?limit=10` | teacher | The standing passes that are disputed, by the most `dependents` and then the oldest, and their `total`. A review settles one |
| `POST /notebooks/:id/review` `{verdict}` | teacher | Verifies or overturns. Shows who is `reopened`, and who still has a pass |
| `GET /topics/:id/notebooks` | teacher | Every notebook in a topic |
| `POST /topics` `{name}` | teacher | Adds a topic |
| `PUT /topics/:id/opinions` `{opinions}` | teacher | Sets how many classmates should pass each notebook, from 1 to 5 |
| `GET`, `POST /pupils` `{name, password}` | teacher | Lists or enrolls pupils |
| `PUT /pupils/:id/password` `{password}` | teacher | Replaces a forgotten password |
| `PUT /daily-limit` `{notebooks}` | teacher | Sets the limit |
| `GET /healthz` | anyone | Says that the server is up |

## The rules

### Notebooks

A notebook's `status` is `waiting`, `passed`, `returned` (it failed) or `reopened`. It also shows
its `chain` back to the teacher, and whom it's `passed_by`, `disputed_by` and `claimed_by`. A pupil
has one notebook in a topic at a time, and can register again only once it has been returned. The
new one replaces it, under a new id.

A notebook that a classmate's verdict returned has their name in `returned_by`. It stays if they
lose their pass, and goes when the teacher decides on that notebook. Every other notebook leaves the
field out, including those returned before the service kept the name.

### Claims and the daily limit

The daily limit starts at 3. It counts a pupil's checks and open claims in all topics together, from
midnight to midnight in Malawi (UTC+2). A claim lapses at midnight.

A claim, and later its verdict, gets the first of these refusals that applies:

| Refusal | When it's given |
|-|-|
| 403 `own_work` | The notebook is the pupil's own. |
| 403 `topic_not_passed` | The pupil has no pass in that topic. |
| 409 `needs_no_check` | The notebook is verified or returned. |
| 403 `check_overturned` | The pupil is barred from checking its owner. |
| 409 `already_checked` | The pupil is in its `passed_by` or its `disputed_by`. |
| 409 `enough_opinions` | It has a pass, which wants no second opinion. |
| 403 `depends_on_it` | The pupil's own pass depends on it. |
| 403 `passed_you` | Its owner's name is on the pupil's own pass, even a verified one. |
| 409 `taken` | A classmate has claimed it. |
| 409 `not_claimed` | A verdict is sent without that day's claim. |
| 409 `daily_limit` | The pupil has reached the daily limit. |

`/me/available` lists the unclaimed notebooks that the pupil could claim, apart from the daily
limit. First checks come first, with the oldest at the top. Second opinions follow, by the fewest
names in `passed_by` and then the oldest.

### Second opinions

Each topic has a number of `opinions`, which starts at 2. A pass wants a second opinion only while
it has no dispute, and fewer names in `passed_by` than that number. Opinions that were already given
stay and count, even beyond the number, or where they'd now be refused.

Two pupils can't pass each other, though older data may have such pairs. Longer rings are allowed:
Bo may pass Cy, Cy pass Flo, and Flo pass Bo.

A topic also shows who is `confirmed`. Those are the pupils in `unverified` who have no dispute and
at least two names in `passed_by`, whatever the topic's number is.

### Taking a name off

A checker can take their name off a pass on any day, with no claim, even at the daily limit. The
notebook stays `passed` and keeps any claim or dispute, and all else goes by the remaining names.
The check still counts toward the day when it was made, and checking again is a new check. The
refusals are 409, and come in this order:
- It's `needs_no_check` if the notebook is verified or returned.
- It's `not_passed_by_you` if the caller isn't in `passed_by`.
- It's `still_needed` if theirs is the only name, or the others are all of pupils whose own passes
  depend on that notebook.

### The teacher's queue

The teacher can pass or fail any notebook at any time, even one that she has decided on before.
`/review` is her queue. It ranks the unverified passes by how many others depend on each, and a tie
goes to a disputed pass, and then to the oldest notebook.

A notebook is `stuck` if it's `waiting` or `reopened`, in a topic where someone has a pass, and
everyone with a pass there is barred from it or disputes it. `/review` lists up to `limit` of them,
oldest first. The daily limit plays no part.

### Bars

When the teacher fails a notebook, everyone who has passed it, and hasn't since taken their name
off, is barred for good from checking that pupil in that topic. That includes a checker whose name
left `passed_by` when they lost their own pass.

### Names

Two pupils' names are the same if they differ only in case, in the number of spaces between words,
or in the apostrophe (U+0027, U+0060, U+02BC, U+2018 or U+2019). Enrolling the second gets 409
`taken`. Any such spelling logs in, wrong guesses under them count together, and the name is shown
as it was enrolled. Where old data has two such pupils, each logs in only by their own spelling, in
any case. Topics' names clash in the same way, and a new one with a control character or an
invisible one gets 400.

## What's proved

`stet prove --thorough` checks the proofs. They trust the library's store and sign-in, and the
machine's clock. To them, a pupil or the teacher is an account, whoever holds the phone. They're
about requests that finish, and don't rule out a panic or a time limit. They assume that the data
started empty and was only changed by these routes, so they don't vouch for what an older release
wrote.

### Of every route

These hold of any route that's added later too. Most are also checked on every write, and
`State.rules` in src/state.stet says which are only proved.

- **Every standing pass traces back to the teacher,** through a chain with no loops. Only her
  overturn takes passes away, and it leaves standing exactly those that have a chain without the
  overturned pupil.
- **No pupil checks their own work,** and no check takes them over the daily limit.
- **Each verdict by a pupil has one record,** which is never edited or removed. The request gives
  just that verdict, on that notebook.
- **A check needs a pass in the topic, and that day's claim.** None is accepted in any of the cases
  in the table of refusals above, so no two pupils come to have passed each other.
- **The teacher's failure bars exactly the checkers** described under "Bars". Nothing else bars
  anyone, no bar is lifted, and a barred classmate never claims or checks that pupil's work in that
  topic, or has their name on its pass.
- **Apart from a check, a pupil can change a pass only by taking their own name off it,** while it's
  unverified. That leaves every pass standing, and changes no claim, dispute or record of a check.
- **Nobody takes over another's claim,** or claims or disputes in another's name. Neither a claim
  nor a dispute outlasts its maker's pass.
- **A dispute lasts just until the notebook is returned or verified,** if its maker keeps their
  pass. A claim lasts at least as long, unless its holder ends it or the day is over.
- **A notebook names the classmate whose check returned it,** and only the teacher clears the name.
- **A pupil has at most one notebook in a topic,** which stays for as long as their pass does. Only
  its owner registers it, or replaces it once it's returned. They're enrolled, and stay so.
- **Only the teacher** verifies a pass, enrolls a pupil, adds a topic, or sets the daily limit or a
  topic's number. Setting a number changes no pass, claim or dispute.
- **No new pupil or topic gets another's name,** and a new topic's name is visible. Which names
  count as the same, or as visible, is only tested.

### Of the functions behind five routes

- **A review** is accepted for any notebook that exists. It gives the teacher's verdict on that one,
  and lists exactly who else lost their pass (src/review.stet).
- **A check** records the verdict and the notebook that were sent. It's accepted unless one of the
  refusals applies (src/checking.stet).
- **Taking a name off** removes just the caller's, from the notebook that was named, and changes
  nobody's `claims_left`. It's accepted unless one of its refusals applies (src/withdrawing.stet).
- **The teacher's queue and her list of disputes** have only the notebooks that belong in them. The
  unverified, disputed and stuck ones come once each and in order, and the counts of `dependents`
  and the `total` are right. One is left out only of a full page, and never for a pass with fewer
  dependents, a dispute that ranks lower or a newer stuck notebook. Each topic in which nobody has a
  pass offers her a notebook, if one is waiting or reopened (src/queue.stet).

## What's only tested

`stet test --thorough --scripts` runs the tests. They show the following, which no proof covers.

- Each route hands the proved code what was sent, and shows its answer rightly. That includes a
  notebook's `status`, and a topic's lists of who is `verified`, `unverified` and `confirmed`.
- Each route is open only to those whom it's for, so only the teacher replaces a pupil's password.
- Registrations and claims are accepted when they should be, and the right refusal is given.
- `/me/available` and `/me/claims` list the right notebooks, and `claims_left` is counted rightly.
- Each spelling of a name logs in to the right account, and wrong guesses under them count together.
- In a topic that has been started, only bars and disputes can leave a notebook with no checker.
- Taking a name off leaves alone the chains that didn't use it.
- The notebook with the lowest id is the oldest, as the proofs take it to be. The right ones of
  several tied passes get onto a full page of the queue, and an unstarted topic offers just its
  oldest notebook.
- Sessions end when they should, and a pupil's repeated requests can't fill the store.
- A new teacher's account shuts out the earlier ones, and no start, even one that crashes, leaves
  the class without a teacher.
- Requests that arrive together keep the rules, and a crash, a power cut or a full disk loses no
  acknowledged check.
- Older data still opens, with its extra opinions, its pairs and its names that are the same.

The tests compare random school days with a plain model after every step (src/model.tests). They
also break each rule that's checked on a write, to see it refused (src/state.tests), and take 150
pupils and 60 topics through the built server (test/run.stet).
