# Planted Bug Runs

An HTTP service that measures students' tests against bugs that their teacher has planted. Outside
runners try each test on the correct program, and say which lines it reached. The service then hands
out only the pairings of test and bug that could still catch something. Submissions take turns,
and each one's likeliest pairing goes first. Each student gets a score, their redundant tests and
hints about the bugs that survived. The teacher sees how the class did on each bug, and can revise
the bugs without anyone submitting again. Closing an exercise makes its scores final, and regrading
it undoes a faulty runner's work.

It never runs any code itself, so the class can use any language.

**A score can be too high.** A flaky test, or one that can read the program's source, may earn catches
that it doesn't deserve, and the service can't tell. NOTES.md has its other limits.

## Running it

    stet build
    TEACHER_NAME=dilnoza TEACHER_PASSWORD='a long password' CLASS_CODE=chorsu-7431 tmp/main

It listens on `HOST` and `PORT` (127.0.0.1:8080), and keeps its data in the folder `DATA` (data/).
**Stop the service before you move or restore that folder,** or a write that it has acknowledged may be lost.

To change the teacher's password, restart with the same `TEACHER_NAME` and a new `TEACHER_PASSWORD`.
That logs them out everywhere. **After a leak, check the runners' keys too,** since they keep working
and can read bugs' code: list them with `GET /runners`, and revoke any that you didn't make.

## A lesson

```sh
call() { curl -s -X "$2" "127.0.0.1:8080$3" -H "Authorization: Bearer $1" ${4:+--json "$4"}; }
field() { python3 -c "import json, sys; print(json.load(sys.stdin)['$1'])"; }

# The teacher plants two bugs, each of which replaces one line, and makes a key for a runner.
teacher=$(curl -s 127.0.0.1:8080/login --json '{"name": "dilnoza", "password": "a long password"}' | field token)
exercise=$(call $teacher POST /exercises '{"title": "Absolute value",
  "program": "def size(n):\n  if n < 0:\n    return -n\n  return n\n",
  "bugs": [{"line": 3, "replacement": "    return n", "hint": "Think below zero."},
           {"line": 4, "replacement": "  return 1"}]}' | field id)
runner=$(call $teacher POST /runners '{"label": "lab", "password": "a long password"}' | field key)

# A student joins, and submits two tests.
student=$(curl -s 127.0.0.1:8080/join --json '{"name": "aziza", "password": "her own password",
  "class_code": "chorsu-7431"}' | field token)
call $student PUT /exercises/$exercise/tests '{"tests": [
  {"name": "five", "code": "assert size(5) == 5"}, {"name": "six", "code": "assert size(6) == 6"}]}'

# Both pass on the correct program. Then the first fails on a broken copy, and no run is left.
run() { call $runner POST /runs/$(call $runner POST /runs | field id)/result "$1"; }
run '{"outcome": "passed", "lines": [1, 2, 4]}'
run '{"outcome": "passed", "lines": [1, 2, 4]}'
run '{"outcome": "failed"}'

call $student GET /exercises/$exercise/report
```
```json
{"finished": true, "final": false, "score": 1, "out_of": 2,
 "catches": [{"bug": 1, "by": "five"}],
 "survivors": [{"bug": 0, "line": 3, "missed_by": [], "hint": "Think below zero.",
                "advice": "No valid test reaches line 3. Write one that does."}],
 "redundant_tests": ["six"], "invalid_tests": [], "stalled_tests": [], "withdrawn_bugs": []}
```

A test is in `stalled_tests` if a runner took one of its jobs and didn't answer in time. The fault may
be the test's, as when it hangs or kills its runner, or it may be the runner's. The test stays listed
until each such job has a result or is canceled, even while a runner is trying it again.

## Reviewing and revising the bugs

```sh
call $teacher GET /exercises/$exercise/bugs
```
```json
{"bugs": [
  {"bug": 0, "line": 3, "replacement": "    return n", "hint": "Think below zero.",
   "withdrawn": false, "caught": 0, "missed": 0, "unreached": 1, "undecided": 0},
  {"bug": 1, "line": 4, "replacement": "  return 1",
   "withdrawn": false, "caught": 1, "missed": 0, "unreached": 0, "undecided": 0}]}
```

The counts are of the students in the scores. A bug that survives is `missed` if a valid test of theirs
reaches it, and `unreached` if none does. If the whole class has missed one, perhaps no test could
catch it. Each of these calls returns the bug's entry:

```sh
call $teacher POST /exercises/$exercise/bugs/0/withdraw
call $teacher POST /exercises/$exercise/bugs/0/restore
call $teacher PUT /exercises/$exercise/bugs/0/hint '{"hint": "Try -1."}'  # or null, to remove it
call $teacher POST /exercises/$exercise/bugs '{"line": 2, "replacement": "  if n < -1:"}'
```

**A bug that's `unreached` for the whole class may be on a line that your runner never reports,** such
as a comment or an `else:`. The service can't tell, so it tells students to write a test that reaches the
line, though none could. Have every runner list such lines with each pass on the correct program (see
"Writing a runner"), and then regrade the exercise. If you can't change the runners, withdraw that bug.

A withdrawn bug stops counting at once, and each report lists it in `withdrawn_bugs`. Its results are
kept in case it's restored. The last bug that counts can't be withdrawn (409 `last_bug`).

An added bug is run against the valid tests whose trials reported its line, so a finished report may
reopen. An exercise has room for 100 bugs, counting withdrawn ones (409 `too_many_bugs`).

**A valid test in older data is taken to reach every added bug,** since releases from before bugs could
be added didn't keep its lines. So it's run on each, and may be counted as missing a bug whose line it
never reaches. That lasts until the student edits or renames the test, or you regrade the exercise.

## Closing an exercise

```sh
call $teacher POST /exercises/$exercise/close
call $teacher GET /exercises/$exercise/scores
call $teacher POST /exercises/$exercise/reopen
```

Closing and reopening each return the exercise as it's listed, with `closed`. While it's closed, any
submission gets 409 `closed`. The class can still read it and their reports.

**Copy a score into the register once its `final` is true.** That's when the exercise is closed and the
student's grading has `finished`. Tests that came in before the close are still graded, so leave the
runners on until every row is final. If one never gets there, see that report's `stalled_tests`.

You can still revise a closed exercise's bugs, and that can change final scores. After you add or
restore one, a score isn't final until that bug has been decided for that student.

## Regrading after a faulty runner

The service believes its runners. One with no interpreter fails good tests, one that reports no lines
leaves every bug `unreached`, and one that times out on broken copies gives full marks. **Mend that
runner or revoke its key first,** or it will spoil the new results too. Then, for each exercise that it
worked on:

```sh
call $teacher POST /exercises/$exercise/regrade
```

That returns the exercise as it's listed, whether it's open or closed. Every test in the class starts
afresh, with its run on the correct program, and runs that are out get 410. Nobody has to submit again.
The old results can't be brought back: each score drops to 0, and isn't final until it has finished again.

## Students' names

A name is taken (409 `taken`) if it matches any account's, even a teacher's. Capitals make no difference,
nor do extra spaces between words, nor which of these apostrophes it has: `` ' ` ʻ ʼ ‘ ’ ``. A name that
mixes ASCII letters with Cyrillic gets 400 `bad_name`. Names are shown as they were typed, and **a student
has to log in with the apostrophes and spaces that they joined with.** `GET /students` shows them.

**Other names may still look alike,** such as "Ali" and "AIi", or a Latin "Ota" and a Cyrillic "Ота". So
may those that joined under an older release, since every account keeps working. If two rows of the
scores look the same, find out whose each is before you copy either.

## Routes

| Who | Route | What it does |
|-|-|-|
| Anyone | `POST /join`, `POST /login` | Gives a bearer `token` |
| Anyone | `GET /healthz` | Says whether the service is ready |
| The class | `POST /logout` | Ends the session |
| The class | `GET /exercises`, `GET /exercises/:id` | Lists exercises, or shows one's correct program |
| The class | `PUT /exercises/:id/tests` | Replaces the caller's tests, and returns their report |
| The class | `GET /exercises/:id/report` | The caller's report so far |
| Teacher | `POST /exercises`, `DELETE /exercises/:id` | Publishes or removes an exercise |
| Teacher | `POST /exercises/:id/close`, `POST /exercises/:id/reopen` | Stops submissions, or allows them again |
| Teacher | `POST /exercises/:id/regrade` | Forgets its results, and has every test run again |
| Teacher | `GET /exercises/:id/bugs`, `POST /exercises/:id/bugs` | Lists the bugs with the class's counts, or adds one |
| Teacher | `POST /exercises/:id/bugs/:bug/withdraw` | Stops a bug counting |
| Teacher | `POST /exercises/:id/bugs/:bug/restore` | Makes it count again |
| Teacher | `PUT /exercises/:id/bugs/:bug/hint` | Sets or removes its hint |
| Teacher | `GET /exercises/:id/scores` | Each student's score, and whether it's `final` |
| Teacher | `GET /exercises/:id/reports/:student` | The report of the student with that id |
| Teacher | `GET /students`, `DELETE /students/:id` | Lists or removes students |
| Teacher | `POST /runners`, `GET /runners`, `DELETE /runners/:id` | Issues, lists or revokes runners' keys |
| Runner | `POST /runs` | Takes the next run, or gets 204 if there's none |
| Runner | `GET /runs/:id` | 200 while the run is still wanted, and otherwise 410 |
| Runner | `POST /runs/:id/result` | Ends the run, and lists those that it `canceled` |

Exercises, scores and students come in pages: pass a reply's `next` as `?from=` until there is none,
with a `limit` of up to 200. Every page but the last is full, and there's a `next` only if more follow.
Lines count from 1, and a `bug` is its position in the teacher's list, from 0.

## Writing a runner

A run has an `id`, the `exercise`'s id, a `version` (`correct` or `broken`), that version's whole
`program`, a `test_name`, its `test_code`, and `expires_at`, which is five minutes away. Send back:

- `outcome`: `passed`, `failed` or `timed_out`. A test that crashes has `failed`.
- `lines`: the program's lines that the test reached, if it passed on the correct version. List every
  line of a statement that spans several, since a bug may be on any of them. **With every such pass, also
  list each line that your tracer could never report,** such as a comment, a blank line or an `else:`.
  Otherwise no test is ever run on a bug that's planted there.
- `output`, if you like: the student sees its last 1,000 bytes if their test didn't pass on the
  correct version. Send just the end, since a bug can make a test print without stopping.

A result has to be valid Unicode, and fit in 5 MiB. After a 400 or a 413 the run is still open, so
mend the result and send it again.

A 410 means that the run is no longer wanted, so go on to the next. If the fault is the runner's own,
send nothing, and the job is queued again when it expires, behind all the others. So stop a test
well before `expires_at`, and send `timed_out`. Students' code is untrusted: give each run a fresh
sandbox, with no network, and no way for a test to read the runner's key or the program's source.

## What's proved, and what isn't

A test's *trial* is its run on the correct program, and the test is *valid* once it has passed that. A
*pairing* is a valid test and a bug to try it on. A *job* is a trial or a pairing, and a *run* is one
runner's attempt at a job. A bug *counts* unless it's withdrawn. Numbers in brackets are NOTES.md's rules.

The proofs all have these limits:

- They take the runners' results as true, and the store's tables and indexes as documented.
- They don't rule out a panic, or the server's refusing a request when it's short of memory, disk or
  time. So "accepted exactly when" and "refused only if" are about the service's own rules.
- They suppose that the data on the disk was saved by these rules. A start doesn't check that its
  submissions agree with their exercises, their code and their lines.

**Proved of a student's tests and report**

- A test whose run on the correct program failed, or hasn't ended, has no catch and no pairing (1).
- A test that passes is paired with just the bugs on the lines that its runner sent. The report lists
  a bug as surviving exactly when it counts, every test has been tried on the correct program, and
  each that was paired with the bug has run and missed it (2). It has that bug's line, hint and
  `missed_by`.
- Each bug that counts earns one point if it's caught, and is listed once, with a valid test that caught
  it (3). The score is out of the bugs that count, and `withdrawn_bugs` has the rest, in order.
- A report is `finished` exactly when every trial has a result, and every bug that counts is caught or
  surviving.
- A test is called invalid exactly when its trial failed. It's called redundant exactly when it's valid,
  has caught no bug that counts, and has no pairing left that could earn a point.
- Submitting again without the redundant tests loses no point (6), though one of them might have earned
  a point after a revision.
- `stalled_tests` has just the tests with a job that has been taken back from a runner and is still
  wanted, once each and in order. A finished report has none.
- Submitting saves the code that was given, and touches no other submission. A test with the same
  name as before, and the same hash of its code, keeps its results. Any other starts afresh.
- Given the student's own results, the report or refusal that they get on reading or submitting is
  the same whatever a classmate's tests and results are, and whatever the bugs' code is (7). That's
  in src/privacy.stet. It covers no other reply, and says nothing of how long grading takes.

**Proved of the queue**

- A runner is given a job that has no result, and whose bug isn't caught or withdrawn. No run stays open
  on a bug that's caught (4) or withdrawn.
- Submissions stand in a line, and the first that has a waiting job is served. Its trials go first, and
  then its pairings, by estimated chance and then by fewest lines reached. The chance leaves out results
  on withdrawn bugs.
- The exception is a job whose run has expired. Those come after all the class's other jobs, in the
  order that they expired (5).
- The submission that's served goes behind all the others, and no other moves. So it can't be served
  again before one that it left waiting with a job that hasn't expired (10).
- A runner is sent its job's test, with the correct program or that bug's copy.
- A result is saved for the job that its runner was given, and changes no other result. Once its
  JSON has been read, it's refused only if the run is over, overdue or another runner's, or for its
  `lines`, and then nothing changes. `canceled` is exactly the other runs that it ended.
- While a bug is undecided, a job is waiting or a runner has one that bears on it. A runner gets no
  job only if none is waiting (5).
- A submission's runs are scheduled to be checked by the time that any of them expires. That check puts
  just the overdue jobs back in the queue, and changes no result (5, 12).

**Proved of an exercise**

- Once its JSON has been checked, an exercise is refused exactly when a bug is past the last line, or
  a bug's copy has the same lines as the program or as another copy (3). An empty copy counts as one
  empty line. A change of spaces alone is accepted.
- Each bug's copy is the program with that line's text replaced, and every other byte kept (8).

**Proved of revisions**

- A bug is added, with the next number, exactly when there's room and publishing would have taken it
  after all the others, withdrawn or not. Each valid test is paired with it, unless the test's lines
  were kept and don't have the bug's.
- A bug can be withdrawn exactly when another still counts. That ends its runs in every submission, and
  changes no other job. Restoring it makes it count again, with the results that it had. A new hint
  changes only that hint.
- A revision that's refused changes nothing. One that's made touches no other exercise, and changes no
  submission's place in line or `submitted_at`.
- In a finished report, a bug that counts is caught exactly when a valid test reaches its line and
  fails on its copy, whatever the other bugs are (14). That supposes tests that always give the same
  answer, and whose lines were kept.

**Proved of closing**

- A new exercise is open. Closing or reopening changes only whether that exercise is closed, so it
  loses no result and moves nobody in line (18). A revision neither closes nor reopens one.
- Once its JSON has been checked, a submission is accepted exactly when its exercise exists and is
  open. One that's refused changes nothing.
- A report is `final` exactly when it's finished and its exercise is closed. Then each bug that counts
  is listed as caught, or as a survivor with its line and hint.

**Proved of regrading**

- An exercise can be regraded exactly when it exists. Each of its submissions is then left with no
  result, run, expiry or lines, so its score is 0 and every trial is waiting (19).
- Nothing else changes: no test, `submitted_at`, place in line, bug or `closed`, and no other exercise's
  submissions (20).

**Proved of the stored data, for every route and background task**

These hold for as long as a submission exists. It's only tested that no route deletes one, and its
score, other than by removing its student or its exercise. A *regrade* here is a change by the teacher
that does all that's listed just above, and nothing more.

- Each submission has its exercise, with that exercise's bug lines and withdrawn bugs. Each test's hash
  is that of the code that runners are sent (8).
- A test's lines are kept from when it passes its trial, until it's changed or there's a regrade. It's
  paired with just the bugs on those lines, however the bugs are revised (14).
- Except in a regrade, a result never changes while its test stays in the submission (9). Nor is it
  forgotten that a job has expired, until it has a result.
- A new submission joins the back of the line. After that it moves only to the back, and only as one
  of its jobs is given a run (10).
- A final score stays the same, out of the same bugs, and its grading stays finished, unless the bugs
  are revised, or the exercise is reopened or regraded (17).
- A closed exercise gains no submission, and each that it keeps has the same tests and
  `submitted_at` (16).

**Proved, and also checked on every change**

- Only the teacher adds, revises, closes, reopens or removes an exercise.
- Nobody changes an exercise's title or program, or a bug's number, line or replacement (15).
- Nobody changes someone else's tests, except that removing a student or an exercise deletes theirs.
- No test's code is added or edited in a closed exercise (16).

**Proved of removals:** deleting an exercise, or a removed student's work, takes all of their tests
and results, and no others.

**Checked on every change, but not proved:** only a runner adds a result, or a test's lines.

**Only tested**

- The handlers: who may call each, that each passes on the real caller and what they sent, and the
  JSON that it returns. That includes the teacher's list of scores with each one's `final`, and the
  wording of the advice.
- The teacher's review: which students it counts, and its totals. Which of the four counts a student's
  results belong to is proved.
- That no other reply gives away a classmate's work, a bug's code or the class's counts.
- That overdue runs are really taken back when they fall due, and that grading comes to an end,
  even beside jobs that never do.
- That taking turns changes no final score, and with one runner no final report (11).
- That a run from before a regrade can't be taken for a later one (19). That rests on the library's
  never giving the same id twice.
- That submissions in older data line up by `submitted_at`.
- That nobody joins with a name that matches another account's (21), or that mixes alphabets. Generated
  names are tried in several spellings, and two are tried at once.
- That each page of students or scores but the last is full.
- That removing a student sets off the deletion of their work.
- That a new teacher's password shuts out the old one and its tokens, and touches no student (13).
- Races, crashes, the largest submission, and revising and regrading for the largest class.

Generated lessons, on generated exercises that are revised, closed, reopened and regraded along the way,
are compared with a plain model after every step, and at the end with running every test on every bug
that counts. Nothing checks that a runner is honest, that a bug changes what the program does, or how
well the estimate predicts real catches.
