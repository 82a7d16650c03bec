# Planted Bug Runs

This is an HTTP service for a class that is learning to write tests. The teacher publishes a correct
program, and plants bugs in copies of it. Students submit tests, and earn a point for each bug that
their tests catch. Each student gets a score, a list of their redundant tests, and hints about the bugs
that survived. The teacher sees how the class did on each bug.

**No runner is included, and nothing is graded without one.** The service never runs any code, so the
class can use any language. You supply a *runner*: a program that asks the service for a test and a
version of the program, runs them, and says what happened. See "Writing a runner" below.

Each test is first run on the correct program, which is its *trial*. If it passes, it's *valid*, and the
runner says which lines it reached. It's then run on the bugs on those lines, likeliest catch first, and
it catches a bug by failing or timing out. Once a bug is caught, that student's other runs on it are
canceled. Each trial, and each pairing of a test with a bug, is a *job* in one queue. Students'
submissions take turns there, so a long one can't hold up the rest.

**A score can be too high.** A flaky test, or one that can read the program's source, may earn catches
that it doesn't deserve, and the service can't tell. See "Limits" for the rest.

## Running it

    stet build
    TEACHER_NAME=dilnoza TEACHER_PASSWORD='a long password' CLASS_CODE=chorsu-7431 tmp/main

That makes the teacher's account. Students join with the `CLASS_CODE`, which has to be set. The service
listens on `HOST` and `PORT` (127.0.0.1:8080), and keeps its data in the folder `DATA` (data/).
**Stop the service before you move or restore that folder,** or a write that it has acknowledged may be lost.

To change the teacher's password, restart with the same `TEACHER_NAME` and a new `TEACHER_PASSWORD`.
That logs them out everywhere. **After a leak, check the runners' keys too,** since they keep working
and can read bugs' code: list them with `GET /runners`, and revoke any that you didn't make.

## A lesson

With the service running as above on an empty folder, paste this into Bash in a second terminal. It needs
Python 3 and curl 7.82 or later. It plays the runner's part by hand, so no test is really run.

```sh
call() { curl -s -X "$2" "127.0.0.1:8080$3" -H "Authorization: Bearer $1" ${4:+--json "$4"}; }
field() { python3 -c "import json, sys; print(json.load(sys.stdin)['$1'])"; }

# The teacher plants two bugs, each of which replaces one line, and makes a key for a runner.
teacher=$(curl -s 127.0.0.1:8080/login --json '{"name": "dilnoza", "password": "a long password"}' | field token)
exercise=$(call $teacher POST /exercises '{"title": "Absolute value",
  "program": "def size(n):\n  if n < 0:\n    return -n\n  return n\n",
  "bugs": [{"line": 3, "replacement": "    return n", "hint": "Think below zero."},
           {"line": 4, "replacement": "  return 1"}]}' | field id)
runner=$(call $teacher POST /runners '{"label": "lab", "password": "a long password"}' | field key)

# A student joins, and submits two tests.
student=$(curl -s 127.0.0.1:8080/join --json '{"name": "aziza", "password": "her own password",
  "class_code": "chorsu-7431"}' | field token)
call $student PUT /exercises/$exercise/tests '{"tests": [
  {"name": "five", "code": "assert size(5) == 5"}, {"name": "six", "code": "assert size(6) == 6"}]}' > /dev/null

# Both pass on the correct program. Then the first fails on a broken copy, and no run is left.
run() { call $runner POST /runs/$(call $runner POST /runs | field id)/result "$1" > /dev/null; }
run '{"outcome": "passed", "lines": [1, 2, 4]}'
run '{"outcome": "passed", "lines": [1, 2, 4]}'
run '{"outcome": "failed"}'

call $student GET /exercises/$exercise/report
```

It prints the student's report, on one line:

```json
{"finished": true, "final": false, "score": 1, "out_of": 2,
 "catches": [{"bug": 1, "by": "five"}],
 "survivors": [{"bug": 0, "line": 3, "missed_by": [],
                "advice": "No valid test reaches line 3. Write one that does.",
                "hint": "Think below zero."}],
 "redundant_tests": ["six"], "invalid_tests": [], "stalled_tests": [], "withdrawn_bugs": []}
```

A bug's line and hint are shown only once it has survived. A *redundant* test is a valid one that has
caught nothing and has no run left, and an *invalid* one didn't pass its trial. A student may submit again
while the exercise is open. **Their score is that of their latest tests, and not their best.** A test with
the same name and code keeps its results, and any other starts afresh.

A test is in `stalled_tests` if a runner took one of its jobs and didn't answer in time. The fault may
be the test's, as when it hangs or kills its runner, or it may be the runner's. The test stays listed
until each such job has a result or is canceled, even while a runner is trying it again.

## Reviewing and revising the bugs

```sh
call $teacher GET /exercises/$exercise/bugs
```
```json
{"bugs": [
  {"bug": 0, "line": 3, "replacement": "    return n", "hint": "Think below zero.",
   "withdrawn": false, "caught": 0, "missed": 0, "unreached": 1, "undecided": 0},
  {"bug": 1, "line": 4, "replacement": "  return 1",
   "withdrawn": false, "caught": 1, "missed": 0, "unreached": 0, "undecided": 0}]}
```

The counts are of the students in the scores. A bug that survives is `missed` if a valid test of theirs
reaches it, and `unreached` if none does. If the whole class has missed one, perhaps no test could
catch it. Each of these calls returns the bug's entry:

```sh
call $teacher POST /exercises/$exercise/bugs/0/withdraw
call $teacher POST /exercises/$exercise/bugs/0/restore
call $teacher PUT /exercises/$exercise/bugs/0/hint '{"hint": "Try -1."}'  # or null, to remove it
call $teacher POST /exercises/$exercise/bugs '{"line": 2, "replacement": "  if n < -1:"}'
```

**A bug that's `unreached` for the whole class may be on a line that your runner never reports,** such
as a comment or an `else:`. The service can't tell, so it tells students to write a test that reaches the
line, though none could. Have every runner list such lines with each pass on the correct program (see
"Writing a runner"), and then regrade the exercise. If you can't change the runners, withdraw that bug.

A revision reaches the whole class together, and nobody has to submit again. A withdrawn bug stops
counting at once, and each report lists it in `withdrawn_bugs`. Its results are kept in case it's
restored. The last bug that counts can't be withdrawn (409 `last_bug`).

An added bug is run against the valid tests whose trials reported its line, so a finished report may
reopen. An exercise has room for 100 bugs, counting withdrawn ones (409 `too_many_bugs`).

**A valid test in older data is taken to reach every added bug,** since releases from before bugs could
be added didn't keep its lines. So it's run on each, and may be counted as missing a bug whose line it
never reaches. That lasts until the student edits or renames the test, or you regrade the exercise.

## Closing an exercise

```sh
call $teacher POST /exercises/$exercise/close
call $teacher GET /exercises/$exercise/scores
call $teacher POST /exercises/$exercise/reopen
```

Closing and reopening each return the exercise as it's listed, with `closed`. While it's closed, any
submission gets 409 `closed`. The class can still read it and their reports.

**Copy a score into the register once its `final` is true.** That's when the exercise is closed and the
student's grading has `finished`. Tests that came in before the close are still graded, so leave the
runners on until every row is final. If one never gets there, see that report's `stalled_tests`.

You can still revise a closed exercise's bugs, and that can change final scores. After you add or
restore one, a score isn't final until that bug has been decided for that student.

## Regrading after a faulty runner

The service believes its runners. One with no interpreter fails good tests, one that reports no lines
leaves every bug `unreached`, and one that times out on broken copies gives full marks. **Mend that
runner or revoke its key first,** or it will spoil the new results too. Its old results stand until
you regrade, so then do this for each exercise that it worked on:

```sh
call $teacher POST /exercises/$exercise/regrade
```

That returns the exercise as it's listed, whether it's open or closed. Every test in the class starts
afresh, with its run on the correct program, and runs that are out get 410. Nobody has to submit again.
The old results can't be brought back: each score drops to 0, and isn't final until it has finished again.

## Students' names

A name is taken (409 `taken`) if it matches any account's, even a teacher's. Capitals make no difference,
nor do extra spaces between words, nor which of these apostrophes it has: `` ' ` ʻ ʼ ‘ ’ ``. A name that
mixes ASCII letters with Cyrillic gets 400 `bad_name`. Names are shown as they were typed, and **a student
has to log in with the apostrophes and spaces that they joined with.** `GET /students` shows them.

**Other names may still look alike,** such as "Ali" and "AIi", or a Latin "Ota" and a Cyrillic "Ота". So
may those that joined under an older release, since every account keeps working. If two rows of the
scores look the same, find out whose each is before you copy either.

## Routes

| Who | Route | What it does |
|-|-|-|
| Anyone | `POST /join`, `POST /login` | Gives a bearer `token` |
| Anyone | `GET /healthz` | Says whether the service is ready |
| The class | `POST /logout` | Ends the session |
| The class | `GET /exercises`, `GET /exercises/:id` | Lists exercises, or shows one's correct program |
| The class | `PUT /exercises/:id/tests` | Replaces the caller's tests, and returns their report |
| The class | `GET /exercises/:id/report` | The caller's report so far |
| Teacher | `POST /exercises`, `DELETE /exercises/:id` | Publishes an exercise, or removes it with its tests and results |
| Teacher | `POST /exercises/:id/close`, `POST /exercises/:id/reopen` | Stops submissions, or allows them again |
| Teacher | `POST /exercises/:id/regrade` | Forgets its results, and has every test run again |
| Teacher | `GET /exercises/:id/bugs`, `POST /exercises/:id/bugs` | Lists the bugs with the class's counts, or adds one |
| Teacher | `POST /exercises/:id/bugs/:bug/withdraw` | Stops a bug counting |
| Teacher | `POST /exercises/:id/bugs/:bug/restore` | Makes it count again |
| Teacher | `PUT /exercises/:id/bugs/:bug/hint` | Sets or removes its hint |
| Teacher | `GET /exercises/:id/scores` | Each student's score, and whether it's `final` |
| Teacher | `GET /exercises/:id/reports/:student` | The report of the student with that id |
| Teacher | `GET /students`, `DELETE /students/:id` | Lists students, or removes one with their tests and results |
| Teacher | `POST /runners`, `GET /runners`, `DELETE /runners/:id` | Issues, lists or revokes runners' keys |
| Runner | `POST /runs` | Takes the next run, or gets 204 if there's none |
| Runner | `GET /runs/:id` | 200 while the run is still wanted, and otherwise 410 |
| Runner | `POST /runs/:id/result` | Ends the run, and lists those that it `canceled` |

Exercises, scores and students come in pages: pass a reply's `next` as `?from=` until there is none,
with a `limit` of up to 200. Every page but the last is full, and there's a `next` only if more follow.
Lines count from 1, and a `bug` is its position in the teacher's list, from 0.

## Writing a runner

A run has an `id`, the `exercise`'s id, a `version` (`correct` or `broken`), that version's whole
`program`, a `test_name`, its `test_code`, and `expires_at`, which is five minutes away. Send back:

- `outcome`: `passed`, `failed` or `timed_out`. A test that crashes has `failed`.
- `lines`: the program's lines that the test reached, if it passed on the correct version. List every
  line of a statement that spans several, since a bug may be on any of them. **With every such pass, also
  list each line that your tracer could never report,** such as a comment, a blank line or an `else:`.
  Otherwise no test is ever run on a bug that's planted there.
- `output`, if you like: the student sees its last 1,000 bytes if their test didn't pass on the
  correct version. Send just the end, since a bug can make a test print without stopping.

A result has to be valid Unicode, and fit in 5 MiB. After a 400 or a 413 the run is still open, so
mend the result and send it again.

A 410 means that the run is no longer wanted, so go on to the next. If the fault is the runner's own,
send nothing, and the job is queued again when it expires, behind all the others. So stop a test
well before `expires_at`, and send `timed_out`. Students' code is untrusted: give each run a fresh
sandbox, with no network, and no way for a test to read the runner's key or the program's source.

## Limits

- Each test gets one result on the correct program and one on each bug, so a flaky test can earn a catch.
  A test that reads the program's source can too, and could spell out a bug's code by passing or failing.
  Only a runner can prevent that. The teacher can't read a student's tests.
- Bugs are compared as text. One that no test could catch is accepted, and two that are worded
  differently count as two, even if they do the same thing.
- A student can't drop a stalled test while the exercise is closed. Their score isn't final until a
  runner answers for it, if only with `timed_out`, or its job is no longer wanted.
- Regrading, or adding, withdrawing or restoring a bug, holds up other writes. With the largest class and
  submissions, that's for one to three seconds, and it takes up to 1 GiB more memory.
- A student's forgotten password can't be reset. The teacher removes them, and they join and submit again.
- A student who shares the teacher's address, and keeps guessing their password, keeps them from logging
  in. A session that's already open still works.

NOTES.md has the largest sizes, and the finer rules.

## What's proved, and what's only tested

`stet prove --thorough` checks the proofs, and `stet test --thorough --scripts` runs the tests. Numbers in
brackets are NOTES.md's rules.

**Proved**

- A test earns no catch unless it has passed its trial (1). A bug that isn't withdrawn earns one point if
  it's caught (3). It survives just when every test has had its trial, and each valid one that reaches its
  line has missed it (2). Dropping the redundant tests loses no point (6). A report's lists, `finished` and
  `final` agree with the results.
- Given a student's own results, what they get on reading their report or submitting doesn't depend on a
  classmate's work or on a bug's code (7). That says nothing of other replies, or of how long grading takes.
- A runner is given only a job that's still wanted, and no run stays open on a bug that's caught or
  withdrawn. A submission's trials go first, and then its likeliest catches, but jobs that have expired go
  behind everyone's (4). No submission is served twice while another waits with a job that hasn't (10).
  While a bug is undecided, a job is waiting or a runner has one (5).
- A runner is sent its job's test and program, and its result is saved for that job alone. A bug's copy
  differs from the program only on its line (8), and is never the same as the program or another copy.
- A result stays until its test is changed or removed, or its exercise is regraded (9). A regrade leaves
  no result or run, and changes no test (13).
- However the bugs were revised, a finished report catches a bug that counts just when a valid test reaches
  its line and fails on its copy (11). That supposes tests that always give the same answer, and leaves
  older data aside.
- A closed exercise accepts no tests, and a final score stays the same unless the bugs are revised, or the
  exercise is reopened or regraded (12).
- Only the teacher changes an exercise, and nobody changes its program or a bug's code (8). Removing a student
  or an exercise deletes their tests and results, and no others. Otherwise nobody changes another's tests.

The proofs take the runners' results as true, and the store as documented. They don't rule out a panic,
or a refusal when the server is short of memory, disk or time. They suppose that the data on the disk was
saved by these rules, and a start doesn't check that. What they say of a result or a score holds for as long
as its submission exists.

**Checked on every change, but not proved:** only a runner adds a result, or a test's lines.

**Only tested**

- Who may call each route, that it passes on the real caller and what they sent, and the JSON that it
  returns. That includes the list of scores, the review's counts, the pages and the wording of the advice.
- That no other reply gives away a classmate's work, a bug's code or the class's counts (7).
- That overdue runs are really taken back when they fall due, and that grading comes to an end (5).
- That taking turns changes no final score (10), and that submissions in older data line up by age.
- That a run from before a regrade can't be taken for a later one (13), which rests on ids never repeating.
- That removing a student sets off the deletion of their work, and that no route deletes a submission
  unless its student or its exercise goes.
- Changing the teacher's password (14), and the checks on names (15).
- Races, crashes, the largest submission and the largest class.

Generated lessons, with revisions, closing and regrading, are compared with a plain model after every
step, and at the end with running every test on every bug that counts. Nothing checks that a runner is
honest, that a bug changes what the program does, or how well the queue predicts real catches.
