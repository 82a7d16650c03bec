# Notes

## Open questions
None.

## Rules that must always hold
1. A test that fails on the correct program never earns a catch.
2. A bug is marked as surviving only after every valid test reaching its line has run.
3. Each bug counts once toward a student's score.
4. A runner is given only pairings that could still catch a bug, likeliest first within a submission
   unless they've expired, and a catch cancels the others for that bug.
5. Grading never stalls: while a bug is undecided, a job is waiting or a runner has one. A runner's
   silence never counts as a result, and a job that hangs its runner can't keep the others from their turns.
6. A student who deletes every test that's called redundant keeps their score.
7. A student never sees a bug's code, even a withdrawn one's, or another student's tests or results,
   or the class's counts.
8. A runner is sent the code that its result will count for. So an exercise's title and program never
   change, nor do a bug's number, line and replacement. A bug's copy differs from the program on that
   line, and nowhere else.
9. A result is final, and its job is never run again, for as long as its test stays in the submission
   unchanged and its exercise isn't regraded. Revising, closing and reopening lose none.
10. While a submission has a waiting job that hasn't expired, no other is given two runs before it gets
    one, whatever anyone submits. A final score never depends on those turns, and with one runner that
    answers every run, nor does a final report.
11. However the bugs were revised, a student's finished report catches the same bugs as if the exercise
    had been published with just those that now count. That supposes tests that always give the same
    answer, and leaves older data aside.
12. While an exercise is closed, nobody's tests are accepted, and a final score changes only if the
    teacher revises its bugs or regrades it.
13. A regrade keeps everyone's tests, and no run or result from before it counts afterward.
14. Once the teacher's password is changed, neither the old one nor a token from it opens anything.
15. Nobody joins with a name that matches another account's.

## Other rules
These are the ones that neither SPEC.md nor README.md gives.

### Bugs
- A bug replaces one line with one or several. A line ends at LF or CR LF, and a broken copy keeps that
  ending and any byte order mark.
- A bug is refused if it's past the last line, or if its copy has the same lines as the program or as
  another bug's copy, even a withdrawn one's. Line endings make no difference, but spaces do. An exercise
  that's full gets `too_many_bugs` first.
- A withdrawn bug is left out of an exercise's `bugs`, and its counts are all 0. Its runs are canceled, and
  it plays no part in a pairing's chance, or in whether a test is redundant or stalled. So a student who
  drops a test that's now redundant won't have its catch if the bug is restored.
- A restored bug's canceled jobs wait again, and it's paired with tests that passed their trials meanwhile.
- A request to change a hint has to have `hint`, even if it's null.

### The queue
- Submissions (one student's tests for one exercise) stand in one line, which survives a restart. One goes
  to the back when it's first made, and whenever a runner is given one of its jobs. Nothing else moves it.
- A runner is served from the first in line that has a waiting job that hasn't expired. Within it,
  trials go first, in the tests' order, and then the likeliest pairing.
- A pairing's chance is (c + 1) / (c + m + 2), where c is the test's catches, and m is its misses plus
  the student's other tests' misses of that bug. A tie goes to the test that reaches fewer lines, and then
  to the earlier test and the earlier bug.
- A run is over at its `expires_at`, and its test shows as stalled within a few seconds. Expired jobs are
  handed out again without limit, in the order that they expired. A tie goes to a trial, then to the
  likelier pairing, and then to the older `submitted_at`.
- A job that has expired, or is overdue when its bug is withdrawn, is still an expired one if it's wanted
  again, as when a catching test is dropped. A regrade forgets that. In older data, a job that a
  runner had been given again isn't known to have expired.
- Submitting tests and taking a run ignore an `idempotency-key`, so a repeat is done again.

### Reports
- The first catch to be reported gets the credit, so with several runners, which test is called redundant
  can depend on how busy they are. The tests that aren't redundant may not be the fewest that would do.
- A broken copy's output is never kept, since it could show the bug.
- A malformed submission gets 400, even to a closed exercise.
- The teacher may submit tests and read their own report, and isn't listed among the scores.

### Accounts
- A `TEACHER_PASSWORD` that a new teacher couldn't have stops the start, with the reason. The same password,
  an empty one or none changes nothing, except that on older data the first start that gives one logs the
  teacher out. A start never touches a student's account, even if `TEACHER_NAME` names it.
- A new `TEACHER_NAME` adds a second teacher, without the checks on names, and neither can remove the other.
  If their password is refused, the service starts without them and logs why, unless it has no accounts yet.
- Names also match if they differ only in invisible joiners, or in how an accent was typed. "ß" isn't "ss",
  but the Kelvin sign is a K, and the long s is an s. Cyrillic is U+0400 to U+04FF.
- Joining checks the class's code first, then for mixed alphabets, and then for a matching name, which
  gets 409 `taken` even if the class is full.

### Sizes
- A class has up to 200 accounts and 100 runners' keys, and a submission has 1 to 200 tests with different
  names. An exercise has at least one bug.
- In bytes, a program may have 200,000, a title 400, a replacement 4,000, a hint 2,000, a test's name
  200 and its code 20,000. A whole submission's JSON may have 5 MiB.
