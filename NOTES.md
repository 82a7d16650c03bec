# Notes

## Open questions
None.

## Rules that must always hold
1. A test that fails on the correct program never earns a catch.
2. A bug is marked as surviving only after every valid test reaching its line has run.
3. Each bug counts once toward a student's score.
4. A runner is given only pairings that could still catch a bug, likeliest first within a submission
   unless they've expired, and a catch cancels the others for that bug.
5. Grading never stalls: while a bug is undecided, a run is waiting or a runner has one. A job
   that hangs its runner can't keep the others from their turns.
6. A student who deletes every test that's called redundant keeps their score.
7. A student never sees a bug's code, even a withdrawn one's, or another student's tests or results,
   or the class's counts.
8. A runner is sent the code that its result will count for. A bug's copy differs from the correct
   program on the bug's line, and nowhere else.
9. A result is final, for as long as its test stays in the submission unchanged and its exercise isn't
   regraded. So a revision of the bugs loses none, and until a regrade, a job that has one is never run
   again.
10. While a submission has a waiting job that hasn't expired, no other submission is given two runs
    before it gets one, whatever anyone submits.
11. Taking turns changes no final score, and with one runner that answers every run, no final report.
12. A runner's silence never counts as a result.
13. Once the teacher's password is changed, neither the old one nor a token from it opens anything.
    Runners' keys stay.
14. However the bugs were revised, a student's finished report catches the same bugs as if the exercise
    had been published with just those that now count. That supposes tests that always give the same
    answer, and leaves older data aside.
15. A bug's number, line and replacement never change, nor do an exercise's title and program.
16. Nobody's tests are accepted between an exercise's closing and its next reopening.
17. While an exercise stays closed, a final score changes only if the teacher revises its bugs or
    regrades it.
18. Closing and reopening lose no result.
19. No run or result from before a regrade counts after it.
20. Regrading changes nobody's tests.
21. Nobody joins with a name that matches another account's.

## Other rules
- A program is one file, and a bug replaces one of its lines, with one or several. A bug is refused
  if its copy has the same lines as the program, or as another bug's copy, whatever their endings.
  Any other difference counts, even one of spaces alone.
- A line ends at LF or CR LF. A broken copy keeps that ending, and any byte order mark.
- Removing an exercise, or a student, removes their tests and results.
- The teacher may revise an exercise: add a bug, withdraw or restore one, or change a hint. Each
  revision takes effect for the whole class together, and changes no `submitted_at`.
- An added bug gets the next number. It's refused as in publishing, also if it repeats a withdrawn
  bug. An exercise that's full gets `too_many_bugs`, even for a bug that has another fault too.
- Each valid test is paired with an added bug if its trial reported that line, and no trial is run
  again. So a finished report may reopen, and a test may stop being redundant.
- A withdrawn bug doesn't count in a report, in the scores or in an exercise's number of `bugs`. Its
  jobs are canceled, as by a catch, and make no test stalled. The last bug that counts can't be
  withdrawn.
- Results on a withdrawn bug are kept, but play no part in a pairing's chance, or in whether a test is
  redundant. So a student who drops such a test won't have its catch if the bug is restored.
- A restored bug counts again, with the results of the tests that are unchanged, and is paired with
  those that passed their trials meanwhile. A canceled run stays over, and its job waits again. A job
  that had expired is still an expired one, even if it hadn't yet been taken back from its runner.
- A new hint shows in reports at once. A request to change one has to have `hint`, even if it's null.
- A bug's counts are of the students who are listed in the scores, and are all 0 while it's withdrawn.
- The teacher may close an exercise and reopen it. A new one is open, and so is one in older data.
  Neither call ends a run, changes a `submitted_at` or moves a submission in line.
- While it's closed, a submission gets 409 `closed`, even the teacher's or one of the same tests. One
  that's malformed still gets 400.
- A report or a score is `final` just when it's `finished` and its exercise is closed. So adding or
  restoring a bug can take `final` away until that bug is decided, and withdrawing one can give it.
  A stalled test holds it up for as long as it stays stalled.
- The teacher may regrade an exercise, open or closed. Every test of every submission to it, the
  teacher's own too, then starts afresh with its trial, all in one change. Its results (even on withdrawn
  bugs), its lines and its expiries are forgotten, and its runs end.
- A regrade changes no `submitted_at`, place in line or bug, and neither closes nor reopens the exercise.
- Submissions (one student's tests for one exercise) stand in one line. One goes to the back when it's
  first made, and whenever a runner is given one of its jobs, even an expired one. Nothing else moves
  it. The line survives a restart, and submissions in older data line up by `submitted_at`.
- A runner is served from the first in line that has a waiting job that hasn't expired. Within it,
  trials go first, in the tests' order, and then the likeliest pairing.
- A pairing's chance is (c + 1) / (c + m + 2), where c is the test's catches, and m is its misses plus
  the student's other tests' misses of that bug. Classmates' results play no part. A tie goes to the
  test that reaches fewer lines, and then to the earlier test and the earlier bug.
- A timeout on a broken copy is a catch, since the test finished on the correct program.
- A redundant test is a valid one that has caught no bug that counts, and has no run left. All of those
  can go together, but the rest may not be the fewest tests that would do.
- A student may submit as often as they like while the exercise is open. Their score is that of their
  latest tests, and not their best. So one weak test gets them every survivor's line and hint.
- A job whose run has expired goes behind every trial and pairing in the class that hasn't. Among such
  jobs, the one that expired first goes first. A tie goes to a trial, then to the likelier pairing,
  and then to the older `submitted_at`.
- A test that's submitted again with the same name and code keeps its results and its runs. Any other
  starts afresh, and a dropped test's catches go with it.
- The first catch to be reported gets the credit, so with several runners, which of a student's tests
  is called redundant can depend on how busy they are. The final score can't.
- A canceled run's result is refused, and so is any that comes at or after its `expires_at`.
- A report's `stalled_tests` names each test with a job that has expired at least once and is still
  wanted, from within a few seconds of `expires_at`. Such a job is handed out again without limit.
- A catch cancels an expired job, but doesn't make it new. If the catching test is dropped, the job
  goes last again, and its test is listed again.
- In older data, a job that a runner had been given again isn't known to have expired before.
- A bug's line and hint are shown only while it's marked as surviving.
- A student sees the last 1,000 bytes of an invalid test's output. A broken copy's output is never
  kept, since it could show the bug.
- If `TEACHER_NAME` names an existing teacher, a start with a different `TEACHER_PASSWORD` makes that
  their password, and ends their tokens. One that a new teacher couldn't have stops the start, with
  the reason, and changes nothing. The same password, an empty one or none changes nothing.
- On older data, the first start that gives a teacher's password logs them out, even if it's the same.
- A start never touches a student's account, even if `TEACHER_NAME` names it.
- Names match if they differ only in capitals, in how an accent was typed, in invisible joiners, in the
  length of a run of spaces, or in which apostrophe they have of U+0027, U+0060, U+02BB, U+02BC, U+2018
  and U+2019. "ß" isn't "ss", but the Kelvin sign is a K, and the long s is an s.
- Joining checks the class's code first. Then a name with both an ASCII letter and a Cyrillic character
  (U+0400 to U+04FF) gets 400 `bad_name`, even if an older account has it. One that matches any
  account's, even a teacher's, gets 409 `taken`, even if the class is full.
- Those two checks are only for joining. Older accounts keep their names, and a start adds a new
  `TEACHER_NAME` without them. Logging in takes the account's own apostrophes and spaces.
- The teacher may submit tests and read their own report, and isn't listed among the scores.
- Submitting tests and taking a run ignore an `idempotency-key`, so a repeat is done again.

## Limits
- Each test is tried once on the correct program and once on a bug, so a flaky one can earn catches
  that it doesn't deserve.
- So can a test that reads the program's source, and it could spell out a bug's code by passing or
  failing, in spite of rule 7. Only a runner can prevent that. The teacher can't read a student's tests.
- A runner's results stand after its key is revoked, until the student changes those tests or the
  teacher regrades the exercise.
- The service can't tell which lines a runner's tracer could never report. Unless the runner lists them,
  a bug on one is `unreached`, and survives for everyone.
- Bugs are compared as text. One that no test could catch is accepted, and survives for everyone until
  it's withdrawn. Two that are worded differently count as two, even if they do the same thing.
- A valid test in older data, whose lines weren't kept, is taken to reach every added bug, until its
  exercise is regraded.
- Regrading, or adding, withdrawing or restoring a bug, holds up other writes. With the largest class and
  submissions, that's for one to three seconds, and it takes up to 1 GiB more memory.
- A student can't drop a stalled test while the exercise is closed. Their score isn't final until a
  runner answers for it, if only with `timed_out`, or its job is no longer wanted.
- A student's forgotten password can't be reset. The teacher removes them, and they join and submit
  again.
- A new `TEACHER_NAME` adds a second teacher, and neither can remove the other. If their password is
  refused, the service starts without them and logs why, unless it has no accounts yet.
- A student who shares the teacher's address, and keeps guessing their password, keeps them from
  logging in. A session that's open still works.
- A class has up to 200 accounts and 100 runners' keys. An exercise has 1 to 100 bugs, counting
  withdrawn ones, and a submission 1 to 200 tests with different names.
- In bytes, a program may have 200,000, a title 400, a replacement 4,000, a hint 2,000, a test's name
  200 and its code 20,000. A whole submission's JSON may have 5 MiB.
