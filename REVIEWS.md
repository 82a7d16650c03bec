# Reviews

## 2027-01-08, at f8c9eea (closing an exercise)

**No bug found.** All of this was tried on the built program, over HTTP.

- 548 random lessons (82,200 steps, over 400 kills) with two runners, submissions, revisions, closing
  and reopening. After each step, the reports, scores and bugs' counts matched a model written for this
  review. It didn't check the queue's order.
- 150 closes that raced three students' submissions. The scores never moved after the close's reply.
- Runs that really expired on a closed exercise, across restarts, with their bug withdrawn and restored.
- A stranger, a student and a runner on the teacher's routes, repeated idempotency keys, bad ids and
  cursors, password changes, a second process on the same data, and a kill just after removing a student.
- Programs with CR LF, lone CRs, byte order marks and NULs, odd test names, and bodies near 5 MiB.
- The largest class: 199 students with 200 tests of 20,000 bytes, every trial run, and 100 bugs. A
  revision took about 1 s, deleting the exercise 0.6 s, the scores 0.06 s and a restart 7 s. Memory
  peaked at 1.8 GB. With only 256 MiB, the 36th such submission got 503, and the service went on.
- Data written by b2a2530, which is from before revisions and closing, and README.md's examples.

### For the owner to decide

The program does each of these as NOTES.md says, but each could hurt someone. The worst is first.

1. **A faulty runner's results become final, and the teacher can't have them run again.** A runner
   answered `failed`, with "python: not found", for a good test. After the close, the report was a final
   0 out of 2. Revoking the key changed nothing, nor did reopening and submitting the same test. The
   student has to edit or rename it. One such runner could do that to the whole class, and the scores
   wouldn't show why. Should the teacher be able to regrade?
2. **A final score can be too high.** A test that passed its trial and then timed out on both bugs, as a
   flaky one or a slow runner might, got a final 2 out of 2. The teacher can't read the test to check.
3. **A stalled test keeps a score from being final, and only a runner can end that.** With the exercise
   closed, dropping the test got 409 `closed`. While its trial was stalled, the student saw no
   survivor's line or hint. Reopening lets them drop it, but lets everyone else submit too.
4. **One lost run can hold up a final score for as long as anyone else keeps the runners busy.** A closed
   exercise's only job expired once. Another student then submitted to an open exercise 500 times, and
   got all 500 runs. The job was handed out only when they stopped.
5. **A student can keep the teacher from logging in, and so from closing.** With wrong guesses coming
   from the same address, the teacher's right password got 429, five times out of five. A session that
   was already open could still close the exercise.
6. **A last-minute mistake replaces a good score for good.** A student with 1 out of 2 edited their test
   just before the close. Its trial failed after the close, and left a final 0. The earlier score isn't
   kept anywhere.
7. **Anyone with the class's code can use up its 200 accounts.** One caller joined 197 times, and the
   next to join got 507 `full`.
8. **On older data, a report can give wrong advice about an added bug.** A test that reaches only lines 1
   and 2 was listed as missing a new bug on line 3, with "Line 3 is reached". The score was right.

## 2027-01-08, at eb226bf (where the review above didn't look)

**No bug found.** All of this was tried on the built program, over HTTP.

- The queue's order: 331 random lessons (48,382 runs, 716 kills) with two exercises, three runners,
  revisions and closing. Each run, and each list of `canceled` runs, matched a model of NOTES.md's rules.
- 80 trials that really expired while the service was down, many in the same millisecond. They came back
  in the order that NOTES.md gives.
- Data written by d63fdd1 (the first release), ad2f454 and addb974, with runs still open, graded on to
  final scores. Each of those releases then refused to start on the newer data, and left it usable.
- Requests whose bodies were still arriving as the key was revoked, the student removed, or the exercise
  closed or deleted. Each was refused.
- Uzbek and Cyrillic names and passwords, `TEACHER_NAME` in another case, a login repeated with its
  idempotency key after a password change, and 230 joins at once, of which exactly 199 got in.
- A journal that was cut short, corrupted, emptied or missing, a limit on file size, and a linked folder.
  Each time, the report was intact or the service refused to start.
- The largest class, with 1,000 bytes of output for every test, and again with lines near 200,000. A
  revision took 1.3 to 2.6 s on a busy machine. The second peaked at 2.2 GB, and took 30 s to restart.
- One submission with 8,822 runs open at once, and removing a student who had 24,000 valid tests.
- A real runner for Python, which got its lines from `sys.settrace`.

### For the owner to decide

These are besides the eight above. None breaks a stated rule, but each could hurt someone. The worst is
first.

1. **A bug on a line that runners never report can't be caught, and the advice can't be followed.**
   Python's tracing never reports an `else:` or a comment. One bug replaced `else:` with `elif n > 5:`,
   and another replaced a comment with `r += 1`. A valid test fails on both copies, but was never run
   on them. The report was a final 2 out of 4, called that test redundant, and said "No valid test
   reaches line 5. Write one that does." The teacher sees only `unreached`, which looks like the class's
   fault. Should README.md warn teachers and runners' authors about such lines?
2. **A runner whose line tracing is broken gives a finished 0, with no warning.** A pass with
   `"lines": []` was accepted, though one with no `lines` is refused. Every bug survived, and the test was
   called redundant. As in the first gap of the review above, the teacher can't have it run again.
3. **When memory is full, grading stops for everyone.** With `STET_MEMORY=1G`, that took 184 submissions,
   130 of them of the largest size. `POST /runs` and withdrawing a bug then got 507, so an unfinished score
   couldn't become final. Logging in, closing and reading the scores still worked. Removing a student
   and deleting an exercise made room, but those lose their scores.
4. **Two students can have names that look the same in the scores.** "Aziza Karimova" joined once with a
   Latin A and once with a Cyrillic one, and the rows' names can't be told apart by eye. Several kinds of
   apostrophe are all accepted, as in "G'ayrat" and "G‘ayrat", and those are different accounts. So the
   wrong score could go in the register, by a trick or by someone joining twice.
5. **Replacing the data folder while the service runs can lose one acknowledged write.** The folder was
   renamed and a copy put in its place. A close then got 200, but was saved in the renamed folder, so the
   exercise was open after a restart. In other tries, every write after the first got 503, and the log
   said why.
