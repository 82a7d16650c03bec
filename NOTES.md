# Notes

## Open questions
- **What makes a catch likely?** The spec doesn't say. A pairing's chance is estimated from that
  student's own results, and not from the rest of the class's.
- **What is a redundant test?** Pairings stop at the first catch, so nobody knows all that a test
  could catch. Here it's a valid test that has caught nothing and has no run left.
- **Is a timeout a catch?** Here it is, since the test finished on the correct program.
- **May a student submit again?** Here they may, as often as they like. Their score is that of
  their latest tests, and not their best.

## Rules that must always hold
1. A test that fails on the correct program never earns a catch.
2. A bug is marked as surviving only after every valid test reaching its line has run.
3. Each bug counts once toward a student's score.
4. A runner is given only pairings that could still catch a bug, likeliest first, and a catch
   cancels the others for that bug.
5. Grading never stalls: while a bug is undecided, a run is waiting or a runner has one.
6. A student who deletes every test that's called redundant keeps their score.
7. A student never sees a bug's code, or another student's tests or results.
