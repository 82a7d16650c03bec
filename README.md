# Planted Bug Runs

An HTTP service that measures students' tests against bugs that their teacher has planted. Outside
runners try each test on the correct program, and say which lines it reached. The service then hands
out only the pairings of test and bug that could still catch something, likeliest first. Each student
gets a score, their redundant tests and hints about the bugs that survived.

It never runs any code itself, so the class can use any language.

## Running it

    stet build
    TEACHER_NAME=dilnoza TEACHER_PASSWORD='a long password' CLASS_CODE=chorsu-7431 tmp/main

It listens on `HOST` and `PORT` (127.0.0.1:8080), and keeps its data in the folder `DATA` (data/).

## A lesson

```sh
call() { curl -s -X "$2" "127.0.0.1:8080$3" -H "Authorization: Bearer $1" ${4:+--json "$4"}; }
field() { python3 -c "import json, sys; print(json.load(sys.stdin)['$1'])"; }

# The teacher plants two bugs, each of which replaces one line, and makes a key for a runner.
teacher=$(curl -s 127.0.0.1:8080/login --json '{"name": "dilnoza", "password": "a long password"}' | field token)
exercise=$(call $teacher POST /exercises '{"title": "Absolute value",
  "program": "def size(n):\n  if n < 0:\n    return -n\n  return n\n",
  "bugs": [{"line": 3, "replacement": "    return n", "hint": "Think below zero."},
           {"line": 4, "replacement": "  return 1"}]}' | field id)
runner=$(call $teacher POST /runners '{"label": "lab", "password": "a long password"}' | field key)

# A student joins, and submits two tests.
student=$(curl -s 127.0.0.1:8080/join --json '{"name": "aziza", "password": "her own password",
  "class_code": "chorsu-7431"}' | field token)
call $student PUT /exercises/$exercise/tests '{"tests": [
  {"name": "five", "code": "assert size(5) == 5"}, {"name": "six", "code": "assert size(6) == 6"}]}'

# Both pass on the correct program. Then the first fails on a broken copy, and no run is left.
run() { call $runner POST /runs/$(call $runner POST /runs | field id)/result "$1"; }
run '{"outcome": "passed", "lines": [1, 2, 4]}'
run '{"outcome": "passed", "lines": [1, 2, 4]}'
run '{"outcome": "failed"}'

call $student GET /exercises/$exercise/report
```
```json
{"finished": true, "score": 1, "out_of": 2,
 "catches": [{"bug": 1, "by": "five"}],
 "survivors": [{"bug": 0, "line": 3, "missed_by": [], "hint": "Think below zero.",
                "advice": "No valid test reaches line 3. Write one that does."}],
 "redundant_tests": ["six"], "invalid_tests": []}
```

## Routes

| Who | Route | What it does |
|-|-|-|
| Anyone | `POST /join`, `POST /login` | Gives a bearer `token` |
| Anyone | `GET /healthz` | Says whether the service is ready |
| The class | `POST /logout` | Ends the session |
| The class | `GET /exercises`, `GET /exercises/:id` | Lists exercises, or shows one's correct program |
| The class | `PUT /exercises/:id/tests` | Replaces the caller's tests, and returns their report |
| The class | `GET /exercises/:id/report` | The caller's report so far |
| Teacher | `POST /exercises`, `DELETE /exercises/:id` | Publishes or removes an exercise |
| Teacher | `GET /exercises/:id/scores` | Each student's score |
| Teacher | `GET /exercises/:id/reports/:student` | The report of the student with that id |
| Teacher | `GET /students`, `DELETE /students/:id` | Lists or removes students |
| Teacher | `POST /runners`, `GET /runners`, `DELETE /runners/:id` | Issues, lists or revokes runners' keys |
| Runner | `POST /runs` | Takes the next run, or gets 204 if there's none |
| Runner | `GET /runs/:id` | 200 while the run is still wanted, and otherwise 410 |
| Runner | `POST /runs/:id/result` | Ends the run, and lists those that it `canceled` |

Exercises, scores and students come in pages: pass a reply's `next` as `?from=` until there is none,
with a `limit` of up to 200. Lines count from 1, and a `bug` is its position in the teacher's list,
from 0.

## Writing a runner

A run has an `id`, the `exercise`'s id, a `version` (`correct` or `broken`), that version's whole
`program`, a `test_name`, its `test_code`, and `expires_at`, which is five minutes away. Send back:

- `outcome`: `passed`, `failed` or `timed_out`. A test that crashes has `failed`.
- `lines`: the program's lines that the test reached, if it passed on the correct version. List every
  line of a statement that spans several, since a bug may be on any of them.
- `output`, if you like: the student sees its end if their test didn't pass on the correct version.

A 410 means that the run is no longer wanted, so go on to the next. If the fault is the runner's own,
send nothing, and the job is handed out again when it expires. Students' code is untrusted: give each
run a fresh sandbox, with no network and no way to read the runner's key.

## What's proved, and what isn't

These are proved of one student's tests for one exercise, taking the runners' results as true:

- A test whose run on the correct program failed, or hasn't ended, has no catch and no pairing.
- A test that passes is paired with just the bugs on the lines that it reached. The report lists a
  bug as surviving exactly when every test has been tried on the correct program, and each that was
  paired with the bug has run and missed it.
- The report's score is the number of different bugs that valid tests have caught.
- The pairing that's chosen next is untried, its bug isn't caught, and no other has a better
  estimated chance. No run stays open on a bug that's caught.
- While a bug is undecided, there's a job to choose, or a runner has one that bears on it.
- Submitting again without the tests that the report calls redundant loses no point.

These are checked on every change to the data: only the teacher adds or removes an exercise, nobody
edits one, nobody changes another's tests while their exercise exists, and only a runner adds a
result.

The rest is only tested: the order between different students' jobs, sending a runner the right code
and reading its lines, taking back overdue runs, who may see what, races and crashes. Generated
lessons are compared with running every test on every bug. Nothing checks that a runner is honest, or
how well the estimate predicts real catches.
