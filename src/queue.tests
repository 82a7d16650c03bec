import error
import ./exercise { Bug, Exercise }
import ./overdue
import ./results { Ending, RunResult, record }
import ./verdicts

// How many of a job's runs end in silence, before one has a result.
table Silences | count: Int {
  zero         | 0
  one          | 1
  two          | 2
  endless      | 1_000
}

data Fate { silences: Silences, does_fail: Bool }

// A test's fate on each version of the program, which is "0" if it's correct, and else "1" or "2".
type Fates = [Fate; 3]
type Tests = List<Fates> where 1 <= it.size <= 3
type Class = List<Tests> where 2 <= it.size <= 3

// A test's name is its position, and its code is its student's.
fn state_of(class: Class) -> State {
  var state = State {}
  bugs: List<Bug> = [Bug { line: 1, replacement: "1" }, Bug { line: 1, replacement: "2" }]
  state.exercises.insert("e", Exercise("Title", "0", bugs))
  for student, tests in class {
    code = Map.of_pairs(List.filled_by(tests.size, at => ("{at}", "{student}")))
    state.submit(saved_state.fake_tx("{student}", Moment.epoch()), "e", code)
  }

  state
}

fn number(text: Str) -> Int { text.to_int() else panic("it's a position") }

// That's enough turns for each of the 27 jobs to have six.
fn grade_with_one_runner(edit state: State, class: Class) {
  var tries = Map<(Int, Int, Int), Int>()
  for turn in 0..27 * 6 {
    var tx = saved_state.fake_tx("key:lab", Moment.epoch() + 5m * turn)
    for key in state.submissions.all().keys() { overdue.take_back(edit state, edit tx, key) }
    run = hand_out(edit state, edit tx) else return

    job = (number(run.test_code), number(run.test_name), number(run.program))
    fate = class[job.0][job.1][job.2]
    tries.increment(job)
    if tries[job] <= fate.silences.count { continue }
    outcome: Ending = if fate.does_fail { :failed } else { :passed }
    _ = record(edit state, tx, run.id, RunResult { outcome, lines: [1], output: none })
  }
}

test "whichever jobs hang their runner, all the others get their results" (class: Class) {
  var state = state_of(class)
  grade_with_one_runner(edit state, class)
  for student, tests in class {
    suite = state.submissions.get(("e", "{student}"))?.suite else panic("it was submitted")
    valid = tests.filter(fates => fates[0].silences is not :endless and not fates[0].does_fail)
    expect suite.score() == [1, 2].count(version => {
      valid.any(fates => fates[version].silences is not :endless and fates[version].does_fail)
    })

    if tests.all(fates => fates.all(fate => fate.silences is not :endless)) {
      expect verdicts.is_finished(suite)
    }
  }
}

type Student = Int where 0 <= it <= 2
type TestCount = Int where 1 <= it <= 3

type Event =
  | submit(Student, TestCount, is_new_code: Bool)
  | take_run
  | take_and_answer(does_fail: Bool)
  | answer_oldest(does_fail: Bool)
  | time_passes

fn awaits_a_first_run(state: State, student: Str) -> Bool {
  suite = state.submissions.get(("e", student))?.suite else return false
  suite.tests.any(t => {
    t.trial is :untried
      or [0, 1].any(bug => t.pairings[bug] is :untried and not suite.is_caught(bug))
  })
}

// The run may be over by now.
fn answer(edit state: State, tx: Tx, run_id: Str, does_fail: Bool) {
  outcome: Ending = if does_fail { :failed } else { :passed }
  sent = RunResult { outcome, lines: [1], output: none }
  _ = record(edit state, tx, run_id, sent) catch error.Error { status: 410, .. } { [] }
}

test "whatever anyone submits, nobody gets two runs while another waits for one" (
  class: Class,
  events: List<Event>,
) {
  var state = state_of(class), now = Moment.epoch(), unanswered = Deque<Text>()
  var tx = saved_state.fake_tx("key:lab", now)

  // Each is a student who is waiting, and one who has had a run meanwhile.
  var overtaken = Set<(Text, Text)>()
  for n, event in events {
    match event {
      :submit(student, count, is_new_code) => {
        suffix = if is_new_code { ".{n}" } else { "" }
        code = Map.of_pairs(List.filled_by(count, at => ("{at}", "{student}{suffix}")))
        state.submit(saved_state.fake_tx("{student}", now), "e", code)
      }
      :take_run | :take_and_answer(_) => {
        waiting = ["0", "1", "2"].filter(student => awaits_a_first_run(state, student))
        run = hand_out(edit state, edit tx) else continue
        served = run.test_code[..1]
        overtaken.retain(((student, _)) => student != served)
        for student in waiting.filter(student => student != served) {
          expect not overtaken.has((student, served))
          overtaken.add((student, served))
        }

        if event is :take_and_answer(does_fail) {
          answer(edit state, tx, run.id, does_fail)
        } else {
          unanswered.push_back(run.id)
        }
      }
      :answer_oldest(does_fail) =>
        answer(edit state, tx, unanswered.pop_front() else continue, does_fail)
      :time_passes => {
        now += 5m
        tx = saved_state.fake_tx("key:lab", now)
        for key in state.submissions.all().keys() { overdue.take_back(edit state, edit tx, key) }
      }
    }

    overtaken.retain(((student, _)) => awaits_a_first_run(state, student))
  }
}

fn submit_at(edit state: State, student: Str, time: Moment) {
  code: Map<Text, Text> = Map.of_pairs([("a", student), ("b", student)])
  state.submit(saved_state.fake_tx(student, time), "e", code)
}

test "submissions in older data line up by age, and stay there when they're submitted again" {
  var state = State {}
  state.exercises.insert("e", Exercise("Title", "0", [Bug { line: 1, replacement: "1" }]))
  for (student, time) in [("second", 2h), ("third", 3h), ("first", 1h)] {
    submit_at(edit state, student, Moment.epoch() + time)
    expect state.submissions.update(("e", student), row => row.saved_place = none)
  }

  // The clock may have been set back since.
  now = Moment.epoch() + each(0h, 4h)
  for student in ["new", "first"] { submit_at(edit state, student, now) }
  var tx = saved_state.fake_tx("key:lab", now)
  for student in ["first", "second", "third", "new", "first"] {
    expect hand_out(edit state, edit tx)?.test_code == student
  }
}
