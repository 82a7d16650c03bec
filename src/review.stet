// What the teacher is told about each bug: its code, and how the class has done on it.
import error
import json { Json }
import server/members { Members }
import ./access
import ./exercise { Bug }
import ./state { State }
import ./suite { Suite }
import ./verdicts

pub data Entry is Json {
  bug: Size,
  line: Int,
  replacement: Text,
  hint: Text?,
  withdrawn: Bool,
  caught: Size,
  missed: Size,
  unreached: Size,
  undecided: Size,
}

// How one student has done on one bug. There's none while the bug is withdrawn.
type Finding = caught | missed | unreached | undecided

fn finding_on(suite: Suite, bug: Size) -> Finding? {
  require bug < suite.bug_lines.size
  spec verdict = verdicts.on_bug(suite, bug)
  spec is_reached = any t in suite.tests {
    t.trial is :passed(_) and t.pairings[bug] is not :unreached
  }

  claim (result is some(:caught)) == (verdict is :caught)
  claim (result is some(:missed)) == (verdict is :surviving and is_reached)
  claim (result is some(:unreached)) == (verdict is :surviving and not is_reached)
  claim (result is some(:undecided)) == (verdict is :undecided)

  match verdicts.on_bug(suite, bug) {
    :caught => :caught
    :surviving => if suite.tests.any(t => t.pairings[bug] is :missed) {
      :missed
    } else {
      :unreached
    }
    :undecided => :undecided
    :withdrawn => none
  }
}

// One for each of the exercise's bugs, by number.
pub fn entries(state: State, class: Members, exercise_id: Str) -> List<Entry> {
  exercise = error.found(state.exercises.get(exercise_id))
  bugs = exercise.bugs_with_code()
  var findings = List.filled(bugs.size, List<Finding>())
  for row in state.submissions.all().under(exercise_id) {
    // The scores leave out a teacher, and a removed student whose work is still to be deleted.
    if not (class.get(row.key().1) is some(member) and access.is_student(member)) { continue }
    suite = row.value().suite
    for bug in 0..bugs.size { findings[bug].push(finding_on(suite, bug) else continue) }
  }

  List.filled_by(bugs.size, number => {
    entry_of(number, bugs[number], exercise.withdrawn.has(number), findings[number])
  })
}

fn entry_of(number: Size, bug: Bug, withdrawn: Bool, findings: [Finding]) -> Entry {
  Entry {
    bug: number,
    line: bug.line,
    replacement: bug.replacement,
    hint: bug.hint,
    withdrawn,
    caught: findings.count(finding => finding is :caught),
    missed: findings.count(finding => finding is :missed),
    unreached: findings.count(finding => finding is :unreached),
    undecided: findings.count(finding => finding is :undecided),
  }
}
