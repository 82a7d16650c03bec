import server/scenarios
import ../classroom { start_abc_lesson, with_server }

with scenarios

test "every list takes a limit from 1 to 200" {
  with_server(() => {
    lesson = start_abc_lesson()
    for list in ["/exercises", "/students", "{lesson.exercise}/scores"] {
      for (limit, status) in [(0, 400), (1, 200), (200, 200), (201, 400)] {
        expect lesson.teacher.get("{list}?limit={limit}").status() == status
      }
    }
  })
}
