// Who is who. A route that's only for the teacher takes an `http.Staff`.
import server/saved_state { Tx }

pub const teacher_role = 1

// Every runner's key belongs to this team, and there are no other keys.
pub const runner_team = "runners"

pub fn is_by_teacher(tx: Tx) -> Bool { tx.role >= teacher_role }
