// Who is who. A route that's only for the teacher takes an `http.Staff`.
import server/http
import server/members { Member }
import server/saved_state { Tx }

pub const teacher_role = 1

// Every runner's key belongs to this team, and there are no other keys.
pub const runner_team = "runners"

// Routes under this take a runner's key, and nothing else. All other routes refuse one.
pub const runners_only = http.Options { caller_kinds: ["team_key"] }

pub fn is_by_runner(tx: Tx) -> Bool { tx.user_id.starts_with("key:") }
pub fn is_by_teacher(tx: Tx) -> Bool { tx.role >= teacher_role }
pub fn is_student(member: Member) -> Bool { member.role < teacher_role }
