// The teacher's account, whose name and password come from the settings at each start.
import settings
import server/account
import server/members
import server/rules
import ./access
import ./state { database }

// Adds the teacher if they're new. Otherwise a different password replaces theirs, and ends their
// sessions. This fails if that password isn't allowed, so the old one doesn't go on being served.
pub fn set_up() {
  members.add_admin_from_env("TEACHER_NAME", "TEACHER_PASSWORD", database, access.teacher_role)
  name = settings.text("TEACHER_NAME") else return
  teacher = database.members().by_name(name) else return
  if access.is_student(teacher) { return }
  password = settings.secret("TEACHER_PASSWORD") else return

  hash = hash_if_changed(database.state().teacher_hashes.get(teacher.id)) else return
  for_account = members.hash_password(password.expose(), database)
  database.change(rules.no_caller(), (state, tx) => {
    tx.allow_when_full()
    members.set_password(edit tx, teacher.id, for_account, members.allowed_by_app(), database)
    state.teacher_hashes.put(teacher.id, hash)
  })
}

fn hash_if_changed(last: Text?) -> Text? {
  known = last else return account.hash_env_password("TEACHER_PASSWORD", account.PasswordRules {})
  account.hash_env_password_if_changed("TEACHER_PASSWORD", account.PasswordRules {}, known)
}
