// Shuts out a teacher's leaked password. Only whoever starts the server can do this.
import settings
import server/account
import server/members
import server/rules
import ./access
import ./state { database }

pub fn is_wanted() -> Bool { settings.text("RESET_TEACHER") == "1" }

// Gives TEACHER_PASSWORD to the teacher who has TEACHER_NAME, which also ends their sessions.
pub fn run() {
  name = settings.text("TEACHER_NAME") else fail settings.invalid("TEACHER_NAME", "it isn't set")

  // This refuses what a first start would. `hash_password` alone would take a blank password, or
  // one with a stray line break, and the teacher would then be locked out.
  _ = account.hash_env_password("TEACHER_PASSWORD", account.PasswordRules {})
  password = settings.secret("TEACHER_PASSWORD") else panic("a missing password was refused")
  hash = members.hash_password(password.expose(), database)

  database.change(rules.no_caller(), (_, tx) => {
    teacher = access.teacher_named(tx, name)
      else fail settings.invalid("TEACHER_NAME", "no teacher has that name")
    tx.allow_when_full()
    members.set_password(edit tx, teacher.id, hash, members.allowed_by_app(), database)
    tx.log_after_commit("the teacher's password was reset, and their sessions were ended")
  })
}
