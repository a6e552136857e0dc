// Who the coordinator is, which only the settings at a start can change.
import error
import settings
import server/members
import server/saved_state { Draft }
import ./accounts
import ./state { coordinator_role, database }

// A start serves even if its name or password is refused. server/members logs this same warning,
// but fails instead if there are no accounts yet. It leaves out the name, which may be the
// password.
pub fn appoint_from_settings() {
  {
    check_as_at_signing_up()
    appoint()
  } catch error.Error { source: :app, reason, .. } {
    Log.line("app: WARNING: the admin can't be added, and the server starts without them: {reason}")
  }
}

// These are the refusals of `POST /join` that server/members doesn't make at a start.
fn check_as_at_signing_up() {
  name = settings.text("COORDINATOR_NAME") else return
  error.check(name.exact_bytes().utf8() is not none, "COORDINATOR_NAME isn't UTF-8")
  password = settings.secret("COORDINATOR_PASSWORD") else return
  accounts.must_differ_from_name(password.expose(), name)
}

// If the settings create an account, it becomes the only coordinator. That's all one change, so no
// crash can leave both in office, or neither.
fn appoint() {
  members.add_admin_from_env_with(
    "COORDINATOR_NAME",
    "COORDINATOR_PASSWORD",
    database,
    coordinator_role,
    (Draft { tx, .. }, successor) => {
      // Data from an earlier release may have several.
      for account in tx.members.list().items {
        if account.role >= coordinator_role and account.id != successor.id {
          members.set_role(edit tx, account.id, 0, members.allowed_by_app(), database)
        }
      }
    },
  )
}
