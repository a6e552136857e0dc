// Who the coordinator is, which only the settings at a start can change.
import server/members
import server/saved_state { Draft }
import ./state { coordinator_role, database }

// If the settings create an account, it becomes the only coordinator. That's all one change, so no
// crash can leave both in office, or neither.
pub fn appoint_from_settings() {
  members.add_admin_from_env_with(
    "COORDINATOR_NAME",
    "COORDINATOR_PASSWORD",
    database,
    coordinator_role,
    (Draft { tx, .. }, successor) => {
      // Data from an earlier release may have several.
      for account in tx.members.list().items {
        if account.role >= coordinator_role and account.id != successor.id {
          members.set_role(edit tx, account.id, 0, members.allowed_by_app(), database)
        }
      }
    },
  )
}
