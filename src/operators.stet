// Adds and removes operators, as the settings say. No route does either.
import error
import settings
import server/members
import server/rules
import ./access { operator_role }
import ./state { database }

// Adding comes first, so that one start can replace the only operator.
pub fn apply_settings() {
  members.add_admin_from_env("ADMIN_NAME", "ADMIN_PASSWORD", database, operator_role)
  if settings.text("REMOVE_ADMIN") is some(name) { remove(name) }
}

// Their keys belong to teams, so those stay. server/members never adds the same name twice.
fn remove(name: Str) {
  database.change(rules.no_caller(), (_, tx) => {
    // This finds a name just as login does.
    removed = tx.members.by_name(name) else return
    if not tx.members.list().items.any(it => it.id != removed.id and it.role >= operator_role) {
      fail error.conflict("REMOVE_ADMIN wasn't removed, since no operator would be left")
    }

    members.remove_account(edit tx, removed.id, members.allowed_by_app(), database)
    tx.log_after_commit("removed the operator that REMOVE_ADMIN names")
  })
}
