// Whoever starts the service adds and removes crewing officers. No route does.
import logging
import settings
import server/members
import server/rules
import ./state { database, officer_role }

// Adding comes first, so that one start can replace the only officer.
pub fn update_from_env() {
  members.add_admin_from_env("OFFICER_NAME", "OFFICER_PASSWORD", database, role: officer_role)
  name = settings.text("REMOVE_OFFICER") else return
  match remove(name) {
    :removed => logging.info("REMOVE_OFFICER: removed {name}")
    :not_an_officer =>
      logging.warn("REMOVE_OFFICER: nobody was removed, as {name} isn't an officer")
    :last_officer =>
      logging.warn("REMOVE_OFFICER: nobody was removed, as {name} is the last officer")
  }
}

type Removal = removed | not_an_officer | last_officer

fn remove(name: Str) -> Removal {
  database.change(rules.no_caller(), (_, tx) => {
    member = tx.members.by_name(name) else return Removal.not_an_officer
    if member.role < officer_role { return :not_an_officer }
    if tx.members.list().items.count(each => each.role >= officer_role) == 1 {
      return :last_officer
    }

    members.remove_account(edit tx, member.id, members.allowed_by_app(), database)
    :removed
  })
}
