// Who may change a name, a resident's details or a session, and until when.
part of state

fn check_owners(before: State, after: State, edit tx: saved_state.Tx) {
  State { names, profiles, sessions, .. } = after

  only_own_name = names.all_changes(before.names, (member_id, _, _) => member_id == tx.user_id)
  tx.guard_rule(
    "only an admin can set someone else's name",
    only_own_name or tx.role >= Role.admin.rank(),
  )

  only_own_profile = profiles.all_changes(before.profiles, (id, _, new_row) => {
    id == tx.user_id and (new_row?.owner else id) == id
  })

  kept_only_own_profile =
    tx.keeps_rule("only a resident can set their own details", only_own_profile)
  proved require kept_only_own_profile

  only_managers = sessions.all_changes(before.sessions, (_, old_session, new_session) => {
    session = new_session else return false
    facilitator_id = old_session?.facilitator_id else tx.user_id
    session.facilitator_id == facilitator_id and session.is_managed_by(tx.user_id, tx.role)
  })

  kept_only_managers =
    tx.keeps_rule("only its facilitator or an admin can post or change a session", only_managers)
  proved require kept_only_managers

  only_while_open = sessions.all_changes(before.sessions, (_, old_session, new_session) => {
    was = old_session else return true
    was.phase(tx.now) is :open
      or (was.can_reopen(tx.now) and new_session == Session { ..was, is_canceled: false })
  })

  kept_only_while_open = tx.keeps_rule(
    "only an open session can change, but a canceled one can be reopened in time",
    only_while_open,
  )
  proved require kept_only_while_open
}
