// Which names may be saved. One that an earlier release saved may stay as it is.
part of state

fn names_are_own(before: State, after: State, tx: Tx) -> Bool {
  after.names.all_changes(before.names, (id, _, _) => id == tx.user_id)
    or tx.role >= Role.referee.rank()
}

fn new_names_are_free(before: State, after: State) -> Bool {
  after.names.all_changes(before.names, (id, _, new_name) => {
    name = new_name else return true
    not allowed_names.is_taken(after, id, name)
  })
}

fn new_names_are_readable(before: State, after: State) -> Bool {
  after.names.all_new_values(before.names, it => it, allowed_names.is_readable)
    and after.closures.all_new_values(before.closures, it => it.name, allowed_names.is_readable)
}
