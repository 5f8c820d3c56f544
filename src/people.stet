// What referees and admins do to other people's accounts. Nobody can change their own, so an admin
// is always left.
//
// Nothing here sets a password or an address, since whoever can do that can sign in as anyone, and
// read what's private to them. People choose their own passwords, by a link that's mailed to them.
import calls
import server/backend { After, Staff, Tx }
import server/members { Member }
import server/password_reset
import ../share/names { Name }
import ./access
import ./account_mail
import ./allowed_names { UserName }
import ./line
import ./news
import ./roles { Role }
import ./state { database, Event, State }

// If the role went to whoever joined first, a stranger could take over a new server. If no admin
// can sign in, a new ADMIN_EMAIL adds another, who can then disable the old ones.
pub fn add_first_admin() {
  members.add_admin_from_env_with(
    "ADMIN_EMAIL",
    "ADMIN_PASSWORD",
    database,
    Role.admin.rank(),
    (draft, admin) => {
      draft.state.names.insert(admin.id, free_admin_name(draft.state, admin.id))
    },
  )
}

fn free_admin_name(db: State, admin_id: Str) -> UserName {
  if not allowed_names.is_taken(db, admin_id, "Admin") { return "Admin" }
  var number = 2
  while allowed_names.is_taken(db, admin_id, "Admin {number}") { number += 1 }
  "Admin {number}"
}

pub data Person {
  key id: Text,
  name: Name,
  email: Text,
  role: Role,
  is_invited: Bool,
  is_disabled: Bool,
  roles_offered: List<Role>,
  may_disable: Bool,
  may_enable: Bool,
  may_withdraw: Bool,
}

export query list(staff: Staff) -> List<Person> {
  database.members().list().items.map(member => Person(database.state(), staff, member))
}

fn Person.new(db: State, staff: Staff, member: Member) -> Person {
  (role, may_manage) = (roles.with_rank(member.role), access.may_manage(staff, member))
  may_give_role = may_manage and access.role_giving_refusal(staff) is none
  Person {
    id: member.id,
    name: db.name_of(member.id),
    email: member.name,
    role,
    is_invited: member.invited,
    is_disabled: member.disabled,
    roles_offered: Role.all.filter(it => {
      may_give_role and it != role and access.role_refusal(db, staff.id, member, it) is none
    }),
    may_disable: may_manage
      and not member.disabled
      and access.disabling_refusal(db, staff.id, member) is none,
    may_enable: may_manage and member.disabled,
    may_withdraw: may_manage
      and member.invited
      and access.uninviting_refusal(db, staff.id, member) is none,
  }
}

// Adds a member, and mails them a link. Until they've used it, inviting them again sends a new one.
// Checking the mail settings needs a port, which a transaction can't use. So this returns `After`,
// and Invitation's `save` is the transaction.
export mutation invite(_: Staff, name: UserName, email: Text, role: Role) -> After<Invitation, ()> {
  account_mail.check_can_send()
  After(Invitation { name, email, role })
}

data Invitation { name: UserName, email: Text, role: Role }

Invitation is backend.Change {
  fn save(self, staff: Staff, edit db: State, edit tx: Tx) {
    if @role is not :player { access.check(access.role_giving_refusal(staff)) }
    member = password_reset.invite(edit tx, @email, members.as_staff(staff), database)
    allowed_names.give(edit db, member.id, @name)
    if member.role != @role.rank() { set_role(staff, edit db, edit tx, member.id, @role) }
  }
}

spec fn is_in_match(db: State, user_id: Str) -> Bool {
  db.champion_id() is some(holder) and (holder == user_id or db.line.first() == user_id)
}

spec fn ranks_above(tx: Tx, id: Str, role: Role) -> Bool {
  tx.members.get(id) is some(member) and member.role > role.rank()
}

// Removes someone who hasn't accepted, which ends their link and frees their address.
export mutation withdraw(staff: Staff, edit db: State, edit tx: Tx, id: Text) {
  claim if is_in_match(old db, old tx.user_id) and ranks_above(old tx, id, :player) { fails }

  access.check(access.uninviting_refusal(db, tx.user_id, member_of(tx, id)))
  members.withdraw_invitation(edit tx, id, members.as_staff(staff), database)
  db.names.remove(id)
}

export mutation set_role(staff: Staff, edit db: State, edit tx: Tx, id: Text, role: Role) {
  claim if is_in_match(old db, old tx.user_id) and ranks_above(old tx, id, role) { fails }

  access.check(access.role_giving_refusal(staff))
  member = member_of(tx, id)
  access.check(access.role_refusal(db, tx.user_id, member, role))
  members.set_role(edit tx, id, role.rank(), members.as_staff(staff), database)
  if member.role == role.rank() { return }
  news.announce(
    edit db,
    tx,
    if member.invited { :invited(id, Text(db.name_of(id)), role) } else { :gave_role(id, role) },
  )
}

// Locks someone out, or lets them back in. Disabling signs them out, stops their mail and costs
// them their place in the line, but they keep their history, and the belt until it's claimed.
export mutation set_disabled(
  staff: Staff,
  edit db: State,
  edit tx: Tx,
  id: Text,
  is_disabled: Bool,
) {
  claim if is_disabled and is_in_match(old db, old tx.user_id) { fails }

  spec is_news =
    (old tx).members.get(id) is some(was) and not was.invited and was.disabled != is_disabled
  claim if succeeds and is_news {
    db.news.size() > old db.news.size()
      and db.news.row(db.news.size()) is some(item)
      and item.actor_id == old tx.user_id
      and item.event == if is_disabled { Event.disabled(id) } else { Event.enabled(id) }
  }

  claim if succeeds and is_disabled { line.loses_only(old db.line, db.line, id) }
  claim if not is_disabled { db.line == old db.line }

  member = member_of(tx, id)
  if is_disabled {
    access.check(access.disabling_refusal(db, tx.user_id, member))
    members.disable(edit tx, id, members.as_staff(staff), database)
    if db.line.has(id) { news.announce(edit db, tx, :removed(id)) }
    line.take_out(edit db, id)
  } else {
    members.enable(edit tx, id, members.as_staff(staff), database)
  }

  if member.invited or member.disabled == is_disabled { return }
  news.announce(edit db, tx, if is_disabled { :disabled(id) } else { :enabled(id) })
}

fn member_of(tx: Tx, id: Str) -> Member {
  tx.members.get(id) else fail calls.not_found("There's no such account.")
}
