// What managers do to other people's accounts, including each other's. Nobody can change their own,
// so a manager is always left. An export that takes `Staff` refuses everyone else.
//
// Nothing here sets a password or an address, since whoever can do that can sign in as anyone, and
// read what's private to them. People choose their own passwords, by a link that's mailed to them.
import server/backend { After, Staff, Tx }
import server/members
import server/password_reset
import ./account { UserName }
import ./account_mail
import ./names { look_alike }
import ./roles
import ./roles { Role }
import ./state { database, State }

// If the role went to whoever joined first, a stranger could take over a new server. If no manager
// can sign in, a new ADMIN_EMAIL adds another, who can then disable the old ones.
pub fn add_first_manager() {
  members.add_admin_from_env_with(
    "ADMIN_EMAIL",
    "ADMIN_PASSWORD",
    database,
    Role.manager.rank(),
    (draft, manager) => {
      draft.state.names.insert(manager.id, unused_title(draft.state))
    },
  )
}

fn unused_title(db: State) -> UserName {
  taken = db.names.all().values()
  var title = "Release manager", number = 1
  while taken.any(name => look_alike(name, title)) {
    number += 1
    title = "Release manager {number}"
  }

  UserName.of(title) else panic("it's short enough")
}

pub data Person {
  key id: Text,
  name: Text,
  email: Text,
  role: Role,
  is_invited: Bool,
  is_disabled: Bool,
  may_change: Bool,
}

export query list(staff: Staff) -> List<Person> {
  database.members().list().items.map(member => Person {
    id: member.id,
    name: database.state().name_of(member.id),
    email: member.name,
    role: roles.with_rank(member.role),
    is_invited: member.invited,
    is_disabled: member.disabled,
    may_change: member.id != staff.id,
  })
}

// Adds a member, and mails them a link. Until they've used it, inviting them again sends a new one.
// Checking the mail settings needs a port, which a transaction can't use. So this returns `After`,
// and Invitation's `save` is the transaction.
export mutation invite(_: Staff, name: UserName, email: Text, role: Role) -> After<Invitation, ()> {
  account_mail.check_can_send()
  After(Invitation { name, email, role })
}

data Invitation { name: UserName, email: Text, role: Role }

Invitation is backend.Change {
  fn save(self, staff: Staff, edit db: State, edit tx: Tx) {
    member = password_reset.invite(edit tx, @email, members.as_staff(staff), database)
    members.set_role(edit tx, member.id, @role.rank(), members.as_staff(staff), database)
    db.set_name(member.id, @name)
    db.inviters.put(member.id, tx.user_id)
  }
}

export mutation withdraw(staff: Staff, edit db: State, edit tx: Tx, id: Text) {
  withdraw_invitation(staff, edit db, edit tx, id)
}

// Removes someone who hasn't accepted, which ends their link and frees their name and address.
fn withdraw_invitation(staff: Staff, edit db: State, edit tx: Tx, id: Str) {
  members.withdraw_invitation(edit tx, id, members.as_staff(staff), database)
  db.names.remove(id)
  db.inviters.remove(id)
}

// Returns the names of those whose invitations this withdrew.
export mutation set_role(
  staff: Staff,
  edit db: State,
  edit tx: Tx,
  id: Text,
  role: Role,
) -> List<Text> {
  is_demotion = is_manager(tx, id) and role is not :manager
  members.set_role(edit tx, id, role.rank(), members.as_staff(staff), database)
  if is_demotion { withdraw_sent_by(staff, edit db, edit tx, id) } else { [] }
}

// For someone who has left. They're signed out and can't sign in, and their rows stay. Returns the
// names of those whose invitations this withdrew.
export mutation set_disabled(
  staff: Staff,
  edit db: State,
  edit tx: Tx,
  id: Text,
  is_disabled: Bool,
) -> List<Text> {
  if not is_disabled {
    members.enable(edit tx, id, members.as_staff(staff), database)
    return []
  }

  members.disable(edit tx, id, members.as_staff(staff), database)
  if is_manager(tx, id) { withdraw_sent_by(staff, edit db, edit tx, id) } else { [] }
}

// Someone who has only been invited as a manager isn't one yet, and can't have sent anything.
fn is_manager(tx: Tx, id: Str) -> Bool {
  tx.members.get(id) is some(member)
    and roles.with_rank(member.role) is :manager
    and not member.invited
}

// An invitation whose sender wasn't recorded may be this manager's, so it goes too.
fn withdraw_sent_by(staff: Staff, edit db: State, edit tx: Tx, manager_id: Str) -> List<Text> {
  guests = tx.members.list().items.filter(member => {
    inviter_id = db.inviters.get(member.id)
    member.invited and (inviter_id is none or inviter_id == manager_id)
  })

  guest_names = guests.map(guest => db.name_of(guest.id))
  for guest in guests { withdraw_invitation(staff, edit db, edit tx, guest.id) }

  guest_names
}
