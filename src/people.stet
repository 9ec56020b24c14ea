// What secretaries and measurers do to other people's accounts. Each can change those of a lower
// rank, and measurers can also demote or disable each other. Nobody can change their own, so a
// measurer is always left.
//
// Nothing here sets a password or an address, since whoever can do that can sign in as anyone, and
// read what's private to them. People choose their own passwords, by a link that's mailed to them.
import calls
import server/backend { After, Staff, Tx }
import server/members
import server/password_reset
import ./access
import ./account
import ./account { UserName }
import ./account_mail
import ./roles
import ./roles { Role }
import ./state { database, State }

// If the role went to whoever joined first, a stranger could take over a new server. If no measurer
// can sign in, a new ADMIN_EMAIL adds another, who can then disable the old ones.
pub fn add_first_measurer() {
  members.add_admin_from_env_with(
    "ADMIN_EMAIL",
    "ADMIN_PASSWORD",
    database,
    Role.measurer.rank,
    (draft, measurer) => { draft.state.names.insert(measurer.id, "The measurer") },
  )
}

pub data Person {
  key id: Text,
  name: Text,
  email: Text,
  role: Role,
  is_invited: Bool,
  invited_by: Text?,  // only until they accept
  is_disabled: Bool,
  may_change: Bool,
}

export query list(staff: Staff) -> List<Person> {
  db = database.state()
  database.members().list().items.map(member => Person {
    id: member.id,
    name: account.name_of(db, member.id),
    email: member.name,
    role: roles.with_rank(member.role),
    is_invited: member.invited,
    invited_by: db.senders.get(member.id).map(id => account.name_of(db, id)),
    is_disabled: member.disabled,
    may_change: access.may_change_account(staff, member),
  })
}

// Adds a member, and mails them a link. Until they've used it, inviting them again sends a new one.
// Checking the mail settings needs a port, which a transaction can't use. So this returns `After`,
// and Invitation's `save` is the transaction.
export mutation invite(_: Staff, name: UserName, email: Text, role: Role) -> After<Invitation, ()> {
  account_mail.check_can_send()
  After(Invitation { name, email, role })
}

data Invitation { name: UserName, email: Text, role: Role }

Invitation is backend.Change {
  fn save(self, staff: Staff, edit db: State, edit tx: Tx) {
    access.check_may_invite(staff, @role)
    member = password_reset.invite(edit tx, @email, members.as_staff(staff), database)
    members.set_role(edit tx, member.id, @role.rank, members.as_staff(staff), database)
    db.names.put(member.id, @name)
    db.senders.put(member.id, tx.user_id)
  }
}

// Removes someone who hasn't accepted, which ends their link and frees their address.
export mutation withdraw(staff: Staff, edit db: State, edit tx: Tx, id: Text) {
  end_invitation(staff, edit db, edit tx, id)
}

fn end_invitation(staff: Staff, edit db: State, edit tx: Tx, id: Str) {
  members.withdraw_invitation(edit tx, id, members.as_staff(staff), database)
  db.names.remove(id)
  db.senders.remove(id)
}

// The role of each person who has yet to accept this sender's invitation, by their id.
fn invitations_from(db: State, tx: Tx, sender_id: Str) -> Map<Text, Role> {
  var invitations = Map<Text, Role>()
  for (id, sent_by) in db.senders.all().to_list() {
    if sent_by != sender_id { continue }
    invitee = tx.members.get(id) else panic("a sender is forgotten along with their invitee")
    if invitee.invited { invitations[id] = roles.with_rank(invitee.role) }
  }

  invitations
}

// Someone who is in already is left alone, so that a list that's out of date can't demote them.
export mutation let_in(staff: Staff, edit _db: State, edit tx: Tx, id: Text) {
  person = tx.members.get(id) else fail calls.not_found("That account has been removed.")
  if person.role >= Role.member.rank { return }
  members.set_role(edit tx, id, Role.member.rank, members.as_staff(staff), database)
}

export mutation set_role(staff: Staff, edit db: State, edit tx: Tx, id: Text, role: Role) {
  access.check_may_give_roles(staff)
  members.set_role(edit tx, id, role.rank, members.as_staff(staff), database)
  for invitee_id, invited_as in invitations_from(db, tx, id) {
    if role.rank < invited_as.invited_by().rank {
      end_invitation(staff, edit db, edit tx, invitee_id)
    }
  }
}

// For someone who has left. They're signed out and can't sign in, and their rows stay.
export mutation set_disabled(
  staff: Staff,
  edit db: State,
  edit tx: Tx,
  id: Text,
  is_disabled: Bool,
) {
  if is_disabled {
    members.disable(edit tx, id, members.as_staff(staff), database)
    for invitee_id, _ in invitations_from(db, tx, id) {
      end_invitation(staff, edit db, edit tx, invitee_id)
    }
  } else {
    members.enable(edit tx, id, members.as_staff(staff), database)
  }
}
