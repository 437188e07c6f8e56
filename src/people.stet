// What editors do to other people's accounts. They can demote or disable each other, but nobody can
// change their own, so an editor is always left.
//
// Nothing here sets a password or an address, since whoever can do that can sign in as anyone, and
// read what's private to them. People choose their own passwords, by a link that's mailed to them.
import calls
import json { Json }
import server/backend { After, Staff, Tx }
import server/members { Member }
import server/password_reset
import ../share/overtaken { overtaken }
import ./account
import ./account { UserName }
import ./account_mail
import ./roles
import ./roles { Role }
import ./state { database, State }

// If the role went to whoever joined first, a stranger could take over a new server. If no editor
// can sign in, a new ADMIN_EMAIL adds another, who can then disable the old ones.
pub fn add_first_editor() {
  members.add_admin_from_env_with(
    "ADMIN_EMAIL",
    "ADMIN_PASSWORD",
    database,
    Role.editor.rank(),
    (draft, editor) => { draft.state.names.insert(editor.id, "Editor") },
  )
}

pub data Person {
  key id: Text,
  name: Text,
  email: Text,
  role: Role,
  is_invited: Bool,
  is_disabled: Bool,
  may_change: Bool,
  access_revision: Int,
}

// A press passes its person's `access_revision` as `seen`. An invitation may be to someone who
// isn't listed, so it passes the `roster_revision`. state.stet explains both.
pub data Roster { people: List<Person>, roster_revision: Int }

// Open tabs know them by their first name.
pub Person is Json { access_revision as "last_change" }
pub Roster is Json { roster_revision as "last_change" }

export query list(staff: Staff) -> Roster {
  db = database.state()  // This comes first, so that its numbers are never ahead of the members.
  people = database.members().list().items.map(member => Person {
    id: member.id,
    name: account.name_of(db, member.id),
    email: member.name,
    role: roles.with_rank(member.role),
    is_invited: member.invited,
    is_disabled: member.disabled,
    may_change: member.id != staff.id,
    access_revision: db.access_revision(staff, member.name),
  })

  Roster { people, roster_revision: db.roster_revision(staff) }
}

// Adds a member, and mails them a link. Until they've used it, inviting them again sends a new one.
// Checking the mail settings needs a port, which a transaction can't use. So this returns `After`,
// and Invitation's `save` is the transaction.
export mutation invite(
  _: Staff,
  seen: Int,
  name: UserName,
  email: Text,
  role: Role,
) -> After<Invitation, ()> {
  account_mail.check_can_send()
  After(Invitation { seen, name, email, role })
}

data Invitation { seen: Int, name: UserName, email: Text, role: Role }

Invitation is backend.Change {
  fn save(self, staff: Staff, edit db: State, edit tx: Tx) {
    check_unchanged(staff, db, @email, @seen)
    member = password_reset.invite(edit tx, @email, members.as_staff(staff), database)
    set_role(staff, edit db, edit tx, member.id, @seen, @role)
    db.names.put(member.id, @name)
    db.set_sender(staff, member.id)
  }
}

// Removes someone who hasn't accepted, which ends their link and frees their address.
export mutation withdraw(staff: Staff, edit db: State, edit tx: Tx, id: Text) {
  cancel_invitation(staff, edit db, edit tx, member_with(tx, id))
}

fn cancel_invitation(staff: Staff, edit db: State, edit tx: Tx, member: Member) {
  members.withdraw_invitation(edit tx, member.id, members.as_staff(staff), database)
  db.names.remove(member.id)
  db.forget_sender(staff, member.id)
  db.revise_access(staff, member.name)
}

// Otherwise an editor who has lost her place could come back by inviting another address of hers.
fn cancel_invitations_from(staff: Staff, edit db: State, edit tx: Tx, sender_id: Str) {
  for id in db.invited_by(staff, sender_id) {
    member = tx.members.get(id) else continue
    if member.invited { cancel_invitation(staff, edit db, edit tx, member) }
  }
}

export mutation set_role(
  staff: Staff,
  edit db: State,
  edit tx: Tx,
  id: Text,
  seen: Int,
  role: Role,
) {
  member = member_with(tx, id)
  check_unchanged(staff, db, member.name, seen)
  members.set_role(edit tx, id, role.rank(), members.as_staff(staff), database)
  if member.role != role.rank() { db.revise_access(staff, member.name) }
  if role is not :editor { cancel_invitations_from(staff, edit db, edit tx, id) }
}

// For someone who has left. They're signed out and can't sign in, and their rows stay.
export mutation set_disabled(
  staff: Staff,
  edit db: State,
  edit tx: Tx,
  id: Text,
  seen: Int,
  is_disabled: Bool,
) {
  member = member_with(tx, id)
  check_unchanged(staff, db, member.name, seen)
  if member.disabled != is_disabled { db.revise_access(staff, member.name) }
  if is_disabled {
    members.disable(edit tx, id, members.as_staff(staff), database)
    cancel_invitations_from(staff, edit db, edit tx, id)
  } else {
    members.enable(edit tx, id, members.as_staff(staff), database)
  }
}

fn member_with(tx: Tx, id: Str) -> Member {
  tx.members.get(id) else fail calls.not_found("That account has been removed.")
}

// A press that the network held up mustn't undo a later decision, even one that has been undone.
fn check_unchanged(staff: Staff, db: State, email: Str, seen: Int) {
  if db.access_revision(staff, email) > seen { fail calls.invalid(overtaken) }
}

// Only an editor can change a name, so that no checker can take a colleague's once they're let in.
export mutation rename(_: Staff, edit db: State, id: Text, name: UserName) {
  if not db.names.has(id) { fail calls.not_found("That account has been removed.") }
  db.names.put(id, name)
}
