// Invitations that haven't been accepted. Each belongs to whoever sent its latest link.
import server/backend { Staff, Tx }
import server/members
import server/password_reset
import ./names
import ./roles { Role }
import ./state { database, State, UserName }

pub fn send(staff: Staff, edit db: State, edit tx: Tx, name: UserName, email: Str, role: Role) {
  member = password_reset.invite(edit tx, email, members.as_staff(staff), database)
  members.set_role(edit tx, member.id, role.rank(), members.as_staff(staff), database)
  names.set(edit db, member.id, name)
  db.inviters.put(member.id, tx.user_id)
}

// Removes someone who hasn't accepted, which ends their link and frees their address and name.
pub fn withdraw(staff: Staff, edit db: State, edit tx: Tx, invitee_id: Str) {
  members.withdraw_invitation(edit tx, invitee_id, members.as_staff(staff), database)
  db.names.remove(invitee_id)
  db.inviters.remove(invitee_id)
}

// For someone who is disabled or demoted, and could otherwise come back by a link of their own.
pub fn withdraw_all_from(staff: Staff, edit db: State, edit tx: Tx, sender_id: Str) {
  for id in db.inviters.all_with_key(it => it.sender, sender_id).keys() {
    invariant every other: Text {
      db.names.row(other) is none or db.names.row(other) == (old db).names.row(other)
    }

    if tx.members.get(id)?.invited == true { withdraw(staff, edit db, edit tx, id) }
  }
}
