// Handing a sweep to a colleague, who carries on with the same list.
import calls
import server/backend { Tx, User }
import ./access
import ./account
import ./hunts
import ./name_keys { sort_key }
import ./place { Note }
import ./signatures
import ./state { database, State }
import ./summaries
import ./sweep { Handover, Party, Sweep }
import ./sweeps

pub data Colleague { key id: Text, name: Text }

// In order of name. Attendants see this, and a member's own `name` is their email address.
export query colleagues(user: User) -> List<Colleague> {
  others = database.members().list().items.filter(member => access.is_colleague(user.id, member))
  named = others.map(it => Colleague { id: it.id, name: account.name_of(database.state(), it.id) })
  named.sorted_by(colleague => sort_key(colleague.name))
}

// `handovers` tells this one from an earlier handover of the same sweep.
pub data Notice { sweep_id: Text, handovers: Int, giver: Text, place: Text }

// The handover that gave the caller the sweep that they hold, if one did.
export query to_me(user: User, db: State) -> Notice? {
  (id, sweep) = try hunts.sweep_by(db, user.id)
  handover = try summaries.latest_handover(db, id, sweep)
  Notice {
    sweep_id: id,
    handovers: sweep.handovers,
    giver: handover.giver,
    place: summaries.place(db, sweep.place_id).name,
  }
}

// The sweep keeps its `started_at`, since part of the place was searched that early.
export mutation make(edit db: State, edit tx: Tx, id: Text, colleague_id: Text, note: Note) {
  // No place is left with someone who can't sign in to finish it.
  claim if succeeds {
    (old tx).members.get(colleague_id) is some(it) and not it.invited and not it.disabled
  }

  sweep = access.own_sweep(db, tx.user_id, id)
  sweeps.check_is_underway(sweep)
  check_can_take(db, tx, colleague_id)

  giver = Party { id: tx.user_id, signature: signatures.sign(edit db, tx.user_id, sweep.place_id) }
  signature = signatures.sign(edit db, colleague_id, sweep.place_id)
  taker = Party { id: colleague_id, signature }
  handovers = sweep.handovers + 1
  db.handovers.insert((id, handovers), Handover { giver, taker, at: tx.now, note })
  db.sweeps.put(id, Sweep { ..sweep, searcher_id: colleague_id, signature, handovers })
}

fn check_can_take(db: State, tx: Tx, colleague_id: Str) {
  is_colleague = tx.members.get(colleague_id) is some(it) and access.is_colleague(tx.user_id, it)
  if not is_colleague {
    fail calls.invalid("Choose someone else who has joined and isn't disabled.")
  }

  if hunts.sweep_by(db, colleague_id) is some((_, theirs)) {
    place = access.place(db, theirs.place_id).details.name
    fail calls.invalid("{account.name_of(db, colleague_id)} is already searching {place}.")
  }
}
