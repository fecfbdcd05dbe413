// Proves that what an attendant reads doesn't depend on whose an item is. Nothing calls this code.
import extra/data_table { Query }
import server/backend { User }
import ./access
import ./board
import ./desk
import ./item { Owner }
import ./items
import ./register
import ./roles
import ./state { State }
import ./sweep_lists

// Each query about items that an attendant may call. Add a case for any new one.
pub type Question = board | alerts | item(number: Int) | register(Query) | sweep(id: Text)

type Reply =
  | board(board.Board)
  | alerts(List<desk.Alert>)
  | item(items.ItemPage)
  | register(data_table.ServerPage<register.Listing>)
  | sweep(sweep_lists.SweepPage)

type Outcome<E> = replied(Reply) | refused(E)

fn reply(db: State, user: User, question: Question) -> Reply {
  match question {
    :board => :board(board.current(user, db))
    :alerts => :alerts(desk.alerts(user, db))
    :item(number) => :item(items.one(user, db, number))
    :register(query) => :register(register.page(user, db, query))
    :sweep(id) => :sweep(sweep_lists.one(user, db, id))
  }
}

fn outcome<E>(ask: fn() -> Reply fails E) -> Outcome<E> {
  :replied(ask() catch refusal { return :refused(refusal) })
}

// Giving any item another owner makes no difference to an attendant's reply, or to their refusal.
pub fn owner_changes_no_reply(
  edit db: State,
  user: User,
  question: Question,
  number: Int,
  other_owner: Owner,
) -> ProofOnly<Bool> fails nothing {
  claim result

  if roles.with_rank(user.role) is not :attendant { return proof_only(true) }
  before = outcome(() => reply(db, user, question))
  db.owners.put(number, access.for_clerks(other_owner))
  after = outcome(() => reply(db, user, question))

  // The proof is quicker one query at a time.
  prove identical(before, after) by { cases question }
  proof_only(identical(before, after))
}
