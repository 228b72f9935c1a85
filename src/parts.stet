// A job's cutting list. A part is one line of it, such as "six seats, each 3600 mm".
import calls { Edit, Seen }
import server/backend { Staff, Tx, User }
import ../share/timber { Length, Stock }
import ./access
import ./interruptions
import ./state { Part, Quantity, State, Title }
import ./woods

// Every plan is worked out afresh when anything changes, so a job's size has a limit.
const max_pieces_in_job = 2_000

// What the foreman types.
pub data Order { name: Title, stock: Stock, length: Length, quantity: Quantity = 1, is_seat: Bool }

pub data ListedPart { key id: Text, order: Order, cut_count: Int }

fn Order.new(part: Part) -> Order {
  Order {
    name: part.name,
    stock: part.stock,
    length: part.length,
    quantity: part.quantity,
    is_seat: part.is_seat,
  }
}

fn Order.for_job(self, db: State, job: Int) -> Part {
  Part {
    job,
    name: @name,
    stock: woods.as_known(db, @stock),
    length: @length,
    quantity: @quantity,
    is_seat: @is_seat,
  }
}

fn ListedPart.new(id: Str, part: Part) -> ListedPart {
  ListedPart { id, order: Order(part), cut_count: part.cut_count }
}

export query of_job(_: User, db: State, job: Int) -> List<ListedPart> {
  _ = access.job(db, job)
  cutting_list(db, job)
}

pub fn cutting_list(db: State, job: Int) -> List<ListedPart> {
  db.parts.all_with_key(it => it.job, job).map(row => ListedPart(row.key(), row.value()))
}

export mutation add(_: Staff, edit db: State, edit tx: Tx, job: Int, order: Order) {
  _ = access.open_job(db, job)
  check_room_for(db, job, order.quantity)
  part = order.for_job(db, job)
  db.parts.insert(tx.new_id(), part)
}

export mutation update(
  _: Staff,
  edit db: State,
  id: Text,
  change: Edit<Order>,
  accepted: Text? = none,
) -> Order {
  claim if succeeds { interruptions.is_made_knowingly(old db, db, accepted) }

  before = copy db
  part = access.part(db, id)
  _ = access.open_job(db, part.job)
  changed = change.over(Order(part)).for_job(db, part.job)
  check_room_for(db, part.job, changed.quantity - part.quantity)
  check_matches_what_was_cut(part, changed)
  db.parts.put(id, Part { ..changed, cut_count: part.cut_count })
  interruptions.check(before, db, accepted)
  Order(changed)
}

export mutation remove(_: Staff, edit db: State, seen: Seen<ListedPart>, accepted: Text? = none) {
  claim if succeeds { interruptions.is_made_knowingly(old db, db, accepted) }

  before = copy db
  id = seen.value.id
  part = access.part(db, id)
  _ = access.open_job(db, part.job)
  seen.check_unchanged(ListedPart(id, part))
  if part.cut_count > 0 {
    fail calls.invalid("Some of those have been cut. To cut no more, lower how many are needed.")
  }

  db.parts.remove(id)
  interruptions.check(before, db, accepted)
}

fn check_matches_what_was_cut(part: Part, changed: Part) {
  if part.cut_count == 0 { return }
  if (changed.stock, changed.length, changed.is_seat) != (part.stock, part.length, part.is_seat) {
    fail calls.invalid("Some of those have been cut, so only the name and number can change.")
  }

  if changed.quantity < part.cut_count {
    fail calls.invalid("{part.cut_count} have been cut already.", field: "quantity")
  }
}

fn check_room_for(db: State, job: Int, more_pieces: Int) {
  ordered = db.parts.all_with_key(it => it.job, job).values().sum(part => Int(part.quantity))
  if ordered + more_pieces > max_pieces_in_job {
    fail calls.invalid("A job can have up to {max_pieces_in_job} pieces. Put the rest in another.")
  }
}
