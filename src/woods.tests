// A plan compares woods exactly, so every form has to save one wood under one spelling.
import calls { Edit }
import unicode
import server/scenarios { TestClient }
import ../share/timber { Stock, Wood }
import ./account { signed_in }
import ./boards { Listing, board_now }
import ./main { play }
import ./parts { Order, first_part, job_of, rails }
import ./plans { plan_in_words }
import ./rack { ash, list_boards, oak }
import ./state { Board }
import ./buying

with scenarios

pub table Species | spelling: Str {
  white_oak       | "Weißeiche"
  french_oak      | "Chêne"
  unaccented      | "Chene"
  maple           | "Bird's-eye maple"
}

pub type Habit =
  | capitals
  | small_letters
  | separate_accents
  | extra_spaces
  | pasted
  | curly_quotes
  | accent_for_quote
  | braille_blanks
  | control_characters

pub table retype(name: Str, habit: Habit) -> Text {
  _ | :capitals           => unicode.upper(name)
  _ | :small_letters      => unicode.lower(name)
  _ | :separate_accents   => unicode.nfd(name)
  _ | :extra_spaces       => " {name.replace(" ", "\u{a0} ")} "
  _ | :pasted             => "\u{200e}{name} \u{200b}"
  _ | :curly_quotes       => name.replace("'", "’")
  _ | :accent_for_quote   => name.replace("'", "´")
  _ | :braille_blanks     => "{name.replace(" ", "\u{2800}")}\u{2800}"
  _ | :control_characters => "\u{1}{name}\u{9f}"
}

type Form = list_board | correct_board | add_piece | edit_piece

// Returns the wood as it was saved.
fn enter(foreman: TestClient, form: Form, wood: Wood) -> Wood {
  stock = Stock { ..oak, wood }
  order = Order { ..rails(900), stock }
  match form {
    :list_board => board_now(foreman, list_boards(foreman, "900", stock)[0]).stock.wood
    :correct_board => {
      number = list_boards(foreman, "900", ash)[0]
      listing = foreman.send(Server.boards.one(number)).listing
      change = Edit.of(listing, Listing { ..listing, stock })
      foreman.send(Server.boards.correct(number, change)).stock.wood
    }
    :add_piece => first_part(foreman, job_of(foreman, [order])).order.stock.wood
    :edit_piece => {
      part = first_part(foreman, job_of(foreman, [rails(900)]))
      foreman.send(Server.parts.update(part.id, Edit.of(part.order, order))).stock.wood
    }
  }
}

data Entry { species: Species, habits: (Habit, Habit), form: Form }
type Entries = List<Entry> where it.size <= 12

test "two entries are saved alike just when they name the same wood" (entries: Entries) {
  set_time_limit(2m)
  play(() => {
    foreman = signed_in("admin")
    var earlier = List<(Species, Wood)>()
    for Entry { species, habits, form } in entries {
      saved = enter(foreman, form, retype(retype(species.spelling, habits.0), habits.1))
      for (other, wood) in earlier { expect (saved == wood) == (species == other) }
      earlier.push((species, saved))
    }
  })
}

test "if a wood was saved under two spellings, a row that's edited keeps its own" {
  var db = State {}
  pair: (Wood, Wood) = each(("Weißeiche", "Weisseiche"), ("Bird's eye maple", "Bird‘s eye maple"))
  spellings = [Stock { ..oak, wood: pair.0 }, Stock { ..oak, wood: pair.1 }]
  for i, stock in spellings {
    db.boards.insert(i, Board { stock, length: 900, remainder: 900, place: "", is_reserved: false })
  }

  for stock in spellings { expect as_known(db, stock) == stock }
}

test "a rail that's typed with any apostrophe is planned in the board of that wood" {
  play(() => {
    foreman = signed_in("admin")
    _ = list_boards(foreman, "2400", Stock { ..oak, wood: "Bird's eye maple" })
    wood: Wood = "Bird{each("'", "`", "´", "ʼ", "‘", "’", "′")}s eye maple"
    job = job_of(foreman, [Order { ..rails(900), stock: Stock { ..oak, wood } }])
    expect first_part(foreman, job).order.stock.wood == "Bird's eye maple"
    expect plan_in_words(foreman, job) == ["B1: 900+3, keep 1497"]
    expect foreman.send(Server.buying.list()).is_empty()
  })
}

test "any wood that's typed just as it's saved keeps that spelling" (wood: Wood, habit: Habit) {
  var db = State {}
  spellings = [Stock { ..oak, wood: Wood.of(retype(wood, habit)) else wood }, Stock { ..oak, wood }]
  for i, stock in spellings {
    db.boards.insert(i, Board { stock, length: 900, remainder: 900, place: "", is_reserved: false })
  }

  for stock in spellings { expect as_known(db, stock) == stock }
}
