import calls { Edit, ExportCall }
import tasks
import test_tabs { css, open_tab }
import server/scenarios { TestClient, anonymous, checkpoint, wait }
import ./account { joined, mailed_code, signed_in }
import ./main { play }
import ./people
import ./reset
import ./roles { Role }
import ./woods { Habit, Species, retype }

// Returns someone whom the first foreman has invited, and their account's id.
pub fn invited(name: Str, role: Role = :joiner) -> (TestClient, Text) {
  (admin, since) = (signed_in("admin"), checkpoint())
  admin.send(Server.people.invite(name, "{name.lower_ascii()}@example.com", role))
  anonymous().send(Server.reset.set_password(mailed_code(name, since), "a-password"))
  (signed_in(name), id_of(admin, name))
}

fn id_of(staff: TestClient, name: Str) -> Text {
  everyone = staff.send(Server.people.list())
  copy (everyone.first_where(it => it.email == "{name.lower_ascii()}@example.com")
    else panic("not listed")).id
}

test "a foreman invites another, demotes them, and disables them" with scenarios, test_tabs {
  play(() => {
    (office, since) = (signed_in("admin").open_tab("/"), checkpoint())
    office.click("People")
    office.type("Their name", "ann")
    office.type("Their email", "ann@example.com")
    office.type("Their role", "foreman")
    office.click("Invite")
    anonymous().send(Server.reset.set_password(mailed_code("ann", since), "a-password"))

    ann = signed_in("ann")
    expect ann.send(Server.people.list()).size == 2
    office.click("Make ann@example.com joiner")
    expect ann.send(Server.people.list()) fails e and e.kind is :forbidden
    office.click("Disable ann@example.com")
    expect ann.send(Server.people.list()) fails e and e.kind is :signed_out
  })
}

test "a joiner can't invite anyone, give a role, or disable an account" with scenarios {
  play(() => {
    ((ann, ann_id), (_, bo_id)) = (invited("ann"), invited("bo"))
    inviting = Server.people.invite("cy", "cy@example.com", :joiner)
    expect ann.send(inviting) fails e and e.kind is :forbidden
    expect ann.send(Server.people.set_role(ann_id, :foreman)) fails e and e.kind is :forbidden
    expect ann.send(Server.people.set_disabled(bo_id, true)) fails e and e.kind is :forbidden
  })
}

test "a foreman can disable another, even the first, but not themselves" with scenarios {
  play(() => {
    ((ann, ann_id), first) = (invited("ann", :foreman), signed_in("admin"))
    ann.send(Server.people.set_disabled(id_of(ann, "admin"), true))
    expect first.send(Server.people.list()) fails e and e.kind is :signed_out
    expect ann.send(Server.people.set_disabled(ann_id, true)) fails e and e.kind is :forbidden
  })
}

test "a foreman's invitations stay open when they leave, until they're deleted"
    with scenarios, test_tabs {
  play(() => {
    (foreman, (ann, ann_id), since) = (signed_in("admin"), invited("ann", :foreman), checkpoint())
    for name in ["raj", "bob"] {
      ann.send(Server.people.invite(name, "{name}@example.com", :joiner))
    }

    (rajs_link, bobs_link) = (mailed_code("raj", since), mailed_code("bob", since))
    foreman.send(Server.people.set_disabled(ann_id, true))
    tab = foreman.open_tab("/people")
    expect tab.texts(css("li small")).filter(line => line.ends_with(", invited")).sorted()
      == ["bob@example.com · joiner, invited", "raj@example.com · joiner, invited"]
    tab.click("Delete bob@example.com")

    anonymous().send(Server.reset.set_password(rajs_link, "a-password"))
    expect signed_in("raj").send(Server.account.me()).name == "raj"
    expect anonymous().send(Server.reset.set_password(bobs_link, "a-password")) fails _
    expect anonymous()
        .send(Server.account.join("bob", "bob@example.com", "a-password", none)) fails e
      and e.message == "You need an invitation to join."
  })
}

// ## Names

fn renaming(client: TestClient, name: UserName) -> ExportCall<UserName> {
  Server.account.rename(Edit.of(client.send(Server.account.me()).name, name))
}

test "Tom can't become Ann, even once she has left, but can change how his own name is written"
    with scenarios {
  play(() => {
    (tom, (_, ann_id)) = (joined("tom"), invited("ann"))
    signed_in("admin").send(Server.people.set_disabled(ann_id, each(false, true)))
    expect tom.send(renaming(tom, " ANN ")) fails e and e.kind is :invalid
    _ = tom.send(renaming(tom, "TOM"))
    expect tom.send(Server.account.me()).name == "TOM"
  })
}

const taken = "Someone else has that name. Add a surname or an initial."
const reversed = "That name has a hidden character that can draw its letters backward, so it could read as someone else's. Type it again without pasting."

test "nobody is given a name that would read as someone else's" with scenarios {
  play(() => {
    (foreman, tom, _) = (signed_in("admin"), joined("Tom"), joined("Ann"))
    foreman.send(Server.people.invite("O'Neil", "oneil@example.com", :joiner))
    refusals: List<(UserName, Text)> = [
      ("O\u{2bc}Neil", taken),
      ("Ann\u{2800}", taken),
      ("Ann\u{0}", taken),
      ("Ann\u{7f}", taken),
      ("\u{202e}nnA\u{202c}", reversed),
      ("Tom\u{202d}", reversed),
    ]

    for (name, reason) in refusals {
      expect tom.send(renaming(tom, name)) fails e and e.message == reason
      expect foreman.send(Server.people.invite(name, "new@example.com", :joiner)) fails e
        and e.message == reason
    }

    name: UserName = each("\u{410}nn", "محمد")  // The first has a Cyrillic A.
    expect tom.send(renaming(tom, name)) == name
  })
}

test "a name that can't be seen is accepted once, and one that's a space isn't"
    with scenarios, test_tabs {
  play(() => {
    (tom, ann) = (joined("tom"), joined("ann"))
    expect tom.send(renaming(tom, "\u{2800}")) == "\u{2800}"
    expect ann.send(renaming(ann, "\u{1}")) fails e and e.message == taken
    tab = ann.open_tab("/account")
    tab.type("Your name", " ")
    tab.click("Change name")
    expect tab.is_visible("Enter a name of up to 100 characters.")
  })
}

test "an invitation under someone else's name sends no mail, but one can be sent again"
    with scenarios {
  play(() => {
    (foreman, _) = (signed_in("admin"), joined("ann"))
    inviting_raj = Server.people.invite("Raj", "raj@example.com", :joiner)
    first = checkpoint()
    foreman.send(inviting_raj)
    first_link = mailed_code("raj", first)

    second = checkpoint()
    for email in ["new@example.com", "raj@example.com"] {
      expect foreman.send(Server.people.invite("ann", email, :joiner)) fails e
        and e.kind is :invalid
    }

    wait(1m)
    expect second.outgoing_calls("MAIL new@example.com").is_empty()
      and second.outgoing_calls("MAIL raj@example.com").is_empty()
    expect foreman.send(Server.people.list()).size == 3

    foreman.send(inviting_raj)
    link = mailed_code("raj", second)
    expect link != first_link
    anonymous().send(Server.reset.set_password(link, "a-password"))
  })
}

test "the forms say that a name is taken" with scenarios, test_tabs {
  play(() => {
    (tab, _) = (signed_in("admin").open_tab("/people"), joined("ann"))
    refusal = "Someone else has that name. Add a surname or an initial."
    tab.type("Their name", "Ann")
    tab.type("Their email", "new@example.com")
    tab.click("Invite")
    expect tab.texts(css(".field-error")) == [refusal]
    tab.visit("/account")
    tab.type("Your name", "Ann")
    tab.click("Change name")
    expect tab.texts(css(".form-error")) == [refusal]
  })
}

test "of two people who take one name at once, one gets it" with scenarios {
  play(() => {
    joiners = [joined("tom"), joined("ann")]
    renamings = joiners.map(joiner => renaming(joiner, "Sam"))
    replies = simulate(only: [], () => tasks.map_index(2, i => joiners[i].post_call(renamings[i])))
    has_it = joiners.map(joiner => joiner.send(Server.account.me()).name == "Sam")
    expect has_it.count(it => it) == 1 and replies.map(reply => reply.status() < 300) == has_it
  })
}

test "people who already share a name keep it, but can't return to it" {
  var db = State {}
  for id in ["first", "second"] { db.names.put(id, "Ann") }
  account.set_name(edit db, "second", each("Ann", "ANN"))
  account.set_name(edit db, "second", "Ann B")
  expect account.set_name(edit db, "second", "Ann") fails _
}

test "someone whose name was saved with an override keeps it, but can't choose another such" {
  var db = State {}
  db.names.put("tom", "\u{202e}moT")
  account.set_name(edit db, "tom", "\u{202e}moT")
  expect account.set_name(edit db, "tom", "\u{202e}MOT") fails _
}

// Tom and Ann rename themselves, and the foreman invites the others, who never accept.
type Who = tom | ann | raj | bo

// Names are compared as woods are, so these people are named after trees.
type Naming = give(Who, Species, Habit) | withdraw_raj | disable_bo
type Namings = List<Naming> where it.size <= 12

test "a name is refused just when someone else has it, however it's typed" (namings: Namings)
    with scenarios {
  set_time_limit(2m)
  play(() => {
    (foreman, tom, ann) = (signed_in("admin"), joined("tom"), joined("ann"))
    var held = Map<Who, Species>(), is_bo_disabled = false
    for naming in namings {
      match naming {
        :give(who, species, habit) => {
          if who is :bo and is_bo_disabled { continue }
          name: UserName = retype(species.spelling, habit)
          is_taken = held.any((other, theirs) => other != who and theirs == species)
          reply = match who {
            :tom => tom.post_call(renaming(tom, name))
            :ann => ann.post_call(renaming(ann, name))
            :raj | :bo =>
              foreman.post_call(Server.people.invite(name, "{who.name}@example.com", :joiner))
          }

          expect (reply.status() < 300) == not is_taken and reply.status() < 500
          if not is_taken { held[who] = species }
        }
        :withdraw_raj => if held.swap_remove(:raj) is not none {
          foreman.send(Server.people.withdraw(id_of(foreman, "raj")))
        }
        :disable_bo => if held.has(:bo) {
          foreman.send(Server.people.set_disabled(id_of(foreman, "bo"), true))
          is_bo_disabled = true
        }
      }
    }
  })
}
