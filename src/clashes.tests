// The saw screen warns a joiner whose cut could be refused if the others confirm theirs first.
import calls { Edit }
import test_tabs { BrowserTab, css }
import server/scenarios { becomes_true, wait }
import ./account { joined, signed_in }
import ./boards { reserve }
import ./helpers { add_chapel_leg, chapel, enter_jobs, leg, nave }
import ./history { undo_latest }
import ./interruptions { going_on, set_rails }
import ./jobs { close_job, reopen_job }
import ./main { play }
import ./parts { job_of, pew_ends, rails }
import ./rack { list_boards }
import ./sawing { cut_board, share_board, take_to_saw }

with scenarios

fn board_warning(joiners: Str) -> Text {
  "Check before you saw. B1 is also at the saw with {joiners}. Agree who keeps it."
}

fn piece_warning(piece: Str, joiners: Str) -> Text {
  "Check before you saw. {piece} is also at the saw with {joiners}, and the job doesn't need them all. Agree whose board goes back uncut."
}

fn expect_alerts(tab: BrowserTab, alerts: List<Text>) {
  _ = becomes_true(5s, () => tab.texts(css(".alert")) == alerts)
  expect tab.texts(css(".alert")) == alerts
}

test "two joiners who have one board are warned, until one puts it back or confirms"
    with test_tabs {
  play(() => {
    (foreman, ann, bob) = (signed_in("admin"), joined("Ann"), joined("Bob"))
    _ = list_boards(foreman, "1000")
    enter_jobs(foreman, [leg], [pew_ends(1)])
    _ = take_to_saw(ann, nave, 1)
    close_job(foreman, nave)
    _ = take_to_saw(bob, chapel, 1)
    (anns, bobs) = (ann.open_tab("/saw"), bob.open_tab("/saw"))
    expect_alerts(bobs, [])
    expect anns.count(css(".alert.warning")) == 0

    reopen_job(foreman, nave)
    expect_alerts(anns, [board_warning("Bob")])
    expect_alerts(bobs, [board_warning("Ann")])
    expect bobs.is_enabled("Confirm the cut")
    if each(true, false) {
      bobs.click("Put it back uncut")
      expect_alerts(anns, [])
    } else {
      anns.click("Confirm the cut")
      expect anns.is_visible("B1 is cut. 97 mm is scrap.")
      expect_alerts(bobs, [
        "Don't make this cut. Ann has shortened B1 to 97 mm since this plan was shown. If you've sawn it already, tell the foreman.",
      ])
    }
  })
}

test "a joiner's undo that puts two others on one board warns both, in full on a phone"
    with test_tabs {
  play(() => {
    (foreman, ann, bob, tom) = (signed_in("admin"), joined("Ann"), joined("Bob"), joined("Tom"))
    _ = list_boards(foreman, "1000, 1100")
    enter_jobs(foreman, [], [pew_ends(1)])
    _ = take_to_saw(ann, nave, 1)
    reserve(foreman, 1)
    cut_board(tom, nave, 2)
    reserve(foreman, 1, false)
    add_chapel_leg(foreman)
    _ = take_to_saw(bob, chapel, 1)
    undo_latest(tom, 2)
    for (joiner, other) in [(ann, "Bob"), (bob, "Ann")] {
      tab = joiner.open_tab("/saw")
      tab.resize(390, 800)
      expect_alerts(tab, [board_warning(other)])
      expect not tab.overflows_horizontally(css("html"))
      expect not tab.overflows_horizontally(css(".alert"))
    }
  })
}

test "the longest name doesn't push the warning off a phone" with test_tabs {
  play(() => {
    (foreman, ann) = (signed_in("admin"), joined("Ann"))
    _ = foreman.send(Server.account.rename(Edit.of("Foreman", "W".repeat(100))))
    _ = list_boards(foreman, "4000")
    _ = share_board(foreman, [copy ann, copy foreman], 500)
    tab = ann.open_tab("/saw")
    tab.resize(390, 800)
    expect not tab.overflows_horizontally(css(".alert"))
  })
}

test "the warning names everyone else whose cut of the board isn't refused" with test_tabs {
  play(() => {
    foreman = signed_in("admin")
    _ = list_boards(foreman, "4000")
    joiners = ["Ann", "Bob", "Cy", "Di"].map(name => joined(name))
    _ = share_board(foreman, joiners, 500)
    close_job(foreman, 3)
    expect_alerts(joiners[0].open_tab("/saw"), [board_warning("Bob and Di")])
  })
}

test "if a refused cut is allowed again after its piece has gone to another joiner, both are warned"
    with test_tabs {
  play(() => {
    (foreman, tom, ann) = (signed_in("admin"), joined("tom"), joined("ann"))
    _ = list_boards(foreman, "1500, 4000")
    job = job_of(foreman, [rails(900)])
    _ = take_to_saw(tom, job, 1)
    reserve(foreman, 1)
    _ = take_to_saw(ann, job, 2)
    (toms, anns) = (tom.open_tab("/saw"), ann.open_tab("/saw"))
    expect anns.count(css(".alert")) == 0

    reserve(foreman, 1, false)
    wait(5s)
    expect toms.screen().contains("Rail is also at the saw with ann")
    expect anns.screen().contains("Rail is also at the saw with tom")

    // Tom may have sawn his already, so he can still confirm it.
    toms.click("Confirm the cut")
    expect becomes_true(5s, () => anns.has_text(css(".alert"), "Don't make this cut."))
  })
}

test "if the foreman lowers a count while two joiners are sawing, both are warned until one gives way"
    with test_tabs {
  play(() => {
    (foreman, tom, ann) = (signed_in("admin"), joined("tom"), joined("ann"))
    _ = list_boards(foreman, "2x1000, 500")
    job = job_of(foreman, [rails(900, 2), rails(400)])
    _ = (take_to_saw(tom, job, 1), take_to_saw(ann, job, 2), take_to_saw(foreman, job, 3))
    _ = set_rails(foreman, job, 900, 1)
    (toms, anns) = (tom.open_tab("/saw"), ann.open_tab("/saw"))
    expect toms.screen().contains("Rail is also at the saw with ann, and")
    expect foreman.open_tab("/saw").count(css(".alert")) == 0

    anns.click("Put it back uncut")
    expect becomes_true(5s, () => toms.count(css(".alert")) == 0)
  })
}

test "joiners who share both a board and a piece get both warnings" with test_tabs {
  play(() => {
    (foreman, ann, bob) = (signed_in("admin"), joined("Ann"), joined("Bob"))
    _ = list_boards(foreman, "2400")
    job = job_of(foreman, [rails(900, 2)])
    _ = take_to_saw(ann, job, 1)
    _ = set_rails(foreman, job, 900, 1)
    _ = take_to_saw(bob, job, 1)
    _ = set_rails(foreman, job, 900, 2)
    expect_alerts(ann.open_tab("/saw"), [board_warning("Bob"), piece_warning("Rail", "Bob")])
  })
}

test "a joiner is warned of a piece on a refused cut that a third joiner's would allow again"
    with test_tabs {
  play(() => {
    (foreman, ann, bob, tom) = (signed_in("admin"), joined("Ann"), joined("Bob"), joined("Tom"))
    _ = list_boards(foreman, "2400")
    enter_jobs(foreman, [leg], [pew_ends(1)])
    cut_board(tom, nave, 1)
    anns_ticket = take_to_saw(ann, chapel, 1)
    _ = going_on(accepted => undo_latest(foreman, 1, accepted))
    _ = list_boards(foreman, "500")
    bobs_ticket = take_to_saw(bob, chapel, 2)
    bobs = bob.open_tab("/saw")
    expect_alerts(bobs, [])

    // This will leave B1 as Ann took it.
    toms_ticket = take_to_saw(tom, nave, 1)
    expect_alerts(bobs, [piece_warning("Leg", "Ann")])
    expect_alerts(tom.open_tab("/saw"), [])

    tom.send(Server.sawing.confirm(toms_ticket))
    ann.send(Server.sawing.confirm(anns_ticket))
    expect bob.send(Server.sawing.confirm(bobs_ticket)) fails e
      and e.message == "The job no longer needs that many of Leg."
  })
}
