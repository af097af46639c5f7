import test_tabs { css, wait }
import ./design { Sketch }
import ./dish { Point }
import ./testing/fixtures { pond, pond_sketch, round_coil, small_coil, square_coil, wire_of }
import ./testing/links { code_of, pond_code, short_code_of, unsound_codes }
import ./testing/page {
  color_at, drag_through, heading, lay_loop_by_keys, open_draft, open_game, open_link,
  saved_progress, set_field, share, status, wire_used,
}
import ./testing/slow_models { half_turns, stay_together }

with test_tabs

const refused =
  "That link couldn't be opened. It's cut short or damaged, or its puzzle breaks the rules."

fn short_pond_code() -> Text { short_code_of(pond_sketch, square_coil) }

test "a link's puzzle opens on a bare spool, and plays like the ten without counting as one" {
  set_time_limit(120s)
  tab = open_link(pond_code())
  expect heading(tab) == "Pond" and wire_used(tab) == "0.0 of 50 cm" and not tab.is_visible(refused)
  expect tab.texts(css(".spool small")) == ["★ for 34 cm or less"]

  // These are on the square coil's four sides, and inside it.
  probes = [(-100, 450), (100, 450), (60, -180), (-75, 20), (0, 450)]
  wait(1s)
  plain = probes.map(((x, y)) => color_at(tab, x, y).g)
  tab.click("Hint")
  wait(1s)
  for i, (x, y) in probes { expect (color_at(tab, x, y).g > plain[i] + 15) == (i < 4) }
  expect tab.count(css(".tag.coil")) == 0

  drag_through(tab, small_coil)
  tab.click("Switch on")
  expect status(tab).starts_with("Solved!") and tab.is_visible("Best: 31.5 cm")
  expect tab.is_visible("1. First Loop, not solved") and tab.is_visible("Play First Loop")
  tab.click("Clear")
  tab.reload()
  tab.click("Best wire")
  expect heading(tab) == "Pond" and wire_used(tab) == "31.5 of 50 cm"
}

test "a bad link is refused with a notice, and the game opens as it would have without it" {
  set_time_limit(240s)
  tab = open_draft(pond(), small_coil)
  saved = tab.stored(:local, "progress")
  short = short_code_of(pond_sketch, round_coil())
  middle = short.size / 2
  changed = "{short[..middle]}{if short[middle] == 'A' { "B" } else { "A" }}{short[middle + 1..]}"
  cut_short = [pond_code(), short].flat_map(whole => {
    [whole.first_bytes(whole.size - 1), whole.first_bytes(whole.size / 2)]
  })

  for code in cut_short + [changed, "%E0%"] + unsound_codes() {
    visitor = open_link(code)
    expect visitor.is_visible(refused) and wire_used(visitor) == "31.5 of 50 cm"
    expect visitor.stored(:local, "progress") == saved and visitor.address() == "/"
    visitor.close()
  }

  newcomer = open_link("x", browser: "another")
  expect heading(newcomer) == "The Open Dish" and newcomer.stored(:local, "progress") is none
}

test "a title is only ever text" {
  title = "<b>Süß</b> & 🧲 #1?"
  tab = open_link(code_of(Sketch { ..pond_sketch, title }, square_coil))
  expect heading(tab) == title and tab.count(css("h2 b")) == 0
}

test "a reload opens what was last played, even if the visit began with a link" {
  tab = open_link(pond_code())
  tab.click("3. The Narrows, not solved")
  tab.reload()
  expect heading(tab) == "The Narrows"
}

test "a link opens its puzzle each time that it's followed" {
  set_time_limit(120s)
  tab = open_link(pond_code())
  for _ in 0..2 {
    tab.click("3. The Narrows, not solved")
    tab.visit("/#{pond_code()}")
    expect heading(tab) == "Pond"
  }
}

test "Share is offered only while the Workshop says Solved!, and its link is that puzzle's" {
  set_time_limit(120s)
  tab = open_game()
  drag_through(tab, square_coil)
  tab.click("Switch on")
  expect status(tab).starts_with("Solved!") and not tab.is_visible("Share")

  tab.click("The Workshop")
  drag_through(tab, square_coil)
  tab.click("Switch on")
  expect status(tab).starts_with("A puzzle needs a bead") and not tab.is_visible("Share")
  tab.click("Beads")
  drag_through(tab, [(0, -80)])
  tab.click("Boats")
  for place in [(600, -340), (-600, -340)] { drag_through(tab, [place]) }
  set_field(tab, "Title", "Pond")
  set_field(tab, "Spool (cm)", "50")
  expect tab.texts(css(".tag")) == ["Bead: 22.8", "Boat: 0.3", "Boat: 0.3"]
  expect not tab.is_visible("Share")
  tab.click("Switch on")
  tab.click("Reverse")
  expect share(tab) == short_pond_code()

  set_field(tab, "Threshold (mT)", "22.8")
  tab.click("Switch on")
  expect not tab.is_visible("Share")
  tab.click("Undo")
  drag_through(tab, [(600, -340), (0, 400)])
  tab.click("Switch on")
  expect not tab.is_visible("Share")
}

test "the link is shown, and copied" {
  set_time_limit(120s)
  tab = open_draft(pond(), square_coil)
  tab.click("Switch on")
  tab.click("Share")
  expect tab.value("Link").starts_with("http")
    and tab.value("Link").ends_with("/#{short_pond_code()}")
  expect tab.copied() == tab.value("Link") and tab.is_visible("Copied to your clipboard.")

  // Pasted into this very tab, it opens with nothing in the way.
  tab.visit("/#{short_pond_code()}")
  expect wire_used(tab) == "0.0 of 50 cm" and tab.count(css("dialog")) == 0
}

test "a puzzle can be made, titled, won and shared by keys alone" {
  set_time_limit(240s)
  tab = open_game()
  tab.press_in("The Workshop", "enter")
  for key in ["p", "a", "shift+up"] + List.filled(10, "left") + ["g", "a", "up", "w"] {
    tab.press(key)
  }

  lay_loop_by_keys(tab)
  for _ in 0..20 {
    if not tab.is_focused("Title") { tab.press("tab") }
  }

  for key in ["s", "h", "r", "u", "b"] { tab.press(key) }
  tab.type("Title", "shrub")
  tab.press("enter")
  expect heading(tab) == "shrub" and wire_used(tab) == "22.0 of 100 cm"
  for key in ["shift+tab", "s", "s"] { tab.press(key) }
  expect tab.count(css(".sparks.forward")) == 1
  tab.press_in("Share", "enter")
  made = Challenge.from_code(tab.value("Link").cut('#').1 else "") else panic("the link is sound")
  expect made.design.title == "shrub"
    and made.design.beads.size == 1
    and made.design.boats.size == 1
}

test "a dragged wire's link is short, and sharing it changes nothing in the Workshop" {
  set_time_limit(240s)
  tab = open_draft(pond(), [])
  drag_through(tab, round_coil())
  tab.click("Switch on")
  saved = saved_progress(tab)
  code = share(tab)
  expect code.size < 230 and code_of(pond_sketch, round_coil()).size == 460

  coil = wire_of(round_coil(), pond())
  expect status(tab).starts_with("Solved!") and wire_used(tab) == "40.3 of 50 cm"
  expect tab.texts(css(".tag")) == ["Bead: 34.9", "Boat: 0.5", "Boat: 0.5"]
  expect saved_progress(tab) == saved and saved.wire_for(:workshop(pond())) == coil
  expect share(tab) == code
  tab.click("Reverse")
  expect share(tab) == code
  tab.click("Undo")
  expect wire_used(tab) == "0.0 of 50 cm"

  friend = open_link(code, browser: "friend")
  expect heading(friend) == "Pond" and wire_used(friend) == "0.0 of 50 cm"
  expect friend.texts(css(".spool small")) == ["★ for 41 cm or less"]
  hint = saved_progress(friend).collection()[0].hint
  expect stay_together(hint, coil)
  expect half_turns(hint, Point(0, -80)) == half_turns(coil, Point(0, -80))

  // These are on the coil's leads and its top, and between the leads.
  probes = [(-120, 450), (120, 450), (0, -200), (0, 450)]
  wait(1s)
  plain = probes.map(((x, y)) => color_at(friend, x, y).g)
  friend.click("Hint")
  wait(1s)
  for i, (x, y) in probes { expect (color_at(friend, x, y).g > plain[i] + 15) == (i < 3) }
}

test "a wire with few corners still has a short link, and wins its own star" {
  set_time_limit(120s)
  tab = open_link(short_pond_code())
  expect short_pond_code().size <= 80 and tab.texts(css(".spool small")) == ["★ for 34 cm or less"]
  drag_through(tab, square_coil)
  tab.click("Switch on")
  expect tab.is_visible("Best: 33.6 cm")
  tab.click("Shared puzzles")
  expect tab.count(css(".medal.starred")) == 1
}
