import test_tabs { css }
import ./testing/page { open_game }

with test_tabs

test "How to play explains the Workshop, its keys, sharing and the collection" {
  tab = open_game()
  tab.click("How to play")
  for words in [
    "up to 6 beads and 8 boats",
    "Add a bead or boat",
    "Solve it to share it.",
    "follows your wire to within a millimeter",
    "don't count toward the ten",
  ] {
    expect tab.has_text(css("dialog"), words)
  }
}
