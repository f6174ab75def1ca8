import test_tabs { BrowserTab }
import ./playing { click_at, color_at, home, lay_scrap, open_game, sew, text_of }
import ./rules/story

with test_tabs

fn is_chalked(tab: BrowserTab, id: Int) -> Bool {
  edges = story.puzzle(0).answer[id].trimmed.outline().edges
  edges.map(edge => color_at(tab, edge.middle())).all(color => color.b > color.r + 40)
}

test "a hint chalks the place of the chosen scrap, or of the first if none is chosen" {
  tab = open_game()
  tab.click("Hint")
  expect text_of(tab, ".banner") == "Try the green felt here."
  expect is_chalked(tab, 0) and not is_chalked(tab, 1)
  click_at(tab, home(1))
  expect is_chalked(tab, 1) and not is_chalked(tab, 0)
}

test "sewing rubs a hint out, and the next is for holes that are still open" {
  tab = open_game()
  tab.click("Hint")
  lay_scrap(tab, 0)
  sew(tab)
  expect text_of(tab, ".banner") == ""
  tab.click("Hint")
  expect text_of(tab, ".banner") == "Try the red gingham here."
}
