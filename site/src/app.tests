// The page as a whole. Each part of it has its tests beside its own file.
import test_tabs { css, open_tab, wait }

with test_tabs

test "each link brings its heading into sight, above the clerk's note" {
  (link, title) = each(("Roll call", "III. Roll Call"), ("Bylaws", "IV. Bylaws"))
  tab = open_tab("/")
  tab.resize(1400, 950)
  heading = css("h2", text: title)
  expect tab.bounding_box(heading).y > tab.bounding_box(css(".clerk")).y
  tab.click(link)
  wait(1s)
  box = tab.bounding_box(heading)
  expect box.y >= 0.0 and box.y + box.height <= tab.bounding_box(css(".clerk")).y
}
