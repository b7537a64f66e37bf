import test_tabs { css, open_tab }
import ./helpers { is_at, rail }

with test_tabs

test "the page opens on a four meter ladder that leans at 72 degrees" {
  tab = open_tab("/")
  expect is_at(rail(tab)[0], 1.236, 0.0) and is_at(rail(tab)[2], 0.0, 3.804)
  expect tab.count(css(".chalk")) == 3 and tab.count(css(".can")) == 1
  expect tab.texts(css(".slab text")) == ["icy · μ = 0.00", "smooth · μ = 0.20", "icy · μ = 0.00"]
}
