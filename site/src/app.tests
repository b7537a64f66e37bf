import test_tabs { css, open_blank_tab, open_tab }
import ./helpers { is_at, open_sample, rail }

with test_tabs

test "the page opens on a long ladder, with the textbook's curves already drawn" {
  tab = open_tab("/")
  expect is_at(rail(tab)[0], 0.936, 0.0) and is_at(rail(tab)[2], 0.0, 4.402)
  expect tab.count(css("circle.chalk")) == 4 and tab.count(css(".can")) == 1
  expect tab.count(css(".guided .trace")) == 4 and tab.count(css(".free .trace")) == 0
  expect tab.texts(css(".slab text")) == ["icy · μ = 0.00", "smooth · μ = 0.10", "icy · μ = 0.00"]
}

test "a lesson replaces the board, even in mid-fall, and is still there after a reload" {
  tab = open_tab("/")
  tab.click("Kick")
  tab.click("Paint race")
  expect tab.count(css(".ladder")) == 2 and tab.is_disabled("Time") and not tab.is_visible("Undo")
  tab.reload()
  expect is_at(rail(tab, 1)[0], 7.094, 0.0) and is_at(rail(tab, 1)[2], 8.0, 3.381)
  expect tab.has_text(css(".prompt"), "Which lands first?")
}

test "a board of her own that a lesson has replaced can be brought back" {
  tab = open_sample()
  tab.click("The arch")
  expect tab.count(css(".hinge")) == 1
  tab.click("Undo")
  expect tab.count(css(".hinge")) == 0 and is_at(rail(tab)[2], 0.0, 3.804)
}

test "a saved board that makes no sense gives way to the first lesson" {
  tab = open_blank_tab()
  tab.store(
    :local,
    "board",
    each(
      "\{",
      `{"scene":{"room":{},"ladders":[]}}`,
      `{"scene":{"room":{},"ladders":[{"chalks":[11]}]}}`,
    ),
  )
  tab.visit("/")
  expect is_at(rail(tab)[2], 0.0, 4.402)
}
