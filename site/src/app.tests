import test_tabs { css, open_tab, wait }

with test_tabs

test "the canvas shows water in the pool, and a wooden deck around it" {
  tab = open_tab("/")
  wait(100ms)
  box = tab.bounding_box(css("canvas"))
  water = tab.color_at(css("canvas"), box.width * 0.6, box.height * 0.78)
  deck = tab.color_at(css("canvas"), box.width * 0.9, box.height * 0.95)
  expect water.b > water.r + 60 and deck.r > deck.b + 60
}
