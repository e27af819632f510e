import test_tabs { css }
import ../test_helpers/playing { fish, flag, open_trick, play }

with test_tabs

test "the first lesson in README.md runs as it's shown there" {
  set_time_limit(120s)
  tab = open_trick("matinee-12")
  for (keys, barked, standard) in [
    ("RSBT", "Spin and Bow", "2 of 4"),
    ("RSLBT", "Step left and Bow", "3 of 4"),
    ("RSLBH", "Bow and Header", "4 of 4"),
  ] {
    play(tab, keys)
    expect tab.texts(css(".entry:first-child .barked")).join(" and ").replace(", bark", "")
      == barked
    expect flag(tab) == standard
  }

  play(tab, "RSLBH")
  expect tab.texts(css(".yours .barked")) == ["Header, bark"]
  expect tab.is_visible("Trained in 4 tries!") and fish(tab) == "7 fish"
  expect tab.texts(css(".hers + p")) == ["Spin, Step left, Bow, Header"]
  expect tab.texts(css(".belief h3")) == ["The Lucky Sidestep"]
}
