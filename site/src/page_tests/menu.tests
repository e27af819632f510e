// The bar along the top, and its dialogs.
import test_tabs { BrowserTab, css, wait }
import ../test_helpers/playing {
  current_tiles, current_title, fish, flag, give_up, new_trick, open_game, open_trick, play,
  type_moves,
}

with test_tabs

test "a new trick starts afresh, even in the middle of a move" {
  tab = open_game()
  play(tab, "SLT")
  type_moves(tab, "SLBH")
  new_trick(tab, "Gala")
  wait(5s)
  expect current_title(tab) == "Try 1"
    and current_tiles(tab) == []
    and tab.count(css(".slot")) == 10
  expect fish(tab) == "0 fish"
  expect flag(tab) == "1 of 6"
  expect tab.address().starts_with("/?trick=gala-")
  play(tab, "RT")
  expect current_title(tab) == "Try 2"
}

test "backing out of a new trick keeps the lesson" {
  tab = open_game()
  play(tab, "ST")
  tab.click("New trick")
  expect tab.is_visible(
    "You'll leave this lesson without seeing her trick. The browser's Back returns to it."
  )
  tab.click("Not now")
  expect current_title(tab) == "Try 2" and tab.address() == "/?trick=matinee-12"
}

test "choosing one new trick after another loses no lesson, and the last is there on return" {
  set_time_limit(120s)
  tab = open_game()
  play(tab, "ST")
  for _ in 0..12 { new_trick(tab, "Gala") }

  chosen = tab.address()
  tab.visit("/")
  expect tab.address() == chosen
  tab.visit("/?trick=matinee-12")
  expect current_title(tab) == "Try 2"
}

// Random numbers are the same on every run, and this trick has the first that a test draws.
test "a new trick that happens to have been played keeps its lesson" {
  tab = open_trick("gala-359800")
  play(tab, "RT")
  new_trick(tab, "Gala")
  expect tab.address() == "/?trick=gala-359800" and current_title(tab) == "Try 2"
}

test "the ending offers a link to the same trick, and another lesson" {
  tab = open_game()
  give_up(tab)
  tab.click("Challenge a friend")
  wait(100ms)
  expect "{tab.copied() else ""}".ends_with("/?trick=matinee-12")
  tab.click("Learn another trick")
  tab.click("Rehearsal")
  play(tab, "R")
  expect current_tiles(tab).size == 1 and tab.count(css(".slot")) == 5
}

const question = "Give up on this trick?"

test "the question about giving up closes when the moves that were waiting win" {
  tab = open_game()
  play(tab, "SLBH")
  type_moves(tab, "SLBH")
  tab.click("Give up")
  expect tab.is_visible(question)
  wait(4s)
  expect not tab.is_visible(question) and tab.is_visible("Trained in 2 tries!")
}

// Whatever another tab or the browser can do while the question is open, and what shows afterward.
table Meanwhile   | shown: Str              | is_still_asked: Bool {
  other_tab_moves | "2 fish"                | true
  other_tab_wins  | "Trained in 2 tries!"   | false
  other_tab_quits | "Untamed after 0 tries" | false
  back            | "Try 1"                 | false
  forward         | "Try 1"                 | false
}

fn Meanwhile.happen(self, tab: BrowserTab) {
  match self {
    :other_tab_moves => play(open_game(), "SLT")
    :other_tab_wins => play(open_game(), "SLBHTSLBH")
    :other_tab_quits => give_up(open_game())
    :back => tab.back()
    :forward => tab.forward()
  }

  wait(1s)
}

test "the question stays for just as long as its own lesson is on the page and goes on" {
  set_time_limit(120s)
  (tab, meanwhile) = (open_game(), each(Meanwhile.all))
  new_trick(tab, "Gala")
  if meanwhile != :back { tab.back() }
  tab.click("Give up")
  meanwhile.happen(tab)
  expect tab.is_visible(question) == meanwhile.is_still_asked
  if meanwhile.is_still_asked { tab.click("Keep trying") }
  expect tab.is_visible(meanwhile.shown)

  // The Gala is never given up, and it can still be asked about.
  if meanwhile != :forward { tab.forward() }
  tab.click("Give up")
  expect tab.is_visible(question) and tab.address().starts_with("/?trick=gala-")
  tab.back()
  expect tab.is_visible(meanwhile.shown)
}

test "the help can be read again in the middle of a lesson" {
  tab = open_game()
  play(tab, "ST")
  tab.click("Help")
  expect tab.count(css(".how li")) == 6 and tab.has_text(css(".how"), "Plan on the slate.")
  expect tab.has_text(css(".how"), "Go easier")
  tab.press("escape")
  play(tab, "R")
  expect tab.count(css(".how li")) == 0 and current_tiles(tab) == ["Step right"]
}

test "muting lasts through a reload, and a bark can still be seen" {
  tab = open_game()
  expect tab.attribute("Mute", "aria-pressed") == "false"
  tab.click("Mute")
  tab.reload()
  expect tab.attribute("Mute", "aria-pressed") == "true"
  play(tab, "S")
  expect current_tiles(tab) == ["Spin, bark"]
}

test "Mute is pressed in every tab at once, whatever its trick" {
  (first, second) = (open_game(), open_trick("gala-1"))
  expect second.attribute("Mute", "aria-pressed") == "false"
  first.click("Mute")
  expect second.attribute("Mute", "aria-pressed") == "true"
}
