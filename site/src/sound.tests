import test_tabs { wait }
import ./playing { open_game }

type Listener {}

Listener is Speakers {
  fn switch_on(self) {}
  fn play(self, _sound: Sound) {}
}

with test_tabs, Speakers = Listener {}

fn heard() -> List<Sound> { Speakers.play.calls.map(call => call.args.sound) }

test "each move has its note, and she's heard after just those that she rewards" {
  tab = open_game()
  playing.play(tab, "RSSLT")
  expect heard() == [:note(:right), :note(:spin), :bark, :note(:spin), :note(:left), :bark, :ta_da]
}

test "Mute silences a whole lesson and its ending, until it's pressed again" {
  tab = open_game()
  tab.click("Mute")
  playing.play(tab, "SLBHTSLBH")
  wait(5s)
  expect tab.is_visible("Trained in 2 tries!") and heard() == []
  tab.click("Watch again")
  tab.click("Mute")
  wait(4s)
  expect heard() == [:note(:spin), :note(:left)]
}

test "mastering the trick is heard" {
  tab = open_game()
  playing.play(tab, "SLBH")
  expect not heard().has(:fanfare)
  playing.play(tab, "SLBH")
  expect heard().count(sound => sound == :fanfare) == 1
}

test "Watch again is heard after a reload" {
  tab = open_game()
  playing.give_up(tab)
  tab.reload()
  tab.click("Watch again")
  wait(6s)
  expect heard() == [:note(:spin), :note(:left), :note(:bow), :note(:header)]
}
