// When the page may be heard. The sounds themselves are made in synth.stet.
import browser
import storage
import ./moves { Move }
import ./roles

pub type Sound = note(Move) | ta_da | fanfare | bark

// It's a port so that a test can listen.
pub port Speakers {
  switch_on()
  play(sound: Sound)
}

live muted = storage.slot("muted", false)
pub live is_muted = @muted.value

var is_awake = false

pub fn toggle() {
  @muted.set(not @is_muted)
  wake()
}

// A browser only lets sound begin in answer to a click or a key, and may suspend it at any time.
pub fn wake() {
  if @is_awake and @is_muted { return }
  @is_awake = true
  Speakers.switch_on()
}

// This hears every click before its button does, so the button's own sound isn't missed.
pub fn wake_on_clicks() { document.on_click(_ => wake(), capture: true) }

pub fn play_move(move: Move) { play(:note(move)) }
pub fn play_bark() { play(:bark) }
pub fn play_ta_da() { play(:ta_da) }
pub fn play_fanfare() { play(:fanfare) }

fn play(sound: Sound) {
  if @is_awake and not @is_muted and not roles.is_following { Speakers.play(sound) }
}
