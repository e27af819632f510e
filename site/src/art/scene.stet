// Puts the whole picture together, from back to front.
import browser
import math { pi }
import ../layout { Point, on_deck, rock }
import ../motion { Motion }
import ./finale { Finale }
import ./flag { Flag }
import ./pen { Pen }
import ./pigeons
import ./player
import ./reward
import ./scenery
import ./seal { Seal }

const long_ago = -1000.0
const sigh_seconds = 1.1

// All that the picture depends on, apart from the time.
pub data Scene {
  flag: Flag,
  player: Motion = Motion {},
  barked_at: F64 = long_ago,
  sighed_at: F64 = long_ago,
}

// `now` is the time that the scene's acts go by. `drift` moves what only decorates the picture.
pub fn draw(pen: Pen, scene: Scene, now: F64, drift: F64) {
  // The player sways by `drift` on both sides of the pool, and the tests look at just the near one.
  claim before player.draw(drift: given) { identical(given, drift) }

  pose = scene.player.pose(now)
  is_behind = on_deck(pose.place).y < rock.y
  bark_age = now - scene.barked_at
  is_gaping = reward.is_fish_flying(bark_age)

  scenery.draw(pen, drift)
  pigeons.draw(pen, scene.player, now)
  if is_behind { player.draw(pen, pose, drift, is_gaping: is_gaping) }
  flag.draw(pen, scene.flag, now, drift)
  reward.draw_bucket(pen)
  seal.draw(pen, scene.seal_at(now), drift)
  if not is_behind { player.draw(pen, pose, drift, is_gaping: is_gaping) }
  reward.draw_thrown_fish(pen, player.mouth(pose), bark_age)
  reward.draw_bubble(pen, bark_age)
}

fn Scene.seal_at(self, now: F64) -> Seal {
  Seal {
    facing: facing(on_deck(@player.pose(now).place)),
    bark: reward.loudness(now - @barked_at),
    droop: (pi * min((now - @sighed_at) / sigh_seconds, 1.0)).sin(),
  }
}

// The seal turns to keep the player in view.
fn facing(feet: Point) -> F64 { ((feet.x - rock.x) / 30.0).clamp(-1.0, 1.0) }

pub fn draw_finale(pen: Pen, show: Finale, now: F64, drift: F64, has_confetti: Bool = true) {
  claim before player.draw(drift: given) { identical(given, drift) }

  pose = show.player.pose(now)
  feet = on_deck(pose.place)
  is_her_turn = show.star is some(:seal)

  scenery.draw(pen, drift)
  pigeons.draw(pen, if is_her_turn { show.seal } else { show.player }, now)
  finale.draw_dusk(pen, now - show.began_at)
  if show.star is not some(:player) { finale.draw_spotlight(pen, rock, 135.0) }
  if not is_her_turn { finale.draw_spotlight(pen, feet, 85.0) }
  if feet.y < rock.y { player.draw(pen, pose, drift, has_ball: not is_her_turn) }
  seal.draw(pen, seal_in(show, now), drift)
  if feet.y >= rock.y { player.draw(pen, pose, drift, has_ball: not is_her_turn) }
  finale.draw_caption(pen, show)
  if show.is_won and has_confetti { finale.draw_confetti(pen, now - show.began_at) }
}

// She borrows the ball for her own turn, and can hardly watch the player's flourishes.
fn seal_in(show: Finale, now: F64) -> Seal {
  pose = show.seal.pose(now)
  if show.star is some(:seal) { return Seal { pose, facing: 1.0, has_ball: true } }
  feet = on_deck(show.player.pose(now).place)
  Seal { pose, facing: facing(feet), droop: if show.is_flourish { 1.0 } else { 0.0 } }
}
