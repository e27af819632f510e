// Puts the whole picture together, from back to front.
import browser
import math { pi }
import ../layout { on_deck, rock }
import ../motion { Motion }
import ./flag { Flag }
import ./pen { Pen }
import ./pigeons
import ./player
import ./reward
import ./scenery
import ./seal { Seal }

const long_ago = -1000.0
const sigh_seconds = 1.1

// All that the picture depends on, apart from the time.
pub data Scene {
  flag: Flag,
  player: Motion = Motion {},
  barked_at: F64 = long_ago,
  sighed_at: F64 = long_ago,
}

// `now` is the time that the scene's acts go by. `drift` moves what only decorates the picture.
pub fn draw(pen: Pen, scene: Scene, now: F64, drift: F64) {
  pose = scene.player.pose(now)
  is_behind = on_deck(pose.place).y < rock.y
  bark_age = now - scene.barked_at
  is_gaping = reward.is_fish_flying(bark_age)

  scenery.draw(pen, drift)
  pigeons.draw(pen, scene.player, now)
  if is_behind { player.draw(pen, pose, drift, is_gaping) }
  flag.draw(pen, scene.flag, now, drift)
  reward.draw_bucket(pen)
  seal.draw(pen, scene.seal_at(now), drift)
  if not is_behind { player.draw(pen, pose, drift, is_gaping) }
  reward.draw_thrown_fish(pen, player.mouth(pose), bark_age)
  reward.draw_bubble(pen, bark_age)
}

fn Scene.seal_at(self, now: F64) -> Seal {
  feet = on_deck(@player.pose(now).place)
  Seal {
    facing: ((feet.x - rock.x) / 30.0).clamp(-1.0, 1.0),
    bark: reward.loudness(now - @barked_at),
    droop: (pi * min((now - @sighed_at) / sigh_seconds, 1.0)).sin(),
  }
}
