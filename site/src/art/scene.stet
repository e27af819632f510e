// Puts the whole picture together, from back to front.
import browser
import ../layout { on_deck, rock }
import ../motion { Motion }
import ./pen { Pen }
import ./player
import ./scenery
import ./seal { Seal }

// All that the picture depends on, apart from the time.
pub data Scene { player: Motion = Motion {} }

// `now` is the time that the scene's acts go by. `drift` moves what only decorates the picture.
pub fn draw(pen: Pen, scene: Scene, now: F64, drift: F64) {
  pose = scene.player.pose(now)
  feet = on_deck(pose.place)
  is_behind = feet.y < rock.y
  scenery.draw(pen, drift)
  if is_behind { player.draw(pen, pose, drift, false) }
  seal.draw(pen, Seal { facing: ((feet.x - rock.x) / 30.0).clamp(-1.0, 1.0) }, drift)
  if not is_behind { player.draw(pen, pose, drift, false) }
}
