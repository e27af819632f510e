// A move is shown everywhere as a tile of its own color and icon.
import icons { Icon }
import ./flourishes { mark_counted }
import ./moves { Move }

pub view MoveIcon(move: Move) {
  match move {
    :left => <Icon name={icons.arrow_left}/>
    :right => <Icon name={icons.arrow_right}/>
    :spin => <Icon name={icons.refresh_cw}/>
    :bow => <Icon name={icons.corner_right_down}/>
    :header => <Icon name={icons.volleyball}/>
  }
}

pub view Tile(
  move: Move,
  is_barked: Bool = false,
  is_ahead: Bool = false,
  is_flourish: Bool = false,
  is_playing: Bool = false,
  is_clash: Bool = false,
) {
  <li
    class="tile move-{move.name}"
    class.barked={is_barked}
    class.ahead={is_ahead}
    class.flourish={is_flourish}
    class.playing={is_playing}
    class.clashing={is_clash}
  >
    <MoveIcon move={move}/>
    <span class="sr-only">
      {move.label}
      if is_barked { ", bark" }
      if is_flourish { ", flourish" }
      if is_ahead { ", coming up" }
    </span>
    if is_barked {
      <span class="bark-badge"><Icon name={icons.fish_symbol}/></span>
    }
  </li>
}

// Moves with their flourishes marked. That gives the routine away, so it's only for the ending. The
// slate was never a try, so it leaves out `is_barked`.
pub view MarkedTiles(
  routine: [Move],
  moves: [Move],
  is_barked: [Bool] = [],
  playing: Int? = none,
  ...ol,
) {
  is_counted = mark_counted(routine, moves)

  <ol class="tiles" ...>
    for at, move in moves key at {
      <Tile
        move={move}
        is_barked={is_barked.get(at) == true}
        is_flourish={not is_counted[at]}
        is_playing={playing == at}
      />
    }
  </ol>
}
