// A move is shown everywhere as a tile of its own color and icon.
import icons { Icon }
import ./moves { Move }

pub view MoveIcon(move: Move) {
  match move {
    :left => <Icon name={icons.arrow_left}/>
    :right => <Icon name={icons.arrow_right}/>
    :spin => <Icon name={icons.refresh_cw}/>
    :bow => <Icon name={icons.corner_right_down}/>
    :header => <Icon name={icons.volleyball}/>
  }
}

pub view Tile(move: Move, is_barked: Bool = false, is_ahead: Bool = false) {
  <li class="tile move-{move.name}" class.barked={is_barked} class.ahead={is_ahead}>
    <MoveIcon move={move}/>
    <span class="sr-only">
      {move.label}
      if is_barked { ", bark" }
      if is_ahead { ", coming up" }
    </span>
    if is_barked {
      <span class="bark-badge"><Icon name={icons.fish_symbol}/></span>
    }
  </li>
}
