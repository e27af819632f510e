// The rules for editing the slate: a row of moves to plan with, and a cursor to write them at.
import ./moves { Move }

pub type Edit = write(Move) | erase | replace(List<Move>)

pub type Slate {
  pub readonly move_limit: Size,
  pub readonly moves: List<Move> = [],
  // How many moves are before it.
  pub readonly cursor: Int = 0,
}
  claim 0 <= @cursor <= @moves.size <= @move_limit

pub fn Slate.new(move_limit: Size, moves: [Move]) -> Slate {
  require moves.size <= move_limit
  claim result.move_limit == move_limit and result.moves == moves and result.cursor == moves.size

  Slate { move_limit, moves, cursor: moves.size }
}

pub fn Slate.is_full(self) -> Bool { @moves.size == @move_limit }

// Makes an edit, unless it's a move that there's no room for.
pub fn Slate.apply(edit self, change: Edit) {
  require if change is :replace(moves) { moves.size <= @move_limit }
  spec before = old @moves[..old @cursor]
  spec after = old @moves[old @cursor..]
  claim @move_limit == old @move_limit
  claim match change {
    :write(move) if old @moves.size < @move_limit =>
      @moves == before + [move] + after and @cursor == before.size + 1
    :erase if not before.is_empty() =>
      @moves == before[..before.size - 1] + after and @cursor == before.size - 1
    :replace(moves) => @moves == moves and @cursor == moves.size
    else => identical(self, old self)
  }

  match change {
    :write(move) => if not @is_full() {
      @moves.insert(@cursor, move)
      @cursor += 1
    }
    :erase => if @cursor > 0 {
      @cursor -= 1
      _ = @moves.remove(@cursor)
    }
    :replace(moves) => self = Slate(@move_limit, moves)
  }
}

// The cursor stops at either end.
pub fn Slate.place_cursor(edit self, place: Int) {
  claim identical(self, Slate { ..old self, cursor: @cursor })
  claim if 0 <= place <= @moves.size { @cursor == place }

  @cursor = place.clamp(0, @moves.size)
}

// Takes another tab's moves. A cursor that was at the end stays there.
pub fn Slate.follow(edit self, moves: [Move]) {
  require moves.size <= @move_limit
  claim @moves == moves and @move_limit == old @move_limit
  claim if moves == old @moves { @cursor == old @cursor }

  cursor = if @cursor == @moves.size { moves.size } else { min(@cursor, moves.size) }
  self = Slate { move_limit: @move_limit, moves, cursor }
}
