// What the player has asked for and not yet done. Keys can be pressed faster than moves are made.
import ./moves { Move }

pub type Cue = move(Move) | finish | ask

pub type Cues { waiting: List<Cue> = [] }

pub fn Cues.new() -> Cues { Cues {} }
pub fn Cues.size(self) -> Int { @waiting.size }
pub fn Cues.next(self) -> Cue? { @waiting.first() }
pub fn Cues.add(edit self, cue: Cue) { @waiting.push(cue) }

pub fn Cues.drop_next(edit self) {
  if not @waiting.is_empty() { _ = @waiting.remove(0) }
}

// Whether the try in hand already has its finish, so that new moves belong to a later one.
pub fn Cues.has_finish(self) -> Bool { @waiting.has(:finish) }

// The moves that are still to come in the try in hand.
pub fn Cues.moves_ahead(self) -> List<Move> {
  @waiting[..@waiting.find(:finish) else @waiting.size].filter_map(cue => match cue {
    :move(move) => some(move)
    :finish | :ask => none
  })
}

// The size of the try that a new cue would join, if the one in hand has had `performed` moves.
pub fn Cues.open_size(self, performed: Int) -> Int {
  last_finish = @waiting.find_last(:finish) else return performed + count_moves(@waiting)
  count_moves(@waiting[last_finish..])
}

fn count_moves(cues: [Cue]) -> Int { cues.count(cue => cue is :move(_)) }

// Forgets whatever is left of the try in hand, so that none of it spills into the next.
pub fn Cues.drop_attempt(edit self) {
  if @waiting.find(:finish) is some(at) {
    @waiting.remove_range(0, at + 1)
  } else {
    @waiting.clear()
  }
}
