import ./moves { Move }

// Reads moves from their initials, so that "LSB" is a left step, a spin and a bow.
pub fn spell(initials: Str) -> List<Move> {
  initials.bytes.map(initial => Move.all["LRSBH".find(initial) else panic("no such move")])
}
