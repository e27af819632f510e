import json { Json }

// The five things that a player can do with the ball.
pub table Move | label: Str   | noun: Str {
  left         | "Step left"  | "left step"
  right        | "Step right" | "right step"
  spin         | "Spin"       | "spin"
  bow          | "Bow"        | "bow"
  header       | "Header"     | "header"
}

pub Move is Json
