import ./test_helpers/lessons { spell }

// Writes "!" for each move that she barks at, and "." for the others.
fn barks(routine: Str, standard: Int, moves: Str) -> Text {
  var attempt = Attempt(spell(routine), standard), heard = ""
  for move in spell(moves) {
    heard.add(if attempt.perform(move) { "!" } else { "." })
  }

  heard
}

test "she barks at the very move that meets her standard" {
  expect barks("SBHL", 2, "RSRBR") == "...!."
}

test "she barks again at each move that gets closer still" {
  expect barks("SBHL", 2, "SBRHHL") == ".!.!.!"
}

test "she's silent through a try that falls short" { expect barks("SBHL", 3, "SBSBSB") == "......" }

test "doing the rewarded move again earns nothing more" {
  expect barks("SBHL", 1, "SSSS") == "!..."
}
