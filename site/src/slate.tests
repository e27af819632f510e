import ./test_helpers/lessons { initials_of, spell }

// A slate of up to four moves, from its initials, with a bar for the cursor.
fn slate_of(text: Str) -> Slate {
  var slate = Slate(4, spell(text.replace("|", "")))
  slate.place_cursor(text.find('|') else panic("there's no cursor"))
  slate
}

fn shown(slate: Slate) -> Text {
  "{initials_of(slate.moves[..slate.cursor])}|{initials_of(slate.moves[slate.cursor..])}"
}

fn edited(text: Str, change: Edit) -> Text {
  var slate = slate_of(text)
  slate.apply(change)
  shown(slate)
}

test edited {
  "|", :write(:spin)              => "S|"
  "|BH", :write(:spin)            => "S|BH"
  "B|H", :write(:spin)            => "BS|H"
  "BHB|", :write(:spin)           => "BHBS|"
  "BH|BH", :write(:spin)          => "BH|BH"
  "BS|H", :erase                  => "B|H"
  "|BH", :erase                   => "|BH"
  "B|H", :replace([])             => "|"
  "B|H", :replace([:spin, :spin]) => "SS|"
}

fn followed(text: Str, moves: Str) -> Text {
  var slate = slate_of(text)
  slate.follow(spell(moves))
  shown(slate)
}

test followed {
  "|", "SB"     => "SB|"
  "S|B", "SBH"  => "S|BH"
  "SB|H", "L"   => "L|"
  "|SB", "SBHH" => "|SBHH"
}

test "the cursor stops at either end" {
  var slate = slate_of("S|B")
  slate.place_cursor(-1)
  expect shown(slate) == "|SB"
  slate.place_cursor(3)
  expect shown(slate) == "SB|"
}
