import codec
import sha256
import ./test_helpers/lessons { initials_of }

// Shared links and saved lessons hold only a code, so these answers can never change. If one of the
// next three tests fails, put the deal back as it was. A new way to deal needs new codes.
fn dealt(code: Str) -> Text? { from_code(code).map(trick => initials_of(trick.routine())) }

test dealt {
  "rehearsal-0"          => "RHS"
  "rehearsal-1"          => "BHL"
  "rehearsal-65536"      => "SBS"
  "rehearsal-999999"     => "BHR"
  "rehearsal-2147483648" => "HBS"
  "rehearsal-4294967295" => "HBR"
  "matinee-0"            => "LBRS"
  "matinee-1"            => "RBSH"
  "matinee-65536"        => "HBHS"
  "matinee-999999"       => "BRSB"
  "matinee-2147483648"   => "SHBL"
  "matinee-4294967295"   => "LBHS"
  "gala-0"               => "HSLHBS"
  "gala-1"               => "HSRLBH"
  "gala-65536"           => "HBHBSR"
  "gala-999999"          => "LSHSBR"
  "gala-2147483648"      => "HLBSHB"
  "gala-4294967295"      => "LBSRSH"
}

// A digest of ten thousand routines, spread over the numbers that the page picks from. It notices a
// change that touches only a rare order of the deck.
fn fingerprint(level: Str) -> Text {
  routines = List.filled_by(10_000, at => dealt("{level}-{at * 101}") else "no trick")
  codec.hex(sha256.sha256(routines.join(" "))[..8])
}

test fingerprint {
  "rehearsal" => "081ce3f9c4058f5d"
  "matinee"   => "45c8d8a447acd42f"
  "gala"      => "444852c343611847"
}

// A saved try is made again under its level's limit, so a new limit would cut it short.
fn move_limit(code: Str) -> Int? { from_code(code).map(trick => trick.level.move_limit) }

test move_limit {
  "rehearsal-0" => 6
  "matinee-0"   => 8
  "gala-0"      => 10
}

test "a routine has its level's size, and no move twice running" (trick: Trick) {
  routine = trick.routine()
  expect routine.size == trick.level.routine_size
  for at in 1..routine.size { expect routine[at] != routine[at - 1] }
}

test "every level has plenty of routines" {
  for level in Level.all {
    var seen = Set<List<Move>>()
    for number in 0..200 { seen.add(Trick { level, number: u32(number) }.routine()) }
    expect seen.size > 50
  }
}

test "a trick can be read back from its code" (trick: Trick) {
  expect from_code(trick.code()) == trick
}

test "a damaged code is no trick" {
  for code in ["", "gala", "gala-", "gala--1", "gala-4294967296", "opera-7", "gala-7x"] {
    expect from_code(code) is none
  }
}
