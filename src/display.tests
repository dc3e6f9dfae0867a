import ./notation { parse_position }

test "a move's description has its landing, its laps and its capture" {
  expect move_list(parse_position("1 2 / 4 12")).lines() == [
    "  1 over 2 to 3",
    "  1 over 4 to 7",
    "  1 over 12 to 4, +1 lap, capture",
    "  2 over 1 to 0, +2 laps",
    "  2 over 4 to 6",
    "  2 over 12 to 3, +1 lap",
  ]
}

test "the status says whose turn it is, or how the game was won" {
  start = parse_position("1 2+3 / 4 7")
  expect status(start.after(Move { from: 1, over: 2 })) == "Red to move."
  expect status(start.after(Move { from: 1, over: 4 }))
    == "Green wins, since Red is down to one frog!"
  expect status(start.after(Move { from: 2, over: 1 }))
    == "Green wins, with a frog that went around the world 5 times!"
}

test "the board shows each meridian, frog and lap" {
  expect board(parse_position("0 5+2 9+1 / 10+4 18")).lines() == [
    "                     date | line -->",
    "                  18 R0   |   G0 0",
    "           17 ..                     .. 1",
    "      16 ..                               .. 2",
    "   15 ..                                     .. 3",
    "  14 ..        Green  3 frogs  2/5 laps       .. 4",
    "  13 ..        Red    2 frogs  4/5 laps       G2 5",
    "    12 ..                                   .. 6",
    "       11 ..                             .. 7",
    "             10 R4                 .. 8",
    "                         G1 9",
  ]
}
