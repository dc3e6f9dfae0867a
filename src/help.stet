// The texts that tell the player how to play, and what they can type.

pub const rules_text = """
  LEAPFROG AROUND THE WORLD

  Vault one of your frogs clockwise over any other frog, near or far. It lands as
  far beyond its partner as it started behind: 1 over 5 lands on 9. It captures
  an enemy there, and may never land on a teammate.

  The ring has 19 meridians, so 16 over 1 wraps around to 5. Each time a frog
  crosses the date line, it earns a lap. G2 is a green frog with two laps.

  To win, leave the enemy with one frog, or earn 5 laps with one of yours.
  """

pub const commands_text = """
  1 5      vault the frog on 1 over the frog on 5 ("1 over 5" works too)
  moves    list your vaults, and where they land
  board    draw the ring again
  hunt     search for a forced win, by either team
  proof    show the last forced win that was found in this game
           To try your own defense, add the loser's moves: proof 1 5, 9 3
  undo     take back your last vault, and the computer's answer
  review   after a game, judge its moves, or every vault at one of them: review 3
  retry 3  go back to just before your move 3, and play on from there
  new      start again, or from another opening with "new 1" to "new 8"
  rules    explain the game
  quit     leave
  """

pub const hint =
  "Type a vault as two meridians, your frog's and then its partner's, or type \"help\"."

// Says what can be typed once a game has ended.
pub fn after_game(was_announced: Bool) -> Text {
  var text = "Type \"new\" to play again, or \"undo\" to go back.\n"
  if was_announced { text += "Type \"proof\" to see why it was forced.\n" }
  text + "Type \"review\" to see where the game turned.\n"
}
