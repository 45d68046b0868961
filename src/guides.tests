// The help and the rule book.
import ./app { App }
import ./helpers { Player, dialog_words, down, escape, standard_screen, tall_screen, words }
import ./routines { Routine }

test "the rule book has every purpose, and costs no openings" {
  var player = Player.new(3, tall_screen)
  book = dialog_words(player.press("b"))
  for routine in Routine.all { expect book.contains("{routine.name} {routine.purpose}") }
  player.session.resize(standard_screen)
  expect words(player.press(down.repeat(30))).contains("round_cents Rounds to")
  _ = player.press(escape)
  expect player.app == App.new(3)
}

test "the help fits on a standard screen" {
  var player = Player.new(3)
  page = dialog_words(player.press("?"))
  expect page.contains("One routine in") and page.contains("halve them each time. ↑↓ ←→ move")
  expect page.contains("Its proof is that call and each call it made. To beat or tie")
  expect page.contains("open all its proof before you accuse. Open a call")
  expect page.contains(
    "accuse the call d see the debrief of your openings, during a case or after it enter play q quit"
  )
  _ = player.press("\r")
  expect player.app == App.new(3)
}
