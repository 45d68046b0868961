// The question before an accusation. Its count of closed calls is tested in proof.tests.
import ./helpers { Player, dialog_words, down, escape, left, words }

test "an accusation can be called off" {
  var player = Player.new(3)
  _ = player.press("a" + each(escape, "n"))
  expect player.app.work.outcome is none and player.app.dialog is none
}

test "the call that's judged is the one that she was asked about, whatever she has marked" {
  var player = Player.new(3)
  mark = each("r", "w")
  _ = player.press("/parcel\r\r{mark}{down}{down}\rw{left}")
  expect words(player.press("a")).contains("Accuse this call of parcel_weight?")
  expect dialog_words(player.press("y"))
    .contains("misled by one that it made. parcel_weight returned 4900 g")
}
