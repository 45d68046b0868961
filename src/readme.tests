// Plays the example in README.md.
import ./helpers { Player, call_pane_words, dialog_rows, down, right, words }

const readme: [u8] = embed "../README.md"

test "the example in README.md runs as shown" {
  var player = Player.new(1)
  player.app.dialog = :help
  start = words(player.press("\r"))
  expect start.contains("came to $34.63, but should be $35.13.")
    and start.contains("· 31 suspects ")

  steps: List<(Text, Text, Int)> = [
    ("{down}\rhr", "Result $29.65 is right", 13),
    ("/delivery\r\rhw", "Result $3.50 should be $4.00", 8),
    ("{right}\rw", "Result 1950 g Calls it made", 4),
    ("{right}\rw", "4 × soap $2.50 100 g each 3 for 2 Result 300 g Calls it made none", 1),
  ]
  for (keys, found, suspects) in steps {
    frame = player.press(keys)
    expect call_pane_words(frame).contains(found) and words(frame).contains("· {suspects} suspect")
  }

  beginning = dialog_rows(player.press("ay"))[..8]
  expect beginning[7].ends_with("A tie.")
  expect readme.contains(beginning.map(row => "    {row}".trim_end() + "\n").join(""))
}
