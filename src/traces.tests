// Buys and chooses traces with the keys.
import ./player { Player }
import ./styles

test "a trace is bought only after y, and looking again is free and shows the same" {
  var player = Player()
  price = player.app.job.offers()[1].price
  expect player.press("1").contains("Test from socket 1 for ${price}?")
  expect player.press("2vmn").contains("Cabinet: both days") and player.app.job.earnings() == 400
  bought = player.press("1y")
  expect bought.contains("Socket 1: both days") and bought.contains("Pay ${400 - price}")
  expect player.press("0").text != bought.text
  expect player.press("1y") == bought
}

test "the list highlights the socket whose trace is shown" {
  screen = Player().press("1y")
  expect screen.style_of("1 4B Rossi") == styles.selected
  expect screen.style_of("0 cabinet") == styles.plain
}

test "a number that no socket has does nothing" {
  var player = Player()
  expect player.look() == player.press("9y")
}

test "a socket with no record says so before and after it's bought" {
  var player = Player(:friday)
  screen = player.press("3")

  // Socket 3 is in the wall between 4B and 4C.
  expect screen.contains("3 4B Abara         $5*") and screen.contains("* no installation trace")
  expect screen.contains("for $5? No record. Other echoes may hide the fault's.  y/n")
  expect player.press("y").contains("No record here.")
  expect player.press("2").contains("Test from socket 2 for $30?  y/n")
}
