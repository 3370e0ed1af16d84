// A Session runs the view with no terminal.
import ./samples { test_tariff }

test "the screen shows the tariff and the keys" {
  var session = ui.Session.new((80, 24))
  screen = session.render((edit provider) => with ui.View = edit provider { show(test_tariff()) })
  expect screen.text().contains("Every ride begins at 3.00.")
  expect screen.text().contains("Evening is from 20:00 until 06:00.")
  expect screen.text().contains("Country     1.00      0.30         1.50          0.45")
  expect screen.text().contains("quit")
}
