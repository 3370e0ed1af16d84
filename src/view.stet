// What the screen shows, and what each key does.
import unicode
import extra/term_ui as ui
import ./tariff { Tariff }

pub fn show(tariff: Tariff) {
  tariff_panel(tariff)
  if ui.is_pressed(:char('q'), help: "quit") { ui.quit() }
  ui.key_help()
}

fn tariff_panel(tariff: Tariff) {
  ui.panel("Tariff, in {tariff.currency}", height: :fill, padding: (1, 0), () => {
    ui.scroll("tariff", () => {
      ui.label("Every ride begins at {tariff.base_fare}.")
      ui.label("Evening is {tariff.evening.in_words()}.")
      ui.label("")
      for line in rate_table(tariff).lines() { ui.label(line) }
    })
  })
}

fn rate_table(tariff: Tariff) -> Text {
  var rows: List<List<Text>> = [["Zone", "Day /km", "Day /min", "Evening /km", "Evening /min"]]
  for area in tariff.zones.map(zone => zone.area) + [tariff.elsewhere] {
    prices = [area.day.per_km, area.day.per_minute, area.evening.per_km, area.evening.per_minute]
    rows.push([area.name] + prices.map(price => "{price}"))
  }

  unicode.format_table(rows, [:left, :right, :right, :right, :right])
}
