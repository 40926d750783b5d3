// What the screen shows, and what each key does.
import extra/term_ui as ui
import ./reading { Reading }

pub fn show(readings: [Reading]) {
  ui.panel("Readings", height: :fill, () => {
    ui.scroll_list("readings", readings.size, row => {
      ui.label("{readings[row].station}  {readings[row].implied_time(1.75)}")
    })
  })

  if ui.is_pressed(:char('q'), help: "quit") { ui.quit() }
  ui.key_help()
}
