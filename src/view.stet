// What the screen shows, and what each key does.
import extra/term_ui as ui
import extra/tui { Style }
import ./app { App }
import ./units { celsius_text, liters_text }

const stop_columns = [
  ui.TableColumn { title: "Farm" },
  ui.TableColumn { title: "Milk", width: :fixed(12) },
  ui.TableColumn { title: "Expected", width: :fixed(9), align: :right },
]

// This runs again after every key, so the state changes only inside a handler.
pub fn show(edit app: App) {
  ui.row(() => {
    ui.label(app.route.name, style: Style { bold: true }, width: :fill)
    ui.label("Limit {celsius_text(app.route.max_celsius)}")
  })

  stop_list(edit app)
  if ui.is_pressed(:char('q'), help: "quit") { ui.quit() }
  ui.key_help()
}

fn stop_list(edit app: App) {
  stops = app.route.stops
  app.selected_stop = ui.table_list(
    "stops",
    stop_columns,
    stops.size,
    app.selected_stop,
    (row, column) => {
      stop = stops[row]
      match column {
        0 => ui.label(stop.farm.name)
        1 => ui.label(stop.farm.milk.title)
        else => ui.label(liters_text(stop.expected_liters), align: :right)
      }
    },
  )
}
