// What the screen shows, and what each key does.
import extra/term_ui as ui
import extra/tui { Style }
import ./app { App }
import ./route { MilkKind }
import ./tanker { Tanker }
import ./units { celsius_text, liters_text }

const stop_columns = [
  ui.TableColumn { title: "Farm" },
  ui.TableColumn { title: "Milk", width: :fixed(12) },
  ui.TableColumn { title: "Expected", width: :fixed(9), align: :right },
]

// This runs again after every key, so the state changes only inside a handler.
pub fn show(edit app: App) {
  ui.row(() => {
    ui.label(app.route.name, style: Style { bold: true }, width: :fill)
    ui.label("Limit {celsius_text(app.route.max_celsius)}")
  })

  tanker_panel(app.docket.tanker)
  stop_list(edit app)
  if ui.is_pressed(:char('q'), help: "quit") { ui.quit() }
  ui.key_help()
}

table milk_style(milk: MilkKind) -> Style {
  :organic      => Style { color: :green }
  :conventional => Style {}
}

fn tanker_panel(tanker: Tanker) {
  ui.panel(
    "Tanker",
    padding: (1, 0),
    () => for at, compartment in tanker.compartments {
      style = if compartment.sources.is_empty() { Style {} } else { milk_style(tanker.milk_in(at)) }
      ui.row(gap: 2, () => {
        ui.label("{at + 1}", style: Style { bold: true })
        ui.progress_bar(compartment.liters, compartment.capacity, style: style)
        level = "{compartment.liters.with_commas()} of {liters_text(compartment.capacity)}"
        ui.label(level, align: :right, width: :fixed(18))
        ui.label(contents_text(tanker, at), style: style, width: :fixed(28))
      })
    },
  )
}

fn contents_text(tanker: Tanker, at: Size) -> Text {
  compartment = tanker.compartments[at]
  milk = tanker.milk_in(at).title
  if compartment.sources.is_empty() { return "clean" }
  if compartment.liters == 0 { return "unwashed after {milk}" }
  "{milk}, {compartment.sources.size.with_noun("sample", "samples")}"
}

fn stop_list(edit app: App) {
  stops = app.route.stops
  app.selected_stop = ui.table_list(
    "stops",
    stop_columns,
    stops.size,
    app.selected_stop,
    (row, column) => {
      stop = stops[row]
      match column {
        0 => ui.label(stop.farm.name)
        1 => ui.label(stop.farm.milk.title)
        else => ui.label(liters_text(stop.expected_liters), align: :right)
      }
    },
  )
}
