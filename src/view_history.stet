// The list of every entry, the trace at an earlier one, and correcting a bottle number.
part of view

fn history_screen(edit app: App) {
  entries = app.docket.tanker.entries
  columns = [time_column("Time"), ui.TableColumn { title: "Entry" }]
  suspect = app.docket.tanker.suspect_deliveries()
  selected = app.selected_entry
  app.selected_entry = ui.table_list("entries", columns, entries.size, selected, (row, column) => {
    Entry { time, event } = entries[row]
    if column == 0 { return ui.label(time_text(app.zone.value, time)) }

    // A suspect delivery wraps, so that the word doesn't push the meter's figures off the screen.
    // So does a correction, whose two numbers may be long.
    text = event_text(app.zone.value, event)
    if suspect.has(row) { return ui.text("suspect: {text}", style: alarm) }
    if event is :correct_bottle(_) { ui.text(text) } else { ui.label(text) }
  })

  if ui.is_pressed(:enter, help: "trace at that time") { app.open_past_trace() }
  if ui.is_pressed(:char('f'), help: "failed delivery") { app.fail_delivery() }
  if ui.is_pressed(:char('b'), help: "correct bottle") { app.start_correction() }
  if ui.is_pressed(:escape, help: "back") { app.go_to(:stops) }
}

fn past_trace_screen(edit app: App, past: PastTrace) {
  sample_list(
    edit app,
    "Compartment {past.compartment + 1} on {time_text(app.zone.value, past.time)}: {samples_text(past.samples.size)}",
    past.samples,
  )
  if ui.is_pressed(:escape, help: "back") { app.go_to(:history) }
}

fn correction_screen(edit app: App, source: Size, now: Moment) {
  Sample { time, reading, .. } = app.docket.tanker.sample_of(source)
  ui.panel(farm_title(reading.farm), height: :fill, padding: (1, 0), () => {
    ui.label("Collected on {time_text(app.zone.value, time)}, bottle {reading.bottle}")
    if field_row("right_bottle", "Right number", edit app.typed_bottle, "") {
      app.correct_bottle(source, now)
    }
  })

  if ui.is_pressed(:escape, help: "cancel") { app.go_to(:history) }
}
