// The list of every entry, and the trace at an earlier one.
part of view

const entry_columns = [
  ui.TableColumn { title: "Time", width: :fixed(12) },
  ui.TableColumn { title: "Entry" },
]

fn history_screen(edit app: App) {
  entries = app.docket.tanker.entries
  app.selected_entry = ui.table_list(
    "entries",
    entry_columns,
    entries.size,
    app.selected_entry,
    (row, column) => {
      ui.label(
        if column == 0 { time_text(app, entries[row].time) } else { event_text(entries[row].event) }
      )
    },
  )

  if ui.is_pressed(:enter, help: "trace at that time") { app.open_past_trace() }
  if ui.is_pressed(:escape, help: "back") { app.go_to(:stops) }
}

fn past_trace_screen(edit app: App, past: PastTrace) {
  sample_list(
    edit app,
    "Compartment {past.compartment + 1} on {time_text(app, past.time)}",
    past.samples,
  )
  if ui.is_pressed(:escape, help: "back") { app.go_to(:history) }
}
