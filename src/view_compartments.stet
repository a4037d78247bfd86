// A compartment's trace, and the screens for what can be done to it.
part of view

fn sample_list(edit app: App, title: Str, samples: [Sample]) {
  remarks: List<Text> =
    are_reused(app.docket.tanker, samples).map(is_reused => if is_reused { "reused" } else { "" })
  columns = [
    fitted_column("Bottle", samples.map(sample => "{sample.reading.bottle}"), :right),
    ui.TableColumn { title: "Farm" },
    fitted_column("Supplier", samples.map(sample => "{sample.reading.farm.supplier}"), :left),
    time_column("Collected"),
    fitted_column("", remarks, :right),
  ]

  ui.panel("{title}: {samples.size.with_noun("sample", "samples")}", height: :fill, () => {
    selected = app.selected_sample
    app.selected_sample = ui.table_list(
      "samples",
      columns,
      samples.size,
      selected,
      (row, column) => {
        Sample { time, reading, .. } = samples[row]
        cells: List<Text> = [
          "{reading.bottle}",
          reading.farm.name,
          reading.farm.supplier,
          time_text(app.zone.value, time),
          remarks[row],
        ]
        ui.label(cells[column], style: milk_style(reading.farm.milk), align: columns[column].align)
      },
    )
  })
}

fn compartment_screen(edit app: App, at: Size) {
  title = if app.docket.tanker.compartments[at].has_failed {
    "Compartment {at + 1} failed its check. To test"
  } else {
    "Compartment {at + 1} since its last wash"
  }

  sample_list(edit app, title, app.docket.tanker.trace(at))
  if ui.is_pressed(:char('p'), help: "pump") { app.start_pumping(at) }
  if ui.is_pressed(:char('d'), help: "deliver") { app.start_delivery(at) }
  if ui.is_pressed(:char('f'), help: "failed check") { app.fail_check(at) }
  if ui.is_pressed(:char('w'), help: "wash") { app.wash(at) }
  if ui.is_pressed(:char('u'), help: "undo") { app.ask_to_undo() }
  if ui.is_pressed(:escape, help: "back") { app.go_to(:stops) }
  if pressed_compartment(app.docket.tanker) is some(other) { app.go_to(:compartment(other)) }
}

fn pump_target_screen(edit app: App, from: Size) {
  ui.panel("Pump from {from + 1}", height: :fill, padding: (1, 0), () => {
    ui.text("Press the number of the compartment to pump into.")
  })

  if pressed_compartment(app.docket.tanker) is some(to) { app.choose_pump_target(from, to) }
  if ui.is_pressed(:escape, help: "cancel") { app.go_to(:compartment(from)) }
}

fn pump_amount_screen(edit app: App, from: Size, to: Size, now: Moment) {
  hint = "or just Enter for {liters_text(app.most_to_pump(from, to))}"
  ui.panel("Pump from {from + 1} to {to + 1}", height: :fill, padding: (1, 0), () => {
    if field_row("pumped", "Liters", edit app.typed_liters, hint) { app.pump(from, to, now) }
  })

  if ui.is_pressed(:escape, help: "cancel") { app.go_to(:compartment(from)) }
}

fn delivery_screen(edit app: App, at: Size, now: Moment) {
  hint = "the docket has {liters_text(app.docket.tanker.compartments[at].liters)}"
  ui.panel("Deliver compartment {at + 1}", height: :fill, padding: (1, 0), () => {
    if field_row("metered", "Dairy's meter, L", edit app.typed_liters, hint) {
      app.deliver(at, now)
    }
  })

  if ui.is_pressed(:escape, help: "cancel") { app.go_to(:compartment(at)) }
}
