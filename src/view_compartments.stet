// A compartment's trace, and the screens for what can be done to it.
part of view

table remark(is_to_test: Bool, is_reused: Bool) -> Str {
  true  | true  => "test · reused"
  true  | false => "test"
  false | true  => "reused"
  false | false => ""
}

fn samples_text(count: Int) -> Text { count.with_noun("sample", "samples") }

// `to_test` has pickups' indexes in the entries.
fn sample_list(edit app: App, title: Str, samples: [Sample], to_test: Set<Size> = Set()) {
  reused = are_reused(app.docket.tanker, samples)
  remarks: List<Text> =
    List.filled_by(samples.size, row => remark(to_test.has(samples[row].source), reused[row]))
  columns = [
    fitted_column("Bottle", samples.map(sample => "{sample.reading.bottle}"), :right),
    ui.TableColumn { title: "Farm" },
    fitted_column("Supplier", samples.map(sample => "{sample.reading.farm.supplier}"), :left),
    time_column("Collected"),
    fitted_column("", remarks, :right),
  ]

  ui.panel(title, height: :fill, () => {
    selected = app.selected_sample
    app.selected_sample = ui.table_list(
      "samples",
      columns,
      samples.size,
      selected,
      (row, column) => {
        Sample { time, reading, .. } = samples[row]
        cells: List<Text> = [
          "{reading.bottle}",
          reading.farm.name,
          reading.farm.supplier,
          time_text(app.zone.value, time),
          remarks[row],
        ]
        ui.label(cells[column], style: milk_style(reading.farm.milk), align: columns[column].align)
      },
    )
  })
}

fn compartment_title(tanker: Tanker, at: Size) -> Text {
  count = tanker.compartments[at].sources.size
  state = match tanker.standing(at) {
    :sound => return "Compartment {at + 1} since its last wash: {samples_text(count)}"
    :suspect => "is suspect"
    :failed(:own_check) => "failed its check"
    :failed(:pumped_into) => "was pumped into from a FAILED one"
  }

  "Compartment {at + 1} {state}. To test: {samples_text(tanker.to_test(at).size)}"
}

fn compartment_screen(edit app: App, at: Size) {
  title = compartment_title(app.docket.tanker, at)
  sample_list(edit app, title, app.docket.tanker.trace(at), app.docket.tanker.to_test(at))
  if ui.is_pressed(:char('p'), help: "pump") { app.start_pumping(at) }
  if ui.is_pressed(:char('d'), help: "deliver") { app.start_delivery(at) }
  if ui.is_pressed(:char('f'), help: "failed check") { app.fail_check(at) }
  if ui.is_pressed(:char('w'), help: "wash") { app.wash(at) }
  if ui.is_pressed(:char('u'), help: "undo") { app.ask_to_undo() }
  if ui.is_pressed(:escape, help: "back") { app.go_to(:stops) }
  if pressed_compartment(app.docket.tanker) is some(other) { app.go_to(:compartment(other)) }
}

fn pump_target_screen(edit app: App, from: Size) {
  ui.panel("Pump from {from + 1}", height: :fill, padding: (1, 0), () => {
    ui.text("Press the number of the compartment to pump into.")
  })

  if pressed_compartment(app.docket.tanker) is some(to) { app.choose_pump_target(from, to) }
  if ui.is_pressed(:escape, help: "cancel") { app.go_to(:compartment(from)) }
}

fn pump_amount_screen(edit app: App, from: Size, to: Size, now: Moment) {
  hint = "or just Enter for {liters_text(app.most_to_pump(from, to))}"
  ui.panel("Pump from {from + 1} to {to + 1}", height: :fill, padding: (1, 0), () => {
    if field_row("pumped", "Liters", edit app.typed_liters, hint) { app.pump(from, to, now) }
  })

  if ui.is_pressed(:escape, help: "cancel") { app.go_to(:compartment(from)) }
}

fn delivery_screen(edit app: App, at: Size, now: Moment) {
  hint = "the docket has {liters_text(app.docket.tanker.compartments[at].liters)}"
  ui.panel("Deliver compartment {at + 1}", height: :fill, padding: (1, 0), () => {
    if field_row("metered", "Dairy's meter, L", edit app.typed_liters, hint) {
      app.deliver(at, now)
    }
  })

  if ui.is_pressed(:escape, help: "cancel") { app.go_to(:compartment(at)) }
}
