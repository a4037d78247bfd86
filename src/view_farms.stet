// The list of stops, and the screens of a stop.
part of view

// A farm's row in the list of stops.
data StopRow {
  farm: Farm,
  liters: Text,
  left: Text = "",
  celsius: Text = "",
  bottle: Text = "",
  into: Text = "",
  remark: Text = "",
}

// The liters are the whole run's, and the other figures are the last pickup's.
fn stop_row(stop: Stop, progress: Progress, tanker: Tanker) -> StopRow {
  tally = progress.tally else return row_with_no_pickup(stop, progress.miss)
  StopRow {
    farm: stop.farm,
    liters: tally.taken.with_commas(),
    left: if tally.liters_left() > 0 { tally.liters_left().with_commas() } else { "" },
    celsius: "{tally.last.reading.celsius}",
    bottle: "{tanker.bottle_of(tally.last_source)}",
    into: compartments_text(tally.last.shares),
    remark: progress.miss.map(miss => miss_text(miss)) else "",
  }
}

// In place of the liters taken, it has those that are expected, or why there were none.
fn row_with_no_pickup(stop: Stop, miss: Miss?) -> StopRow {
  farm = stop.farm
  reason = miss else return StopRow { farm, liters: "about {stop.expected_liters.with_commas()}" }
  celsius: Text = if reason is :too_warm(refused) { "{refused}" } else { "" }
  StopRow { farm, liters: miss_text(reason), celsius }
}

table miss_text(miss: Miss) -> Str {
  :too_warm(_) => "too warm"
  :skipped     => "skipped"
}

// An optional column is shown only while some row has something in it.
table StopColumn | title: Str | align: ui.Align | is_optional: Bool {
  farm           | "Farm"     | :left           | false
  supplier       | "No."      | :left           | false
  milk           | "Milk"     | :left           | false
  liters         | "Liters"   | :right          | false
  left           | "Left"     | :right          | true
  celsius        | "°C"       | :right          | false
  bottle         | "Bottle"   | :right          | false
  into           | "Into"     | :right          | false
  remark         | ""         | :left           | true
}

fn StopRow.cell(self, column: StopColumn) -> Str {
  match column {
    :farm => @farm.name
    :supplier => @farm.supplier
    :milk => @farm.milk.title
    :liters => @liters
    :left => @left
    :celsius => @celsius
    :bottle => @bottle
    :into => @into
    :remark => @remark
  }
}

fn StopColumn.is_shown(self, rows: [StopRow]) -> Bool {
  not @is_optional or rows.any(row => not row.cell(self).is_empty())
}

// The farm's name gets the width that the others don't need.
fn StopColumn.layout(self, rows: [StopRow], is_tight: Bool) -> ui.TableColumn {
  if self is :farm { return ui.TableColumn { title: @title } }
  fitted_column(@title, rows.map(row => Text(row.cell(self))), @align, is_tight)
}

fn stop_list(edit app: App, run: Run) {
  rows = app.route.stops.map(stop => stop_row(stop, run.progress(stop.farm), app.docket.tanker))
  columns = StopColumn.all.filter(column => column.is_shown(rows))

  // The figures close up to make room for the liters left.
  layouts = columns.map(column => column.layout(rows, is_tight: columns.has(:left)))
  app.selected_stop = ui.table_list("stops", layouts, rows.size, app.selected_stop, (row, at) => {
    column = columns[at]
    ui.label(rows[row].cell(column), style: milk_style(rows[row].farm.milk), align: column.align)
  })
}

fn stops_screen(edit app: App, now: Moment) {
  run = app.run()
  stop_list(edit app, run)
  totals_line(app, run)
  if pressed_compartment(app.docket.tanker) is some(at) { app.go_to(:compartment(at)) }
  if ui.is_pressed(:enter, help: "collect") { app.open_stop() }
  if ui.is_pressed(:char('s'), help: "skip") { app.skip_stop(now) }
  if ui.is_pressed(:char('u'), help: "undo") { app.ask_to_undo() }
  if ui.is_pressed(:char('h'), help: "history") { app.open_history() }
  if ui.is_pressed(:char('n'), help: "new run") { app.start_run() }
  if ui.is_pressed(:char('q'), help: "quit") { ui.quit() }
}

fn totals_line(app: App, run: Run) {
  collected = "Collected {liters_text(run.collected)}"
  if run.delivered == 0 { return ui.text(collected) }

  comparison = Comparison { docket_liters: run.delivered, metered: run.metered }
  style = if comparison.is_within(app.route.tolerance_percent) { Style {} } else { alarm }
  ui.text("{collected}, delivered {liters_text(run.delivered)}, {comparison.text()}", style: style)
}

fn farm_title(farm: Farm) -> Text { "{farm.name} · supplier {farm.supplier} · {farm.milk.title}" }

const suspect_milk = "This milk is suspect: part of it was in a failed load."

fn reading_screen(edit app: App) {
  stop = app.stop()
  measured: Text = "= {liters_text(app.form.depth_and_liters(stop).1)}" catch _ { "" }
  limit = "at most {app.route.max_celsius}"
  is_suspect = app.docket.tanker.is_tank_suspect(stop.farm)
  var entered: Field? = none
  ui.panel(farm_title(stop.farm), height: :fill, padding: (1, 0), () => {
    if field_row("depth", "Dipstick, mm", edit app.form.depth, measured) { entered = :depth }
    if field_row("temperature", "Temperature, °C", edit app.form.temperature, limit) {
      entered = :temperature
    }

    if field_row("bottle", "Sample bottle", edit app.form.bottle, "") { entered = :bottle }
    if is_suspect { ui.text(suspect_milk, style: alarm) }
  })

  if entered is some(field) { ui.focus(app.enter_field(field).name) }
  if ui.is_pressed(:escape, help: "cancel") { app.go_to(:stops) }
}

fn reading_text(reading: Reading) -> Text {
  "{reading.depth} mm = {liters_text(reading.liters_found())}, at {celsius_text(reading.celsius)}, bottle {reading.bottle}"
}

fn proposal_paragraphs(tanker: Tanker, placing: Placing) -> List<Paragraph> {
  farm = placing.reading.farm
  shares = placing.proposal else {
    text = if tanker.is_tank_suspect(farm) {
      "{suspect_milk} Nothing is proposed."
    } else {
      "There isn't room for this {farm.milk.title} milk. Make room, or deliver first."
    }

    return [Paragraph { text, style: alarm }]
  }

  style = if placing.chosen.is_empty() { strong } else { muted }
  proposal = Paragraph { text: "Proposed: {shares_text(shares, receivers(shares))}.", style }
  later = placing.full_at else return [proposal]
  [proposal, Paragraph { text: "There may be no room left for {later.name}.", style: caution }]
}

fn choice_paragraphs(app: App, placing: Placing) -> List<Paragraph> {
  if placing.chosen.is_empty() { return [] }
  shares = app.shares(placing) else panic("a choice always has shares")
  choice = Paragraph { text: "Your choice: {shares_text(shares, placing.chosen)}.", style: strong }
  unplaced = placing.reading.liters - shares.sum()
  if unplaced == 0 { return [choice] }
  [choice, Paragraph { text: "{liters_text(unplaced)} still needs a compartment.", style: alarm }]
}

const how_to_choose = "To choose for yourself, press the compartments' numbers in the order that you'll fill them. Press a number again to take it off."

// Enter records the driver's choice, so that gets its rows first, then the proposal, and the help
// last.
fn placing_details(app: App, placing: Placing) {
  ui.with_size((columns, rows) => {
    choice = choice_paragraphs(app, placing)
    var spare_rows = rows - choice.sum(paragraph => paragraph.rows_in(columns))
    for paragraph in proposal_paragraphs(app.docket.tanker, placing) {
      paragraph.show_within(columns, edit spare_rows)
    }

    for paragraph in choice { ui.text(paragraph.text, style: paragraph.style) }
    Paragraph { text: how_to_choose, style: muted }.show_within(columns, edit spare_rows)
  })
}

fn placing_screen(edit app: App, placing: Placing, now: Moment) {
  reading = placing.reading
  ui.panel(farm_title(reading.farm), height: :fill, padding: (1, 0), () => {
    ui.label(reading_text(reading))
    if reading.rest is some(rest) {
      ui.label(
        "Down to {rest.depth} mm: {liters_text(reading.liters)} taken, {liters_text(rest.liters)} left",
        style: strong,
      )
    }

    placing_details(app, placing)
  })

  // This is below the panel, so that a long list of compartments can't crowd it out.
  if app.advice(placing) is some(advice) {
    ui.text(
      "You can pump down to {advice.depth} mm, taking {liters_text(advice.liters)}. Press l to enter the depth.",
      style: strong,
    )
  }

  if pressed_compartment(app.docket.tanker) is some(at) { app.go_to(:placing(placing.toggled(at))) }
  if ui.is_pressed(:enter, help: "record") { app.collect(placing, now) }
  if ui.is_pressed(:char('l'), help: "leave some") { app.start_leaving_some(placing) }
  if ui.is_pressed(:escape, help: "back") { app.go_to(:reading) }
}

fn depth_after_screen(edit app: App, placing: Placing) {
  hint = "or just Enter for the whole tank"
  ui.panel(farm_title(placing.reading.farm), height: :fill, padding: (1, 0), () => {
    ui.label(reading_text(placing.reading))
    if field_row("depth_after", "Depth after, mm", edit app.typed_depth_after, hint) {
      app.leave_some(placing)
    }
  })

  if ui.is_pressed(:escape, help: "back") { app.go_to(:placing(placing)) }
}

fn shares_text(shares: [Liters], order: [Size]) -> Text {
  order.map(at => "{liters_text(shares[at])} into {at + 1}").join(", then ")
}
