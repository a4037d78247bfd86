// What the screen shows, and what each key does.
import extra/term_ui as ui
import extra/tui { Style }
import ./app { App, PastTrace, Placing }
import ./bottles { are_reused }
import ./events { Entry, Reading, receivers }
import ./form { Field }
import ./meter { Comparison }
import ./route { Farm, MilkKind, Stop }
import ./run { Miss, Progress, Run }
import ./tanker { Sample, Tanker }
import ./units { Liters, celsius_text, liters_text }
import ./words { compartments_text, event_text, time_text }

part view_compartments, view_farms, view_history

const strong = Style { bold: true }
const muted = Style { dim: true }
const caution = Style { color: :yellow }
const alarm = Style { color: :red, bold: true }

// This runs again after every key, so the state changes only inside a handler.
pub fn show(edit app: App, now: Moment) {
  ui.row(() => {
    ui.label(app.route.name, style: strong, width: :fill)
    ui.label("Limit {celsius_text(app.route.max_celsius)}")
  })

  tanker_panel(app.docket.tanker)
  match copy app.screen {
    :stops => stops_screen(edit app, now)
    :reading => reading_screen(edit app)
    :placing(placing) => placing_screen(edit app, placing, now)
    :depth_after(placing) => depth_after_screen(edit app, placing)
    :compartment(at) => compartment_screen(edit app, at)
    :pump_target(from) => pump_target_screen(edit app, from)
    :pump_amount(from, to) => pump_amount_screen(edit app, from, to, now)
    :delivery(at) => delivery_screen(edit app, at, now)
    :history => history_screen(edit app)
    :past_trace(past) => past_trace_screen(edit app, past)
    :correction(source) => correction_screen(edit app, source, now)
  }

  if app.notice is some(notice) {
    ui.text(notice.text, style: if notice.is_warning { alarm } else { strong })
  }

  ui.row(gap: 2, () => {
    if app.screen is :stops and app.question is none {
      ui.label("1-{app.docket.tanker.compartments.size} compartment")
    }

    ui.key_help()
  })

  if app.question is some(question) { question_dialog(edit app, question.text, now) }
}

// Enter doesn't answer, since the driver has often just pressed it.
fn question_dialog(edit app: App, text: Str, now: Moment) {
  claim before App.answer_yes(_, _) { last ui.is_pressed(key) returned true and key == :char('y') }

  ui.dialog("question", "Please check", width: :fixed(60), gap: 1, () => {
    ui.text(text, style: strong)
    if ui.is_pressed(:char('y'), help: "yes") { app.answer_yes(now) }
    if ui.is_pressed(:char('n'), help: "no") or ui.is_pressed(:escape) { app.question = none }
    ui.key_help()
  })
}

table milk_style(milk: MilkKind) -> Style {
  :organic      => Style { color: :green }
  :conventional => Style {}
}

fn tanker_panel(tanker: Tanker) {
  var level_width = 18
  for compartment in tanker.compartments {
    level_width = max(level_width, level_text(compartment.capacity, compartment.capacity).size)
  }

  ui.panel("Tanker", padding: (1, 0), () => {
    for at in 0..tanker.compartments.size { compartment_row(tanker, at, level_width) }
  })
}

fn level_text(liters: Liters, capacity: Liters) -> Text {
  "{liters.with_commas()} of {liters_text(capacity)}"
}

fn compartment_row(tanker: Tanker, at: Size, level_width: Size) {
  compartment = tanker.compartments[at]
  level = level_text(compartment.liters, compartment.capacity)
  (contents, style) = contents_of(tanker, at)
  ui.row(gap: 2, () => {
    ui.label("{at + 1}", style: strong)
    ui.progress_bar(compartment.liters, compartment.capacity, style: style)
    ui.label(level, align: :right, width: :fixed(level_width))
    ui.label(contents, style: style, width: :fixed(28))
  })
}

fn contents_of(tanker: Tanker, at: Size) -> (Text, Style) {
  compartment = tanker.compartments[at]
  milk = tanker.milk_in(at)
  samples = samples_text(compartment.sources.size)
  match tanker.mark(at) {
    :failed => return ("FAILED, {samples}", alarm)
    :suspect => return ("SUSPECT, {samples}", alarm)
    :unmarked => {}
  }

  if compartment.sources.is_empty() { return ("clean", Style {}) }
  if compartment.liters == 0 { return ("unwashed after {milk.title}", muted) }
  ("{milk.title}, {samples}", milk_style(milk))
}

// A column that's wide enough for every cell, since part of a number is no use. Figures
// that are aligned right get a space more, to set them apart, unless room is tight.
fn fitted_column(
  title: Str,
  cells: [Text],
  align: ui.Align,
  is_tight: Bool = false,
) -> ui.TableColumn {
  from title

  widest = cells.map(cell => cell.char_count()).max() else 0
  padding = if align is :right and not is_tight { 1 } else { 0 }
  ui.TableColumn { title, width: :fixed(max(widest, title.char_count()) + padding), align }
}

fn time_column(title: Str) -> ui.TableColumn { ui.TableColumn { title, width: :fixed(14) } }

data Paragraph { text: Text, style: Style }

fn Paragraph.rows_in(self, columns: Size) -> Int {
  tui.wrap([tui.Run { text: @text }], columns).size
}

// Shows as much of it as there are spare rows for, and takes those off.
fn Paragraph.show_within(self, columns: Size, edit spare_rows: Int) {
  rows = min(@rows_in(columns), spare_rows)
  if rows <= 0 { return }
  ui.column(height: :fixed(rows), () => ui.text(@text, style: @style))
  spare_rows -= rows
}

// A line of a form, which returns true when Enter is pressed in it.
fn field_row(name: Str, title: Str, edit value: Text, hint: Str) -> Bool {
  var is_entered = false
  ui.row(gap: 1, () => {
    has_focus = ui.has_focus(name)
    ui.label(if has_focus { "▸" } else { " " }, style: strong)
    ui.label(title, style: if has_focus { strong } else { Style {} }, width: :fixed(17))
    is_entered = ui.text_input(name, edit value, width: :fixed(12))
    ui.label(hint, style: muted)
  })

  is_entered
}

// Returns the compartment whose number was just pressed.
fn pressed_compartment(tanker: Tanker) -> Size? {
  for at, digit in "123456789".char_list()[..tanker.compartments.size] {
    if ui.is_pressed(:char(digit)) { return at }
  }

  none
}
