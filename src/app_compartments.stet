// What the driver does to a compartment.
part of app

// Returns the liters that were typed, which may have commas as the screen's own figures do.
fn parse_liters(typed: Str) -> Liters? {
  text = typed.trim()
  liters = try Liters.of(try text.replace(",", "").parse_digits(10))

  // A comma anywhere else may be meant as a decimal point.
  if text.has(',') and text != liters.with_commas() { none } else { liters }
}

expect [" 1200 ", "1,200", "0"].map(typed => parse_liters(typed)) == [1200, 1200, 0]
expect parse_liters(each("", "-1", "12,5", "12.5", "1000001")) is none

pub fn App.start_pumping(edit self, from: Size) {
  if @docket.tanker.compartments[from].liters == 0 { return @show_refusal(:no_milk) }
  @go_to(:pump_target(from))
}

pub fn App.most_to_pump(self, from: Size, to: Size) -> Liters {
  min(@docket.tanker.compartments[from].liters, @docket.tanker.compartments[to].room())
}

pub fn App.choose_pump_target(edit self, from: Size, to: Size) {
  if @docket.tanker.refusal(:pump(Pumping { from, to, liters: 1 })) is some(refusal) {
    return @show_refusal(refusal)
  }

  @typed_liters.clear()
  @go_to(:pump_amount(from, to))
}

// With no amount typed, it's as much as will go.
pub fn App.pump(edit self, from: Size, to: Size, now: Moment) {
  typed: Liters? = if @typed_liters.is_blank() {
    @most_to_pump(from, to)
  } else {
    parse_liters(@typed_liters)
  }

  liters = typed else return @warn("Type the amount in whole liters.")
  @submit(:pump(Pumping { from, to, liters }), now)
}

pub fn App.start_delivery(edit self, at: Size) {
  if @docket.tanker.compartments[at].liters == 0 { return @show_refusal(:no_milk) }
  @typed_liters.clear()
  @go_to(:delivery(at))
}

pub fn App.deliver(edit self, at: Size, now: Moment) {
  metered =
    parse_liters(@typed_liters) else return @warn("Type the meter's reading in whole liters.")
  delivery = Delivery { compartment: at, liters: @docket.tanker.compartments[at].liters, metered }
  tolerance = @route.tolerance_percent
  if delivery.comparison().is_within(tolerance) { return @submit(:deliver(delivery), now) }
  @ask(
    "The docket has {liters_text(delivery.liters)}, but the dairy {delivery.comparison().text()}. That's more than the {tolerance}% allowed. Record it anyway?",
    :deliver(delivery),
  )
}

pub fn App.fail_check(edit self, at: Size) {
  if @docket.tanker.compartments[at].sources.is_empty() {
    return @warn("No milk has been in compartment {at + 1} since its last wash.")
  }

  @ask(
    "Has compartment {at + 1} failed its quality check? It won't be proposed again until it's washed. An earlier load is failed from the history, with f on its delivery.",
    :fail_check(at),
  )
}

pub fn App.wash(edit self, at: Size) {
  if @docket.tanker.refusal(:wash(at)) is some(refusal) { return @show_refusal(refusal) }
  @ask("Has compartment {at + 1} been washed? Its trace will start again.", :wash(at))
}
