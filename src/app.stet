// The state of the interface, and what the driver can do to it.
import zone { Zone }
import ./bottles { bottle_holder, clashing_farm, took_free_bottles, would_share_bottle }
import ./caution { cautions, spoils_milk }
import ./chart { Advice, advise, is_best_advice, liters_at, liters_on_chart }
import ./corrections { is_in_bottle }
import ./docket { Docket }
import ./docket_file { DocketFile }
import ./events {
  Correction, Delivery, Entry, Event, LateResult, Pickup, Pumping, Reading, WarmMilk,
}
import ./form { Field, Form, Mistake, TooWarm, parse_bottle, pumped_down }
import ./kinds { changed_kind, kinds_agree }
import ./plan
import ./route { Farm, Route, Stop }
import ./run { Run }
import ./tanker { Refusal, Sample, is_trace, is_up_to_date }
import ./units { Liters, celsius_text, liters_text }
import ./words {
  caution_text, clash_text, event_text, kind_in_change_text, leftover_text, refusal_text,
  save_failure_text, shortfall_text, time_text,
}

part app_compartments, app_farms, app_history

pub type Screen =
  | stops
  | reading
  | placing(Placing)
  | depth_after(Placing)
  | compartment(at: Size)
  | pump_target(from: Size)
  | pump_amount(from: Size, to: Size)
  | delivery(at: Size)
  | history
  | past_trace(PastTrace)
  | correction(source: Size)

pub data Notice { text: Text, is_warning: Bool = false }

pub type Action = record(Event) | undo

// The action is taken only if the driver answers yes.
pub data Question { text: Text, action: Action }

// This is copied for every key, so the large parts are frozen.
pub data App {
  route: Frozen<Route>,
  // What's saved in `file`.
  docket: Frozen<Docket>,
  file: DocketFile,
  zone: Frozen<Zone>,
  screen: Screen = :stops,
  selected_stop: Size = 0,
  selected_sample: Size = 0,
  selected_entry: Size = 0,
  form: Form = Form {},
  typed_liters: Text = "",
  typed_depth_after: Text = "",
  typed_bottle: Text = "",
  notice: Notice? = none,
  question: Question? = none,
}

pub fn App.new(
  take route: Route,
  take docket: Docket,
  take file: DocketFile,
  take zone: Zone,
) -> App {
  var app = App { route: Frozen.of(route), docket: Frozen.of(docket), file, zone: Frozen.of(zone) }

  app.select_first_waiting_stop()
  app
}

pub fn App.go_to(edit self, take screen: Screen) {
  @screen = screen
  @selected_sample = 0
  @notice = none
}

fn App.warn(edit self, take text: Text) { @notice = Notice { text, is_warning: true } }

fn App.show_refusal(edit self, refusal: Refusal) { @warn(refusal_text(@docket.tanker, refusal)) }

fn App.ask(edit self, take text: Text, take event: Event) {
  claim @question is some(question) and question.action == :record(old event)
  claim identical(@docket, old @docket)

  @question = Question { text, action: :record(event) }
}

pub fn App.answer_yes(edit self, now: Moment) {
  question = @question.take() else panic("only a question takes a yes")
  match question.action {
    :record(event) => @record(event, now)
    :undo => @undo(now)
  }
}

// Records the event, but asks first if it spoils any milk, or if some that was left has gone.
fn App.submit(edit self, event: Event, now: Moment) {
  spec is_allowed = (old @docket).tanker.refusal(event) is none
  spec spoils = spoils_milk((old @docket).tanker, Entry { time: now, event })
  spec is_short = event is :collect(pickup)
    and pickup.reading.liters + pickup.reading.liters_left()
      < Run.current((old @docket).tanker.entries).liters_left(pickup.reading.farm)
  claim if is_allowed and (spoils or is_short) {
    App.record never called
      and identical(@docket, old @docket)
      and @question is some(question)
      and question.action == :record(event)
  }

  claim if is_allowed and not spoils and not is_short { App.record called }
  claim before App.record(_, recorded, _) { is_allowed and recorded == event }

  if @docket.tanker.refusal(event) is some(refusal) { return @show_refusal(refusal) }

  var doubts = cautions(@docket.tanker, event).map(caution => caution_text(caution))
  if event is :collect(pickup) and @run().shortfall(pickup.reading) is some(shortfall) {
    doubts.insert(0, shortfall_text(shortfall))
  }

  if doubts.is_empty() { return @record(event, now) }
  @ask("{doubts.join(" ")} Record it anyway?", event)
}

// Shows the changed docket, once it has been saved. It gives a warning and returns false if the
// docket disagrees with the route on a farm's kind of milk, or if the save fails.
fn App.replace_docket(edit self, take changed: Docket) -> Bool {
  claim before DocketFile.save(file, saved, previous) {
    identical(file, old @file)
      and identical(saved, old changed)
      and identical(previous, (old @docket).value)
  }

  // No entry or undo makes the route and a trace disagree on a farm's kind of milk.
  claim if result { kinds_agree(@route.value, @docket.tanker.entries) }

  claim result == (DocketFile.save returned _)
  claim identical(@docket.value, if result { old changed } else { (old @docket).value })
  claim result or (@notice is some(notice) and notice.is_warning)

  // Undoing a wash brings back a trace that wasn't there to check at the start.
  if changed_kind(@route.value, changed.tanker) is some(change) {
    @warn(kind_in_change_text(change))
    return false
  }

  @file.save(changed, previous: @docket.value) catch failure {
    @warn(save_failure_text(failure))
    return false
  }

  @docket = Frozen.of(changed)
  true
}

// If the event is refused or can't be saved, the screen stays as it is, to try again.
fn App.record(edit self, event: Event, now: Moment) {
  // The form checked the bottle, and nothing can have been recorded since.
  require match event {
    :collect(pickup) => bottle_holder(@docket.tanker, pickup.reading.bottle) is none
    :correct_bottle(correction) => clashing_farm(@docket.tanker, correction) is none
    else => true
  }

  claim if took_free_bottles((old @docket).tanker.entries) {
    took_free_bottles(@docket.tanker.entries)
  }

  claim if DocketFile.save returned _ {
    @docket.tanker.entries == (old @docket).tanker.entries + [Entry { time: now, event }]
  } else {
    identical(@docket.value, (old @docket).value) and @notice is some(notice) and notice.is_warning
  }

  claim if DocketFile.save returned _ and event is :fail_delivery(late) {
    lists_load(@screen, @docket.tanker.entries, late)
  }

  var changed: Docket = @docket.value
  changed.tanker.record(Entry { time: now, event }) catch refusal { return @show_refusal(refusal) }

  if not @replace_docket(changed) { return }
  match event {
    :collect(_) | :refuse(_) | :skip(_) => @select_next_waiting_stop()
    :start_run => @select_first_waiting_stop()
    :pump(_)
      | :deliver(_)
      | :fail_check(_)
      | :fail_delivery(_)
      | :wash(_)
      | :correct_bottle(_) => {}
  }

  @go_to(@screen_after(event))
  @notice = Notice { text: "{event_text(@zone.value, event)}." }
}

fn App.screen_after(self, event: Event) -> Screen {
  match event {
    :collect(_) | :refuse(_) | :skip(_) | :start_run => :stops
    :pump(pumping) => :compartment(pumping.to)
    :deliver(delivery) => :compartment(delivery.compartment)
    :fail_check(at) | :wash(at) => :compartment(at)
    :fail_delivery(late) => :past_trace(@trace_before(late.delivery, late.compartment))
    :correct_bottle(_) => :history
  }
}
