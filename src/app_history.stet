// Looking back through the docket, and taking back a mistake.
part of app

pub fn App.open_history(edit self) {
  @selected_entry = max(@docket.tanker.entries.size - 1, 0)
  @go_to(:history)
}

// True if the screen lists just the pickups that could have reached the load of this late result.
spec fn lists_load(screen: Screen, entries: [Entry], late: LateResult) -> Bool {
  screen is :past_trace(past)
    and late.delivery < entries.size
    and is_trace(past.samples, entries, late.delivery, late.compartment)
}

pub fn App.open_past_trace(edit self) {
  claim if (old @docket).tanker.entries.get(old @selected_entry) is some(entry)
      and entry.event is :fail_delivery(late) {
    lists_load(@screen, @docket.tanker.entries, late)
  }

  // Whichever list it opens has each pickup's latest bottle number.
  claim if old @screen is :history and @screen is :past_trace(past) {
    every sample in past.samples { is_up_to_date(sample, @docket.tanker.entries) }
  }

  entry = @docket.tanker.entries.get(@selected_entry) else return
  past = match entry.event {
    :deliver(delivery) => @trace_before(@selected_entry, delivery.compartment)
    :fail_check(at) | :wash(at) => @trace_before(@selected_entry, at)
    :fail_delivery(late) => @trace_before(late.delivery, late.compartment)
    :collect(_) | :refuse(_) | :skip(_) | :pump(_) | :start_run | :correct_bottle(_) =>
      return @warn("Choose a delivery, a failed check or a wash.")
  }

  @go_to(:past_trace(past))
}

pub data PastTrace { compartment: Size, time: Moment, samples: List<Sample> }

// Returns a compartment's trace as it was just before the entry at this index.
fn App.trace_before(self, index: Size, at: Size) -> PastTrace {
  require index < @docket.tanker.entries.size

  claim is_trace(result.samples, @docket.tanker.entries, index, at)

  samples = @docket.tanker.trace_before(index, at)
  PastTrace { compartment: at, time: @docket.tanker.entries[index].time, samples }
}

// A laboratory's result may come after the compartment has been washed and used again.
pub fn App.fail_delivery(edit self) {
  late =
    @docket.tanker.late_result_for(@selected_entry) else return @show_refusal(:no_such_delivery)
  @ask(
    "Has the load delivered from compartment {late.compartment + 1} on {time_text(@zone.value, late.delivered_at)} failed its quality check?",
    :fail_delivery(late),
  )
}

pub fn App.start_correction(edit self) {
  if @docket.tanker.entries.get(@selected_entry)?.event is not some(:collect(_)) {
    return @show_refusal(:no_such_pickup)
  }

  @typed_bottle.clear()
  @go_to(:correction(@selected_entry))
}

// `source` is the pickup's index in the entries.
pub fn App.correct_bottle(edit self, source: Size, now: Moment) {
  spec entries = (old @docket).tanker.entries
  spec typed = (old @typed_bottle).trim().parse_digits(10)

  // What's submitted is the number that was typed, for this pickup, and the tanker accepts it.
  claim before App.submit(_, event, _) {
    event is :correct_bottle(correction)
      and correction.source == source
      and typed == some(correction.to)
      and (old @docket).tanker.refusal(event) is none
  }

  // Any new number is submitted, unless two pickups in the present traces would then share it.
  claim (App.submit called)
    == (typed is some(bottle)
      and not is_in_bottle(entries, source, bottle)
      and not would_share_bottle(entries, source, bottle))

  to = parse_bottle(@typed_bottle) catch mistake { return @warn(mistake.message) }
  reading = @docket.tanker.sample_of(source).reading
  if to == reading.bottle {
    @go_to(:history)
    return @show_refusal(:same_bottle)
  }

  correction = Correction { source, farm: reading.farm, from: reading.bottle, to }
  if clashing_farm(@docket.tanker, correction) is some(farm) { return @warn(clash_text(to, farm)) }
  @submit(:correct_bottle(correction), now)
}

pub fn App.ask_to_undo(edit self) {
  last = @docket.tanker.entries.last() else return @warn("There's nothing to undo.")
  reminder = if last.event is :collect(_) | :pump(_) {
    " If the milk did move, enter it again with the same compartments, or the traces will miss it."
  } else {
    ""
  }

  @question = Question {
    text: "Undo this? {event_text(@zone.value, last.event)}.{reminder}",
    action: :undo,
  }
}

fn App.undo(edit self, now: Moment) {
  claim if took_free_bottles((old @docket).tanker.entries) {
    took_free_bottles(@docket.tanker.entries)
  }

  claim if DocketFile.save returned _ {
    identical(@docket.value, (old @docket).without_last_entry(now))
  } else {
    identical(@docket.value, (old @docket).value) and @notice is some(notice) and notice.is_warning
  }

  last = copy @docket.tanker.entries.last() else panic("there was an entry to ask about")
  if not @replace_docket(@docket.without_last_entry(now)) { return }

  // The driver's next Enter is likely to be for the farm that was undone.
  match last.event {
    :collect(pickup) => @select_stop_of(pickup.reading.farm)
    :refuse(milk) => @select_stop_of(milk.farm)
    :skip(farm) => @select_stop_of(farm)
    :start_run => @select_first_waiting_stop()
    :pump(_)
      | :deliver(_)
      | :fail_check(_)
      | :fail_delivery(_)
      | :wash(_)
      | :correct_bottle(_) => {}
  }

  @notice = Notice { text: "Undone: {event_text(@zone.value, last.event)}." }
}
