// Looking back through the docket, and taking back a mistake.
part of app

pub fn App.open_history(edit self) {
  @selected_entry = max(@docket.tanker.entries.size - 1, 0)
  @go_to(:history)
}

// A laboratory's result may come after the compartment has been washed and used again.
pub fn App.open_past_trace(edit self) {
  entry = @docket.tanker.entries.get(@selected_entry) else return
  at = match entry.event {
    :deliver(delivery) => delivery.compartment
    :fail_check(failed) => failed
    :wash(washed) => washed
    :collect(_) | :refuse(_) | :skip(_) | :pump(_) | :start_run =>
      return @warn("Choose a delivery, a failed check or a wash.")
  }

  samples = @docket.tanker_before(@selected_entry).trace(at)
  @go_to(:past_trace(PastTrace { compartment: at, time: entry.time, samples }))
}

pub data PastTrace { compartment: Size, time: Moment, samples: List<Sample> }

pub fn App.ask_to_undo(edit self) {
  last = @docket.tanker.entries.last() else return @warn("There's nothing to undo.")
  advice = if last.event is :collect(_) | :pump(_) {
    " If the milk did move, enter it again with the same compartments, or the traces will miss it."
  } else {
    ""
  }

  @question = Question { text: "Undo this? {event_text(last.event)}.{advice}", action: :undo }
}

fn App.undo(edit self, now: Moment) {
  claim if took_free_bottles((old @docket).tanker.entries) {
    took_free_bottles(@docket.tanker.entries)
  }

  claim if Docket.save returned _ {
    identical(@docket.value, (old @docket).without_last_entry(now))
  } else {
    identical(@docket.value, (old @docket).value) and @notice is some(notice) and notice.is_warning
  }

  last = copy @docket.tanker.entries.last() else panic("there was an entry to ask about")
  if not @replace_docket(@docket.without_last_entry(now)) { return }

  // The driver's next Enter is likely to be for the farm that was undone.
  match last.event {
    :collect(pickup) => @select_stop_of(pickup.reading.farm)
    :refuse(milk) => @select_stop_of(milk.farm)
    :skip(farm) => @select_stop_of(farm)
    :start_run => @select_first_waiting_stop()
    :pump(_) | :deliver(_) | :fail_check(_) | :wash(_) => {}
  }

  @notice = Notice { text: "Undone: {event_text(last.event)}." }
}
