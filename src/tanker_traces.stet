// Whose milk could have reached a compartment, now or earlier, and the samples of it.
part of tanker

// Returns the sources that compartment `at` had after these entries. It follows the milk backward,
// only as far as the washes, so that a late result doesn't replay years of entries.
fn sources_after(entries: [Entry], at: Size) -> Set<Size> {
  claim every source: Size { result.has(source) == could_reach(entries, source, at) }

  // Whatever is in an `upstream` compartment at this point goes on to reach `at`.
  var sources = Set<Size>(), upstream = Set.of([at])
  for index, entry in reverse entries {
    invariant every source: Size {
      could_reach(entries, source, at)
        == (sources.has(source) or any other: Size {
          upstream.has(other) and could_reach(entries[..index], source, other)
        })
    }

    if upstream.is_empty() { return sources }
    match entry.event {
      :collect(pickup) if receivers(pickup.shares).any(other => upstream.has(other)) =>
        sources.add(index)
      :pump(pumping) if upstream.has(pumping.to) => upstream.add(pumping.from)
      :wash(washed) => upstream.swap_remove(washed)
      else => {}
    }
  }

  sources
}

// Returns the latest bottle number of the pickup at this index.
pub fn Tanker.bottle_of(self, source: Size) -> Bottle {
  claim is_in_bottle(@entries, source, result)

  pickup = @entries[source].pickup()
  @corrected_bottles.get(source) else pickup.reading.bottle
}

// A bottle to test, and when it was filled. `source` is its pickup's index in the entries, and
// `reading` has that pickup's latest bottle number.
pub data Sample { source: Size, time: Moment, reading: Reading }

// True if the sample is its pickup as that was recorded, but with its latest bottle number.
pub spec fn is_up_to_date(sample: Sample, entries: [Entry]) -> Bool {
  is_in_bottle(entries, sample.source, sample.reading.bottle)
    and entries[sample.source].time == sample.time
    and entries[sample.source].event is :collect(pickup)
    and sample.reading == Reading { ..pickup.reading, bottle: sample.reading.bottle }
}

pub fn Tanker.sample_of(self, source: Size) -> Sample {
  claim result.source == source and is_up_to_date(result, @entries)

  entry = @entries[source]
  Sample {
    source,
    time: entry.time,
    reading: Reading { ..entry.pickup().reading, bottle: @bottle_of(source) },
  }
}

// True if the samples are the trace of compartment `at` after the first `count` entries, with the
// bottle numbers that they have after all of them.
pub spec fn is_trace(samples: [Sample], entries: [Entry], count: Size, at: Int) -> Bool {
  if count > entries.size { return false }
  is_complete = every source: Size {
    if could_reach(entries[..count], source, at) {
      any sample in samples { sample.source == source }
    }
  }

  // No farm comes under suspicion without cause.
  is_fair = every sample in samples {
    could_reach(entries[..count], sample.source, at) and is_up_to_date(sample, entries)
  }

  is_complete and is_fair
}

// Returns the sample of each pickup whose milk could have reached this compartment since its last
// wash, the earliest first.
pub fn Tanker.trace(self, at: Size) -> List<Sample> {
  require at < @compartments.size

  claim is_trace(result, @entries, @entries.size, at)

  @samples_of(@compartments[at].sources)
}

// Returns a compartment's trace as it was just before the entry at this index, but with today's
// bottle numbers.
pub fn Tanker.trace_before(self, index: Size, at: Size) -> List<Sample> {
  require index < @entries.size

  claim is_trace(result, @entries, index, at)

  @samples_of(sources_after(@entries[..index], at))
}

fn Tanker.samples_of(self, sources: Set<Size>) -> List<Sample> {
  claim every sample in result {
    sources.has(sample.source) and is_up_to_date(sample, @entries)
  }

  claim every source: Size {
    if sources.has(source) {
      any sample in result { sample.source == source }
    }
  }

  sources.keys().sorted().map(source => @sample_of(source))
}
