// Reads the council's pages, and works out which records may be applied and why there are no more.

part of councilfeed

// Why a pull went no further.
pub type Stop =
  | caught_up                   // It has all that the council had published when the pull began.
  | gap(Sequence)               // This record is missing, so any later ones have to wait.
  | disputed(Sequence)          // The council sent two different records with this number.
  | council_behind(Checkpoint)  // The feed ends at this number, which is before the checkpoint.
  | outage(Text)                // The council gave no usable answer, for this reason.

Stop is Shown {
  fn text(self) -> Text {
    match self {
      :caught_up => "caught up"
      :gap(number) => "waiting for record {number}"
      :disputed(number) => "the council sent two different records with the number {number}"
      :council_behind(latest) => "the council's feed only goes up to record {latest}"
      :outage(reason) => "no usable answer from the council: {reason}"
    }
  }
}

// Returns the records that may be applied after `checkpoint`, and why there are no more.
fn download(checkpoint: Checkpoint) -> (List<Record>, Stop) uses Council {
  claim runs_on(result.0, checkpoint)
  claim all_came_from_council(result.0)
  claim none_was_contradicted(result.0)
  claim had_to_stop(checkpoint, checkpoint + result.0.size, result.1)

  var received = Set<Record>()
  (run, stop) = read_pages(checkpoint, edit received)

  // Any page may dispute a record that was taken from another.
  undisputed = unbroken_run(received.keys(), checkpoint).size
  if undisputed < run.size {
    return (run[..undisputed], :disputed(run[undisputed].sequence))
  }

  (run, stop)
}

// Reads pages until it has caught up, or a page brings nothing that can be applied. Each page's
// records are added to `received`, whether or not they're taken.
fn read_pages(checkpoint: Checkpoint, edit received: Set<Record>) -> (List<Record>, Stop)
    uses Council {
  proved require received.is_empty()
  claim runs_on(result.0, checkpoint)
  claim all_came_from_council(result.0)
  claim had_to_stop(checkpoint, checkpoint + result.0.size, result.1)
  claim every record: Record { received.has(record) == was_sent(record) }

  // The first page sets the goal, so that a busy feed can't keep a pull going for ever.
  var run = List<Record>(), goal: Checkpoint? = none
  loop {
    invariant if goal is some(latest) {
      not run.is_empty()
        and checkpoint + run.size < latest
        and any Council.records_after(asked) returned answer {
          asked == checkpoint and answer is :page(page) and page.ends_at(latest)
        }
    } else {
      run.is_empty()
    }

    invariant every record: Record { received.has(record) == was_sent(record) }

    reached = checkpoint + run.size
    page = match Council.records_after(reached) {
      :page(page) => page
      :failed(reason) => return (run, :outage(reason))
      :timed_out | :cut_short(_) => return (run, :outage(timed_out_reason))
      :canceled => return (run, :outage(canceled_reason))
      :malformed => return (run, :outage(malformed_reason))
    }

    received.extend(page.records)
    latest = goal else page.highest_number()
    goal = latest
    more = unbroken_run(page.records, reached)
    if more.is_empty() { return (run, why_stuck(page, reached, latest)) }

    run.append(more)
    if checkpoint + run.size >= latest { return (run, :caught_up) }
  }
}

spec fn all_came_from_council(run: [Record]) -> Bool {
  every record in run {
    any Council.records_after(_) returned answer { vouches_for(answer, record) }
  }
}

spec fn vouches_for(answer: Council.records_after, record: Record) -> Bool {
  answer is :page(page) and is_undisputed(record, page.records)
}

// Whether no page had a different record with the number of one of these.
spec fn none_was_contradicted(run: [Record]) -> Bool {
  every record in run {
    every other: Record {
      if other.sequence == record.sequence and was_sent(other) { other == record }
    }
  }
}

spec fn was_sent(record: Record) -> Bool {
  any Council.records_after(_) returned answer {
    answer is :page(page) and page.records.has(record)
  }
}

// Whether the council's answers bear out `stop`, for a download that went from the checkpoint
// `start` to the record `reached`. The first page is the one that was asked for after `start`.
spec fn had_to_stop(start: Int, reached: Int, stop: Stop) -> Bool {
  if stop is :disputed(number) {
    number == reached + 1 and was_disputed(number)
  } else {
    last Council.records_after(asked) returned answer
      and (stop is :caught_up or (asked == reached and explains(answer, reached + 1, stop)))
      and (stop is :outage(_)
        or any Council.records_after(first_asked) returned first {
          first_asked == start and first is :page(page) and match stop {
            :caught_up => page.gets_to(start) and not page.gets_to(reached + 1)
            :council_behind(latest) => page.ends_at(latest) and latest < start
            :gap(_) | :disputed(_) | :outage(_) => page.gets_to(reached + 1)
          }
        })
  }
}

// Whether the council sent two different records with this number, in one page or in two.
spec fn was_disputed(number: Int) -> Bool {
  any a: Record {
    any b: Record {
      a.sequence == number and b.sequence == number and a != b and was_sent(a) and was_sent(b)
    }
  }
}

// Whether this answer to a request for the record `next` is a reason to stop.
spec fn explains(answer: Council.records_after, next: Int, stop: Stop) -> Bool {
  :page(page) = answer else return stop is :outage(_)
  match stop {
    :gap(number) => number == next and every record in page.records { record.sequence != next }
    :council_behind(latest) => page.ends_at(latest)
    :caught_up | :disputed(_) | :outage(_) => false
  }
}

// Whether the page shows that the council has given out this number.
spec fn Page.gets_to(self, number: Int) -> Bool {
  @latest >= number or any record in @records { record.sequence >= number }
}

spec fn Page.ends_at(self, number: Int) -> Bool { @gets_to(number) and not @gets_to(number + 1) }

// A page's records may be more recent than its `latest`.
fn Page.highest_number(self) -> Checkpoint {
  claim @ends_at(result)

  var highest = @latest
  for record in @records { highest = max(highest, record.sequence) }
  highest
}

// Says why a page had nothing to add after the record `reached`.
fn why_stuck(page: Page, reached: Checkpoint, latest: Checkpoint) -> Stop {
  if latest == reached { return :caught_up }
  if latest < reached { return :council_behind(latest) }

  next = reached + 1
  if page.records.any(record => record.sequence == next) { :disputed(next) } else { :gap(next) }
}
