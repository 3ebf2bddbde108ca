// Keeps an agency's listings in step with a council's feed of numbered changes.

pub module

import ./records { runs_on, unbroken_run }

pub type Money = records.Money

pub type Sequence = records.Sequence
pub type Checkpoint = records.Checkpoint
pub type Price = records.Price
pub type Offer = records.Offer
pub type Change = records.Change
pub type Record = records.Record

// `latest` is the highest number that the council has given out. Without it, a gap at the end of
// the feed would look the same as being up to date.
pub data Page { latest: Checkpoint, records: List<Record> }

pub port Council {
  // Asks for the next few records after `checkpoint`. They may come with gaps and repeats, and in
  // any order.
  records_after(checkpoint: Checkpoint) within 60s -> page(Page) | failed(Text)
}

// Why a pull went no further.
pub type Stop =
  | caught_up                   // It has all that the council had published when the pull began.
  | gap(Sequence)               // This record is missing, so any later ones have to wait.
  | disputed(Sequence)          // The council sent two different records with this number.
  | council_behind(Checkpoint)  // The feed ends at this number, which is before the checkpoint.
  | outage(Text)                // The council gave no usable answer, for this reason.

Stop is Shown {
  fn text(self) -> Text {
    match self {
      :caught_up => "caught up"
      :gap(number) => "waiting for record {number}"
      :disputed(number) => "the council sent two different records with the number {number}"
      :council_behind(latest) => "the council's feed only goes up to record {latest}"
      :outage(reason) => "no usable answer from the council: {reason}"
    }
  }
}

// Reads pages until it has caught up, or a page brings nothing that can be applied.
fn download(checkpoint: Checkpoint) -> (List<Record>, Stop) uses Council {
  claim runs_on(result.0, checkpoint)

  // The first page sets the goal, so that a busy feed can't keep a pull going for ever.
  var run = List<Record>(), goal: Checkpoint? = none
  loop {
    invariant runs_on(run, checkpoint)

    reached = checkpoint + run.size
    page = match Council.records_after(reached) {
      :page(page) => page
      :failed(reason) => return (run, :outage(reason))
      :timed_out | :cut_short(_) => return (run, :outage("the call timed out"))
      :canceled => return (run, :outage("the call was canceled"))
      :malformed => return (run, :outage("the call broke"))
    }

    latest = goal else page.highest_number()
    goal = latest
    more = unbroken_run(page.records, reached)
    if more.is_empty() { return (run, why_stuck(page, reached, latest)) }

    run.append(more)
    if checkpoint + run.size >= latest { return (run, :caught_up) }
  }
}

// A page's records may be more recent than its `latest`.
fn Page.highest_number(self) -> Checkpoint {
  var highest = @latest
  for record in @records { highest = max(highest, record.sequence) }
  highest
}

// Says why a page had nothing to add after the record `reached`.
fn why_stuck(page: Page, reached: Checkpoint, latest: Checkpoint) -> Stop {
  if latest == reached { return :caught_up }
  if latest < reached { return :council_behind(latest) }

  next = reached + 1
  if page.records.any(record => record.sequence == next) { :disputed(next) } else { :gap(next) }
}
