// Keeps an agency's listings in step with a council's feed of numbered changes.

pub module

// Neither a page nor a saved book may stop the program, whatever numbers it has.
must only panic explicitly

part sending

import backoff
import json { Json }
import tasks
import ./books
import ./listings
import ./records { is_undisputed, runs_on, unbroken_run }
import ./wording

pub type Money = records.Money

pub type Sequence = records.Sequence
pub type Checkpoint = records.Checkpoint
pub type Price = records.Price
pub type Offer = records.Offer
pub type Change = records.Change
pub type Record = records.Record
pub type Listing = listings.Listing
pub type Status = listings.Status
pub type Field = listings.Field
pub type Value = listings.Value
pub type Edit = listings.Edit
pub type LastChange = listings.LastChange
pub type Conflict = listings.Conflict
pub type Outcome = listings.Outcome
pub type ReturnedValue = listings.ReturnedValue
pub type Book = books.Book
pub type Notice = books.Notice
pub type Refusal = books.Refusal
pub type PendingEdit = books.PendingEdit
pub type UnknownListing = books.UnknownListing
pub type LateEdit = books.LateEdit
pub type OutdatedEdit = books.OutdatedEdit

// Returns an id or an address as a notice shows it, with its control characters spelled out.
pub fn printable(text: Str) -> Text { wording.printable(text) }

// `latest` is the highest number that the council has given out. Without it, a gap at the end of
// the feed would look the same as being up to date.
pub data Page is Json { latest: Checkpoint, records: List<Record> }

pub port Council {
  // Asks for the next few records after `checkpoint`. They may come with gaps and repeats, and in
  // any order.
  records_after(checkpoint: Checkpoint) within 60s -> page(Page) | failed(Text)
}

pub port Store {
  // Answers `empty` only if nothing was ever saved.
  load() within 60s -> found(Book) | empty | failed(Text)

  // Replaces the saved book, all at once, if that has the revision just before this one's. An empty
  // store's is 0. Otherwise it changes nothing, and answers `busy`.
  save(book: Book) keeps within 60s -> saved | busy | failed(Text)
}

pub type StoreError =
  | busy  // Someone else changed the book first. Nothing was saved, so try again.
  | not_loaded(Text)
  | not_confirmed(Text)  // The save either happened in full or didn't happen. A load shows which.

StoreError is Shown {
  fn text(self) -> Text {
    match self {
      :busy => "someone else changed the listings at the same time, so nothing was saved"
      :not_loaded(reason) => "can't load the listings: {reason}"
      :not_confirmed(reason) => "the listings may not have been saved: {reason}"
    }
  }
}

// Why a pull went no further.
pub type Stop =
  | caught_up                   // It has all that the council had published when the pull began.
  | gap(Sequence)               // This record is missing, so any later ones have to wait.
  | disputed(Sequence)          // The council sent two different records with this number.
  | council_behind(Checkpoint)  // The feed ends at this number, which is before the checkpoint.
  | outage(Text)                // The council gave no usable answer, for this reason.

Stop is Shown {
  fn text(self) -> Text {
    match self {
      :caught_up => "caught up"
      :gap(number) => "waiting for record {number}"
      :disputed(number) => "the council sent two different records with the number {number}"
      :council_behind(latest) => "the council's feed only goes up to record {latest}"
      :outage(reason) => "no usable answer from the council: {reason}"
    }
  }
}

// `notices` has all that haven't been dismissed, including those of earlier batches.
pub data Report { applied: List<Record>, checkpoint: Checkpoint, notices: List<Notice>, stop: Stop }

spec fn Report.describes(self, book: Book) -> Bool {
  @checkpoint == book.checkpoint and @notices == book.notices
}

spec fn Report.has_right_stop(self) -> Bool {
  had_to_stop(@checkpoint - @applied.size, @checkpoint, @stop)
}

// Records that have been applied to a copy of the saved book. Nothing is saved until the batch is
// committed, and it has to be either committed or canceled.
pub unique type Batch { pub readonly book: Book, pub readonly report: Report } must finish
  claim @report.describes(@book)
  claim @book.has_next_revision()

// Pulls a batch and commits it. A gap or an outage isn't a failure: what came before it is saved,
// and the report says why it stopped.
pub fn sync() -> Report fails StoreError uses Council, Store {
  // It only ever saves the book that it last loaded, with all that it downloaded applied.
  claim Store.save.calls.size <= 1
  claim before Store.save(next) {
    last load() returned saved
      and last download(_) returned downloaded
      and not downloaded.0.is_empty()
      and next.revision == saved.revision + 1
      and next.follows_records(saved, downloaded.0)
  }

  claim if succeeds {
    last download(_) returned downloaded and downloaded == (result.applied, result.stop)
  }

  claim if succeeds { all_came_from_council(result.applied) }
  claim if succeeds { none_was_contradicted(result.applied) }
  claim if succeeds { result.has_right_stop() }

  // A report never tells of a checkpoint or a notice that isn't saved.
  claim if succeeds {
    if result.applied.is_empty() {
      Store.save never called and last load() returned saved and result.describes(saved)
    } else {
      any Store.save(next) returned :saved { result.describes(next) }
    }
  }

  claim fails == (pull failed _ or save failed _)
  claim if fails :busy { changed_nothing() }

  pull().commit()
}

// Downloads the records after the saved checkpoint, and applies them to a copy of the book.
pub fn pull() -> Batch fails StoreError uses Council, Store {
  claim Store.save never called
  claim if succeeds { last load() returned saved and result.follows(saved) }
  claim if succeeds { all_came_from_council(result.report.applied) }
  claim if succeeds { none_was_contradicted(result.report.applied) }
  claim if succeeds { result.report.has_right_stop() }

  // Nothing that was downloaded is left out.
  claim if succeeds {
    last download(_) returned downloaded
      and downloaded == (result.report.applied, result.report.stop)
  }

  // It only fails if the book can't be read, or if someone else moved the checkpoint meanwhile.
  claim if fails {
    load failed _
      or (last load() returned saved
        and any load() returned first { first.checkpoint != saved.checkpoint })
  }

  checkpoint = load().checkpoint
  (run, stop) = download(checkpoint)

  // A download may be slow, so the batch starts from the book as it is now, with any new edits.
  var book = load()
  if book.checkpoint != checkpoint { fail :busy }

  applied = book.apply(run)
  report = Report { applied, checkpoint: book.checkpoint, notices: book.notices, stop }
  Batch { book, report }
}

// Whether this batch's book is `saved` with the batch's records applied.
spec fn Batch.follows(self, saved: Book) -> Bool {
  @book.revision == saved.revision
    and @book.follows_records(saved, @report.applied)
    and (if @report.applied.is_empty() { identical(@book, saved) })
}

// Saves the listings, the notices and the checkpoint in one write. It fails with `busy` if anything
// was saved since the pull, which this would overwrite. A batch with no records saves nothing, and
// returns its report as it was at the pull.
pub fn Batch.commit(take self) -> Report fails StoreError uses Store {
  claim Store.save.calls.size == if old @report.applied.is_empty() { 0 } else { 1 }
  claim before Store.save(saved) { saved.is_next_revision_of(old @book) }
  claim succeeds == (old @report.applied.is_empty() or Store.save returned :saved)
  claim if succeeds { result == old @report }
  claim if fails :busy { changed_nothing() }

  Batch { book, report } = take self
  if not report.applied.is_empty() { save(book) }
  report
}

// Leaves the saved book as it was, so the next pull gets the same records.
pub fn Batch.cancel(take self) uses nothing { Batch { .. } = take self }

// Saves an edit that the agency made at the time `at`. Only a send takes it to the council. It's
// refused if the field's last change, or else its saved edit, is dated after `at` and has another
// value. If a newer edit has the same value, that one stays.
pub fn edit_listing(listing_id: Str, value: Value, at: Moment)
    fails StoreError | UnknownListing | LateEdit | OutdatedEdit uses Store {
  claim before Store.save(next) {
    last load() returned saved
      and next.revision == saved.revision + 1
      and next.follows_accepted_edit(saved, listing_id, Edit { value, at })
  }

  // Each edit that was in the book is still there, or its field has one that's at least as new.
  claim before Store.save(next) {
    last load() returned saved and every earlier in saved.edits(listing_id) {
      any local in next.edits(listing_id) {
        local.value.field() == earlier.value.field() and local.at >= earlier.at
      }
    }
  }

  claim Store.save.calls.size
    == if loaded_book_accepts(listing_id, Edit { value, at }) { 1 } else { 0 }
  claim succeeds == Store.save returned :saved
  claim if fails :busy { changed_nothing() }

  // Just the late edits are refused as late, each with the change that it would have hidden.
  claim (fails LateEdit(_))
    == (last load() returned saved and saved.is_late(listing_id, Edit { value, at }))
  claim if fails LateEdit(late) {
    Store.save never called
      and late.listing_id == listing_id
      and last load() returned saved
      and saved.last_change(listing_id, value.field()) == late.last_change
  }

  // Of the others, just the outdated ones are refused as such, each with the edit that's in its
  // way.
  claim (fails OutdatedEdit(_))
    == (last load() returned saved
      and not saved.is_late(listing_id, Edit { value, at })
      and saved.is_outdated(listing_id, Edit { value, at }))
  claim if fails OutdatedEdit(outdated) {
    Store.save never called
      and outdated.listing_id == listing_id
      and outdated.newer_edit.value.field() == value.field()
      and last load() returned saved
      and saved.edits(listing_id).has(outdated.newer_edit)
  }

  var book = load()
  book.add_edit(listing_id, Edit { value, at })
  save(book)
}

// Gives up any edit of this field, so that the listing shows the council's value.
pub fn drop_edit(listing_id: Str, field: Field) fails StoreError | UnknownListing uses Store {
  claim before Store.save(next) {
    last load() returned saved
      and next.revision == saved.revision + 1
      and next.follows_edit(saved, listing_id, field, none)
  }

  claim Store.save.calls.size == if loaded_book_has(listing_id) { 1 } else { 0 }
  claim succeeds == Store.save returned :saved
  claim if fails :busy { changed_nothing() }

  var book = load()
  book.drop_edit(listing_id, field)
  save(book)
}

spec fn loaded_book_has(listing_id: Str) -> Bool {
  last load() returned saved and saved.council_listing(listing_id) is not none
}

spec fn loaded_book_accepts(listing_id: Str, local: Edit) -> Bool {
  last load() returned saved and saved.accepts(listing_id, local)
}

// Removes notices that someone has seen. It changes no listing.
pub fn dismiss(notices: [Notice]) fails StoreError uses Store {
  claim before Store.save(next) {
    last load() returned saved
      and next.revision == saved.revision + 1
      and next.follows_dismissal(saved, notices)
  }

  // A notice that nobody has seen is never lost.
  claim before Store.save(next) {
    last load() returned saved
      and every notice in saved.notices { next.notices.has(notice) or notices.has(notice) }
  }

  claim Store.save.calls.size == if notices.is_empty() or load failed _ { 0 } else { 1 }
  claim succeeds == (notices.is_empty() or Store.save returned :saved)
  claim if fails :busy { changed_nothing() }

  if notices.is_empty() { return }
  var book = load()
  book.dismiss(notices)
  save(book)
}

// Returns the saved book, or an empty one if there's none yet.
pub fn load() -> Book fails StoreError uses Store {
  // A store that can't be read is never taken for an empty one.
  claim Store.load.calls.size == 1
  claim last Store.load() returned answer and match answer {
    :found(book) if book.has_next_revision() => succeeds and identical(result, book)
    :empty => succeeds and result.is_blank()
    else => fails :not_loaded(_)
  }

  match Store.load() {
    :found(book) if book.has_next_revision() => book
    :found(_) => fail :not_loaded("the saved revision is too large")
    :empty => Book.new()
    :failed(reason) => fail :not_loaded(reason)
    :timed_out | :cut_short(_) => fail :not_loaded("the call timed out")
    :canceled => fail :not_loaded("the call was canceled")
    :malformed => fail :not_loaded("the call broke")
  }
}

spec fn changed_nothing() -> Bool {
  every Store.save(_) returned answer { answer is :busy }
}

// Each call that saves has claims on what it saves. A new one needs its own before it's listed
// here.
claim never uses Store.save except [save]
claim never uses save except [Batch.commit, edit_listing, drop_edit, dismiss, save_refusals]

fn save(take book: Book) fails StoreError uses Store {
  proved require book.has_next_revision()

  // A save that may have happened is never reported as `busy`, which says that it didn't.
  claim last Store.save(_) returned answer and match answer {
    :saved => succeeds
    :busy => fails :busy
    else => fails :not_confirmed(_)
  }

  book.advance_revision()
  match Store.save(book) {
    :saved => {}
    :busy => fail :busy
    :failed(reason) => fail :not_confirmed(reason)
    :timed_out | :cut_short(_) => fail :not_confirmed("the call timed out")
    :canceled => fail :not_confirmed("the call was canceled")
    :malformed => fail :not_confirmed("the call broke")
  }
}

// Returns the records that may be applied after `checkpoint`, and why there are no more.
fn download(checkpoint: Checkpoint) -> (List<Record>, Stop) uses Council {
  claim runs_on(result.0, checkpoint)
  claim all_came_from_council(result.0)
  claim none_was_contradicted(result.0)
  claim had_to_stop(checkpoint, checkpoint + result.0.size, result.1)

  var received = Set<Record>()
  (run, stop) = read_pages(checkpoint, edit received)

  // Any page may dispute a record that was taken from another.
  undisputed = unbroken_run(received.keys(), checkpoint).size
  if undisputed < run.size {
    return (run[..undisputed], :disputed(run[undisputed].sequence))
  }

  (run, stop)
}

// Reads pages until it has caught up, or a page brings nothing that can be applied. Each page's
// records are added to `received`, whether or not they're taken.
fn read_pages(checkpoint: Checkpoint, edit received: Set<Record>) -> (List<Record>, Stop)
    uses Council {
  proved require received.is_empty()
  claim runs_on(result.0, checkpoint)
  claim all_came_from_council(result.0)
  claim had_to_stop(checkpoint, checkpoint + result.0.size, result.1)
  claim every record: Record { received.has(record) == was_sent(record) }

  // The first page sets the goal, so that a busy feed can't keep a pull going for ever.
  var run = List<Record>(), goal: Checkpoint? = none
  loop {
    invariant if goal is some(latest) {
      not run.is_empty()
        and checkpoint + run.size < latest
        and any Council.records_after(asked) returned answer {
          asked == checkpoint and answer is :page(page) and page.ends_at(latest)
        }
    } else {
      run.is_empty()
    }

    invariant every record: Record { received.has(record) == was_sent(record) }

    reached = checkpoint + run.size
    page = match Council.records_after(reached) {
      :page(page) => page
      :failed(reason) => return (run, :outage(reason))
      :timed_out | :cut_short(_) => return (run, :outage("the call timed out"))
      :canceled => return (run, :outage("the call was canceled"))
      :malformed => return (run, :outage("the call broke"))
    }

    received.extend(page.records)
    latest = goal else page.highest_number()
    goal = latest
    more = unbroken_run(page.records, reached)
    if more.is_empty() { return (run, why_stuck(page, reached, latest)) }

    run.append(more)
    if checkpoint + run.size >= latest { return (run, :caught_up) }
  }
}

spec fn all_came_from_council(run: [Record]) -> Bool {
  every record in run {
    any Council.records_after(_) returned answer { vouches_for(answer, record) }
  }
}

spec fn vouches_for(answer: Council.records_after, record: Record) -> Bool {
  answer is :page(page) and is_undisputed(record, page.records)
}

// Whether no page had a different record with the number of one of these.
spec fn none_was_contradicted(run: [Record]) -> Bool {
  every record in run {
    every other: Record {
      if other.sequence == record.sequence and was_sent(other) { other == record }
    }
  }
}

spec fn was_sent(record: Record) -> Bool {
  any Council.records_after(_) returned answer {
    answer is :page(page) and page.records.has(record)
  }
}

// Whether the council's answers bear out `stop`, for a download that went from the checkpoint
// `start` to the record `reached`. The first page is the one that was asked for after `start`.
spec fn had_to_stop(start: Int, reached: Int, stop: Stop) -> Bool {
  if stop is :disputed(number) {
    number == reached + 1 and was_disputed(number)
  } else {
    last Council.records_after(asked) returned answer
      and (stop is :caught_up or (asked == reached and explains(answer, reached + 1, stop)))
      and (stop is :outage(_)
        or any Council.records_after(first_asked) returned first {
          first_asked == start and first is :page(page) and match stop {
            :caught_up => page.gets_to(start) and not page.gets_to(reached + 1)
            :council_behind(latest) => page.ends_at(latest) and latest < start
            :gap(_) | :disputed(_) | :outage(_) => page.gets_to(reached + 1)
          }
        })
  }
}

// Whether the council sent two different records with this number, in one page or in two.
spec fn was_disputed(number: Int) -> Bool {
  any a: Record {
    any b: Record {
      a.sequence == number and b.sequence == number and a != b and was_sent(a) and was_sent(b)
    }
  }
}

// Whether this answer to a request for the record `next` is a reason to stop.
spec fn explains(answer: Council.records_after, next: Int, stop: Stop) -> Bool {
  :page(page) = answer else return stop is :outage(_)
  match stop {
    :gap(number) => number == next and every record in page.records { record.sequence != next }
    :council_behind(latest) => page.ends_at(latest)
    :caught_up | :disputed(_) | :outage(_) => false
  }
}

// Whether the page shows that the council has given out this number.
spec fn Page.gets_to(self, number: Int) -> Bool {
  @latest >= number or any record in @records { record.sequence >= number }
}

spec fn Page.ends_at(self, number: Int) -> Bool { @gets_to(number) and not @gets_to(number + 1) }

// A page's records may be more recent than its `latest`.
fn Page.highest_number(self) -> Checkpoint {
  claim @ends_at(result)

  var highest = @latest
  for record in @records { highest = max(highest, record.sequence) }
  highest
}

// Says why a page had nothing to add after the record `reached`.
fn why_stuck(page: Page, reached: Checkpoint, latest: Checkpoint) -> Stop {
  if latest == reached { return :caught_up }
  if latest < reached { return :council_behind(latest) }

  next = reached + 1
  if page.records.any(record => record.sequence == next) { :disputed(next) } else { :gap(next) }
}
