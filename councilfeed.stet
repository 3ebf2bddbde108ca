// Keeps an agency's listings in step with a council's feed of numbered changes.

pub module

// Neither a page nor a saved book may stop the program, whatever numbers it has.
must only panic explicitly

part downloading, ports, sending

import backoff
import json { Json }
import tasks
import ./books
import ./listings
import ./records { is_undisputed, runs_on, unbroken_run }
import ./wording

pub type Money = records.Money

pub type Sequence = records.Sequence
pub type Checkpoint = records.Checkpoint
pub type Price = records.Price
pub type Offer = records.Offer
pub type Change = records.Change
pub type Record = records.Record
pub type Listing = listings.Listing
pub type Status = listings.Status
pub type Field = listings.Field
pub type Value = listings.Value
pub type Edit = listings.Edit
pub type LastChange = listings.LastChange
pub type Conflict = listings.Conflict
pub type Outcome = listings.Outcome
pub type ReturnedValue = listings.ReturnedValue
pub type Book = books.Book
pub type Notice = books.Notice
pub type Refusal = books.Refusal
pub type PendingEdit = books.PendingEdit
pub type UnknownListing = books.UnknownListing
pub type LateEdit = books.LateEdit
pub type OutdatedEdit = books.OutdatedEdit

// Returns an id or an address as a notice shows it, with its control characters spelled out.
pub fn printable(text: Str) -> Text { wording.printable(text) }

pub type StoreError =
  | busy  // Someone else changed the book first. Nothing was saved, so try again.
  | not_loaded(Text)
  | not_confirmed(Text)  // The save either happened in full or didn't happen. A load shows which.

StoreError is Shown {
  fn text(self) -> Text {
    match self {
      :busy => "someone else changed the listings at the same time, so nothing was saved"
      :not_loaded(reason) => "can't load the listings: {reason}"
      :not_confirmed(reason) => "the listings may not have been saved: {reason}"
    }
  }
}

// `notices` has all that haven't been dismissed, including those of earlier batches.
pub data Report { applied: List<Record>, checkpoint: Checkpoint, notices: List<Notice>, stop: Stop }

spec fn Report.describes(self, book: Book) -> Bool {
  @checkpoint == book.checkpoint and @notices == book.notices
}

spec fn Report.has_right_stop(self) -> Bool {
  had_to_stop(@checkpoint - @applied.size, @checkpoint, @stop)
}

// Records that have been applied to a copy of the saved book. Nothing is saved until the batch is
// committed, and it has to be either committed or canceled.
pub unique type Batch { pub readonly book: Book, pub readonly report: Report } must finish
  claim @report.describes(@book)
  claim @book.has_next_revision()

// Pulls a batch and commits it. A gap or an outage isn't a failure: what came before it is saved,
// and the report says why it stopped.
pub fn sync() -> Report fails StoreError uses Council, Store {
  // It only ever saves the book that it last loaded, with all that it downloaded applied.
  claim Store.save.calls.size <= 1
  claim before Store.save(next) {
    last load() returned saved
      and last download(_) returned downloaded
      and not downloaded.0.is_empty()
      and next.revision == saved.revision + 1
      and next.follows_records(saved, downloaded.0)
  }

  claim if succeeds {
    last download(_) returned downloaded and downloaded == (result.applied, result.stop)
  }

  claim if succeeds { all_came_from_council(result.applied) }
  claim if succeeds { none_was_contradicted(result.applied) }
  claim if succeeds { result.has_right_stop() }

  // A report never tells of a checkpoint or a notice that isn't saved.
  claim if succeeds {
    if result.applied.is_empty() {
      Store.save never called and last load() returned saved and result.describes(saved)
    } else {
      any Store.save(next) returned :saved { result.describes(next) }
    }
  }

  claim fails == (pull failed _ or save failed _)
  claim if fails :busy { changed_nothing() }

  pull().commit()
}

// Downloads the records after the saved checkpoint, and applies them to a copy of the book.
pub fn pull() -> Batch fails StoreError uses Council, Store {
  claim Store.save never called
  claim if succeeds { last load() returned saved and result.follows(saved) }
  claim if succeeds { all_came_from_council(result.report.applied) }
  claim if succeeds { none_was_contradicted(result.report.applied) }
  claim if succeeds { result.report.has_right_stop() }

  // Nothing that was downloaded is left out.
  claim if succeeds {
    last download(_) returned downloaded
      and downloaded == (result.report.applied, result.report.stop)
  }

  // It only fails if the book can't be read, or if someone else moved the checkpoint meanwhile.
  claim if fails {
    load failed _
      or (last load() returned saved
        and any load() returned first { first.checkpoint != saved.checkpoint })
  }

  checkpoint = load().checkpoint
  (run, stop) = download(checkpoint)

  // A download may be slow, so the batch starts from the book as it is now, with any new edits.
  var book = load()
  if book.checkpoint != checkpoint { fail :busy }

  applied = book.apply(run)

  // Only a save moves the revision. Without this step, the proof that a commit can do so is slow.
  prove book.has_next_revision()

  report = Report { applied, checkpoint: book.checkpoint, notices: book.notices, stop }
  Batch { book, report }
}

// Whether this batch's book is `saved` with the batch's records applied.
spec fn Batch.follows(self, saved: Book) -> Bool {
  @book.revision == saved.revision
    and @book.follows_records(saved, @report.applied)
    and (if @report.applied.is_empty() { identical(@book, saved) })
}

// Saves the listings, the notices and the checkpoint in one write. It fails with `busy` if anything
// was saved since the pull, which this would overwrite. A batch with no records saves nothing, and
// returns its report as it was at the pull.
pub fn Batch.commit(take self) -> Report fails StoreError uses Store {
  claim Store.save.calls.size == if old @report.applied.is_empty() { 0 } else { 1 }
  claim before Store.save(saved) { saved.is_next_revision_of(old @book) }
  claim succeeds == (old @report.applied.is_empty() or Store.save returned :saved)
  claim if succeeds { result == old @report }
  claim if fails :busy { changed_nothing() }

  Batch { book, report } = take self
  if not report.applied.is_empty() { save(book) }
  report
}

// Leaves the saved book as it was, so the next pull gets the same records.
pub fn Batch.cancel(take self) uses nothing { Batch { .. } = take self }

// Saves an edit that the agency made at the time `at`. Only a send takes it to the council. It's
// refused if the field's last change, or else its saved edit, is dated after `at` and has another
// value. If a newer edit has the same value, that one stays.
pub fn edit_listing(listing_id: Str, value: Value, at: Moment)
    fails StoreError | UnknownListing | LateEdit | OutdatedEdit uses Store {
  claim before Store.save(next) {
    last load() returned saved
      and next.revision == saved.revision + 1
      and next.follows_accepted_edit(saved, listing_id, Edit { value, at })
  }

  // Each edit that was in the book is still there, or its field has one that's at least as new.
  claim before Store.save(next) {
    last load() returned saved and every earlier in saved.edits(listing_id) {
      any local in next.edits(listing_id) {
        local.value.field() == earlier.value.field() and local.at >= earlier.at
      }
    }
  }

  claim Store.save.calls.size
    == if loaded_book_accepts(listing_id, Edit { value, at }) { 1 } else { 0 }
  claim succeeds == Store.save returned :saved
  claim if fails :busy { changed_nothing() }

  // Just the late edits are refused as late, each with the change that it would have hidden.
  claim (fails LateEdit(_))
    == (last load() returned saved and saved.is_late(listing_id, Edit { value, at }))
  claim if fails LateEdit(late) {
    Store.save never called
      and late.listing_id == listing_id
      and last load() returned saved
      and saved.last_change(listing_id, value.field()) == late.last_change
  }

  // Of the others, just the outdated ones are refused as such, each with the edit that's in its
  // way.
  claim (fails OutdatedEdit(_))
    == (last load() returned saved
      and not saved.is_late(listing_id, Edit { value, at })
      and saved.is_outdated(listing_id, Edit { value, at }))
  claim if fails OutdatedEdit(outdated) {
    Store.save never called
      and outdated.listing_id == listing_id
      and outdated.newer_edit.value.field() == value.field()
      and last load() returned saved
      and saved.edits(listing_id).has(outdated.newer_edit)
  }

  var book = load()
  book.add_edit(listing_id, Edit { value, at })
  save(book)
}

// Gives up any edit of this field, so that the listing shows the council's value.
pub fn drop_edit(listing_id: Str, field: Field) fails StoreError | UnknownListing uses Store {
  claim before Store.save(next) {
    last load() returned saved
      and next.revision == saved.revision + 1
      and next.follows_edit(saved, listing_id, field, none)
  }

  claim Store.save.calls.size == if loaded_book_has(listing_id) { 1 } else { 0 }
  claim succeeds == Store.save returned :saved
  claim if fails :busy { changed_nothing() }

  var book = load()
  book.drop_edit(listing_id, field)
  save(book)
}

spec fn loaded_book_has(listing_id: Str) -> Bool {
  last load() returned saved and saved.council_listing(listing_id) is not none
}

spec fn loaded_book_accepts(listing_id: Str, local: Edit) -> Bool {
  last load() returned saved and saved.accepts(listing_id, local)
}

// Removes notices that someone has seen. It changes no listing.
pub fn dismiss(notices: [Notice]) fails StoreError uses Store {
  claim before Store.save(next) {
    last load() returned saved
      and next.revision == saved.revision + 1
      and next.follows_dismissal(saved, notices)
  }

  // A notice that nobody has seen is never lost.
  claim before Store.save(next) {
    last load() returned saved
      and every notice in saved.notices { next.notices.has(notice) or notices.has(notice) }
  }

  claim Store.save.calls.size == if notices.is_empty() or load failed _ { 0 } else { 1 }
  claim succeeds == (notices.is_empty() or Store.save returned :saved)
  claim if fails :busy { changed_nothing() }

  if notices.is_empty() { return }
  var book = load()
  book.dismiss(notices)
  save(book)
}

// Returns the saved book, or an empty one if there's none yet.
pub fn load() -> Book fails StoreError uses Store {
  // A store that can't be read is never taken for an empty one.
  claim Store.load.calls.size == 1
  claim last Store.load() returned answer and match answer {
    :found(book) if book.has_next_revision() => succeeds and identical(result, book)
    :empty => succeeds and result.is_blank()
    else => fails :not_loaded(_)
  }

  match Store.load() {
    :found(book) if book.has_next_revision() => book
    :found(_) => fail :not_loaded("the saved revision is too large")
    :empty => Book.new()
    :failed(reason) => fail :not_loaded(reason)
    :timed_out | :cut_short(_) => fail :not_loaded(timed_out_reason)
    :canceled => fail :not_loaded(canceled_reason)
    :malformed => fail :not_loaded(malformed_reason)
  }
}

spec fn changed_nothing() -> Bool {
  every Store.save(_) returned answer { answer is :busy }
}

// Each call that saves has claims on what it saves. A new one needs its own before it's listed
// here.
claim never uses Store.save except [save]
claim never uses save except [Batch.commit, edit_listing, drop_edit, dismiss, save_refusals]

fn save(take book: Book) fails StoreError uses Store {
  proved require book.has_next_revision()

  // A save that may have happened is never reported as `busy`, which says that it didn't.
  claim last Store.save(_) returned answer and match answer {
    :saved => succeeds
    :busy => fails :busy
    else => fails :not_confirmed(_)
  }

  book.advance_revision()
  match Store.save(book) {
    :saved => {}
    :busy => fail :busy
    :failed(reason) => fail :not_confirmed(reason)
    :timed_out | :cut_short(_) => fail :not_confirmed(timed_out_reason)
    :canceled => fail :not_confirmed(canceled_reason)
    :malformed => fail :not_confirmed(malformed_reason)
  }
}
