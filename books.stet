// The agency's local copy. The listings and the checkpoint are one value, so that neither can be
// saved without the other.

part proofs/books

import json { Json }
import ./listings {
  Conflict, Edit, Entry, Field, Findings, LastChange, Listing, ReturnedValue, Value, changed,
  is_overruled_by, last_change_after, new_value,
}
import ./records { Change, Checkpoint, Record, is_undisputed, runs_on, unbroken_run }
import ./wording { printable }

// Something that a person at the agency should look at.
pub type Notice =
  | conflict(Conflict)
  | unknown_listing(Record)  // The record changes a listing that the council never listed.
  | refusal(Refusal)
  | returned_value(ReturnedValue)

// The council wouldn't publish these changes of ours.
pub data Refusal { listing_id: Text, changes: List<Change>, reason: Text }

Notice is Json

Notice is Shown {
  fn text(self) -> Text {
    match self {
      :conflict(conflict) => conflict.text()
      :unknown_listing(record) => "record {record.sequence} ({record.change}) is for {printable(record.listing_id)}, which isn't listed"
      :refusal(refusal) => "the council refused our changes to {printable(refusal.listing_id)}: {printable(refusal.reason)}"
      :returned_value(returned) => returned.text()
    }
  }
}

// Notices stay in the book until they're dismissed, so a crash just after a save can't lose one.
// `revision` counts the saves, so that a store can refuse a book that was made from an old one.
pub type Book {
  pub readonly revision: Int where it >= 0,
  pub readonly checkpoint: Checkpoint,
  pub readonly notices: List<Notice>,
  entries: Map<Text, Entry>,
}

pub Book is Json { is_saved = true }

// Returns the id of the listing that isn't sent while this notice is open.
fn Notice.held_id(self) -> Text? {
  match self {
    :conflict(conflict) => conflict.record.listing_id
    :refusal(refusal) => refusal.listing_id
    :unknown_listing(_) | :returned_value(_) => none
  }
}

pub data UnknownListing { listing_id: Text }

UnknownListing is Shown {
  fn text(self) -> Text { "the council hasn't listed {printable(@listing_id)}" }
}

// The edit was refused, because the council gave its field another value after it was made.
pub data LateEdit { listing_id: Text, last_change: LastChange }

LateEdit is Shown {
  fn text(self) -> Text {
    LastChange { sequence, at, value } = @last_change
    "our edit of {printable(@listing_id)} is older than record {sequence} ({value} at {at}), so it wasn't saved"
  }
}

// The edit was refused, because its field has a newer edit with another value.
pub data OutdatedEdit { listing_id: Text, newer_edit: Edit }

OutdatedEdit is Shown {
  fn text(self) -> Text {
    Edit { value, at } = @newer_edit
    "our edit of {printable(@listing_id)} is older than the one that's saved ({value} at {at}), so it wasn't saved"
  }
}

// An edit whose value differs from the council's in the book.
pub data PendingEdit { listing_id: Text, local: Edit }

PendingEdit is Shown {
  fn text(self) -> Text { "{printable(@listing_id)}: {@local.value}" }
}

pub fn Book.new() -> Book {
  Book { revision: 0, checkpoint: 0, notices: [], entries: Map() }
}

internal spec fn Book.is_blank(self) -> Bool {
  @revision == 0 and @checkpoint == 0 and @notices.is_empty() and @entries.is_empty()
}

// Returns the ids in the order that the council first listed them.
pub fn Book.listing_ids(self) -> List<Text> {
  claim every listing_id: Text {
    result.has(listing_id) == (@council_listing(listing_id) is not none)
  }

  @entries.keys()
}

// Returns the listing with the agency's edits on top.
pub fn Book.listing(self, listing_id: Str) -> Listing? {
  claim every local in @edits(listing_id) { result is some(shown) and shown.has(local.value) }
  claim (result is none) == (@council_listing(listing_id) is none)
  claim every field: Field {
    @edits(listing_id).any(local => local.value.field() == field)
      or result?.get(field) == @council_listing(listing_id)?.get(field)
  }

  (try @entries.get(listing_id)).listing()
}

// Returns the listing as the council has it.
pub fn Book.council_listing(self, listing_id: Str) -> Listing? { @entries.get(listing_id)?.council }

pub fn Book.edits(self, listing_id: Str) -> List<Edit> {
  entry = @entries.get(listing_id) else return []
  entry.edits
}

// Returns them in the order of the ids, and then by address, price and status.
pub fn Book.pending_edits(self) -> List<PendingEdit> {
  claim every pending: PendingEdit {
    result.has(pending) == @is_pending(pending.listing_id, pending.local)
  }

  var pending = List<PendingEdit>()
  for listing_id, entry in @entries {
    invariant every found: PendingEdit {
      pending.has(found)
        == (not _rest.has(found.listing_id) and @is_pending(found.listing_id, found.local))
    }

    pending.append(entry.pending_edits().map(local => PendingEdit { listing_id, local }))
  }

  pending
}

spec fn Book.is_pending(self, listing_id: Str, local: Edit) -> Bool {
  @has_edit(listing_id, local) and @council_listing(listing_id)?.has(local.value) == false
}

// Returns the ids of the listings with pending edits, in the order of `listing_ids`.
internal fn Book.pending_ids(self) -> List<Text> {
  claim every listing_id: Text {
    result.has(listing_id) == any local in @edits(listing_id) { @is_pending(listing_id, local) }
  }

  claim every i in 0..result.size { not result[..i].has(result[i]) }

  @entries.keys().filter(listing_id => @listing(listing_id) != @council_listing(listing_id))
}

internal fn Book.held_ids(self) -> Set<Text> {
  claim every listing_id: Text { result.has(listing_id) == @is_held(listing_id) }

  Set.of(@notices.filter_map(notice => notice.held_id()))
}

internal spec fn Book.is_held(self, listing_id: Str) -> Bool {
  any notice in @notices {
    (notice is :conflict(conflict) and conflict.record.listing_id == listing_id)
      or (notice is :refusal(refusal) and refusal.listing_id == listing_id)
  }
}

internal fn Book.changes_to_send(self, listing_id: Str) -> List<Change> {
  claim if @council_listing(listing_id) is some(council) and @listing(listing_id) is some(shown) {
    result == listings.changes_to_send(council, shown)
  }

  entry = @entries.get(listing_id) else return []
  listings.changes_to_send(entry.council, entry.listing())
}

internal fn Book.last_change(self, listing_id: Str, field: Field) -> LastChange? {
  (try @entries.get(listing_id)).last_change(field)
}

// Saves can't count this far, so only a damaged book has no next revision.
internal fn Book.has_next_revision(self) -> Bool { @revision < Int.max_value() }

internal fn Book.advance_revision(edit self) {
  proved require @has_next_revision()

  @revision += 1
}

internal spec fn Book.is_next_revision_of(self, earlier: Book) -> Bool {
  @revision == earlier.revision + 1 and identical(self, Book { ..earlier, revision: @revision })
}

internal fn Book.add_edit(edit self, listing_id: Str, local: Edit)
    fails UnknownListing | LateEdit | OutdatedEdit {
  claim succeeds == (old self).accepts(listing_id, local)
  claim if fails { identical(self, old self) }
  claim if succeeds { @follows_accepted_edit(old self, listing_id, local) }

  edit entry = @entries.get(listing_id) else fail UnknownListing { listing_id }
  if entry.newer_change(local) is some(last_change) { fail LateEdit { listing_id, last_change } }
  if entry.newer_edit(local) is some(newer_edit) { fail OutdatedEdit { listing_id, newer_edit } }

  // Saving the same value under an earlier date would let an older record overwrite it.
  if not entry.has_later_repeat(local) { entry.add_edit(local) }
}

internal spec fn Book.accepts(self, listing_id: Str, local: Edit) -> Bool {
  @council_listing(listing_id) is not none
    and not @is_late(listing_id, local)
    and not @is_outdated(listing_id, local)
}

// Whether the saved edit of this edit's field is dated after it, and has another value.
internal spec fn Book.is_outdated(self, listing_id: Str, local: Edit) -> Bool {
  any saved in @edits(listing_id) {
    saved.value.field() == local.value.field()
      and saved.at > local.at
      and saved.value != local.value
  }
}

// Whether this is `earlier` with this edit, which keeps the later date if it was there already.
internal spec fn Book.follows_accepted_edit(
  self,
  earlier: Book,
  listing_id: Str,
  local: Edit,
) -> Bool {
  if any saved in earlier.edits(listing_id) { saved.value == local.value and saved.at > local.at } {
    identical(self, Book { ..earlier, revision: @revision })
  } else {
    @follows_edit(earlier, listing_id, local.value.field(), local)
  }
}

// Whether the last change of the edit's field is dated after the edit, and gave another value.
internal spec fn Book.is_late(self, listing_id: Str, local: Edit) -> Bool {
  @last_change(listing_id, local.value.field()) is some(change)
    and change.at > local.at
    and change.value != local.value
}

internal fn Book.drop_edit(edit self, listing_id: Str, field: Field) fails UnknownListing {
  claim succeeds == ((old self).council_listing(listing_id) is not none)
  claim if succeeds { @follows_edit(old self, listing_id, field, none) }

  edit entry = @entries.get(listing_id) else fail UnknownListing { listing_id }
  entry.drop_edit(field)
}

// Whether this is `earlier` with `now` as the edit of one field of one listing, and otherwise the
// same. This and the other `follows_` functions leave out the revision, which only a save moves.
internal spec fn Book.follows_edit(
  self,
  earlier: Book,
  edited_id: Str,
  field: Field,
  now: Edit?,
) -> Bool {
  identical(self, Book { ..earlier, revision: @revision, entries: @entries })
    and @has_exact_last_changes(earlier, [])
    and @remembers_edit_of(earlier, edited_id, field)
    and every listing_id: Text {
      @council_listing(listing_id) == earlier.council_listing(listing_id) and every local: Edit {
        @has_edit(listing_id, local)
          == if listing_id == edited_id and local.value.field() == field {
            now == local
          } else {
            earlier.has_edit(listing_id, local)
          }
      }
    }
}

// Whether the taken-back values are those of `earlier`, and that of its pending edit of this field.
spec fn Book.remembers_edit_of(self, earlier: Book, edited_id: Str, field: Field) -> Bool {
  every listing_id: Text {
    every value: Value {
      @has_taken_back(listing_id, value)
        == (earlier.has_taken_back(listing_id, value)
          or (listing_id == edited_id
            and value.field() == field
            and any local in earlier.edits(listing_id) {
              local.value == value and earlier.is_pending(listing_id, local)
            }))
    }
  }
}

internal fn Book.dismiss(edit self, notices: [Notice]) {
  claim @follows_dismissal(old self, notices)

  dismissed = Set.of(notices)
  @notices.retain(notice => not dismissed.has(notice))
}

// Whether this is `earlier` without the `dismissed` notices, and otherwise the same.
internal spec fn Book.follows_dismissal(self, earlier: Book, dismissed: [Notice]) -> Bool {
  @notices == earlier.notices.filter(notice => not dismissed.has(notice))
    and identical(self, Book { ..earlier, revision: @revision, notices: @notices })
}

// Adds a notice of each refusal that has none, and returns whether there was any to add.
internal fn Book.add_refusals(edit self, refusals: [Refusal]) -> Bool {
  claim @follows_refusals(old self, refusals)
  claim result == any refusal in refusals { not (old @notices).has(:refusal(refusal)) }

  open = Set.of(@notices)
  added = refusals.map(refusal => Notice.refusal(refusal)).filter(notice => not open.has(notice))
  @notices.extend(added)
  not added.is_empty()
}

// Whether this is `earlier` with a notice added for each of `refusals` that had none, and otherwise
// the same.
internal spec fn Book.follows_refusals(self, earlier: Book, refusals: [Refusal]) -> Bool {
  identical(self, Book { ..earlier, revision: @revision, notices: @notices })
    and earlier.notices.is_prefix_of(@notices)
    and every notice: Notice {
      @notices[earlier.notices.size..].has(notice)
        == (notice is :refusal(refusal)
          and refusals.has(refusal)
          and not earlier.notices.has(notice))
    }
}

// Applies the records that follow the checkpoint, up to the first gap, and returns them.
internal fn Book.apply(edit self, received: [Record]) -> List<Record> {
  claim runs_on(result, old @checkpoint) and @checkpoint == old @checkpoint + result.size
  claim every record in result { is_undisputed(record, received) }

  // It only stops at a gap, and never passes one.
  claim every record in received {
    if record.sequence == @checkpoint + 1 { not is_undisputed(record, received) }
  }

  claim if runs_on(received, old @checkpoint) { result == received }
  claim every number in old @checkpoint + 1..=@checkpoint {
    received.any(record => record.sequence == number)
  }

  // Repeats change nothing, and nor do records after a gap.
  claim if received.all(record => record.sequence != old @checkpoint + 1) {
    identical(self, old self)
  }

  claim every notice in old @notices { @notices.has(notice) }
  claim @shows_all(old self, result)
  claim @respects_edits(old self, result)
  claim @has_exact_listings(old self, result)
  claim @has_exact_last_changes(old self, result)
  claim @has_exact_taken_back(old self, result)
  claim @has_exact_notices(old self, result)
  claim @loses_no_edit_silently(old self, result)

  spec start = self
  run = unbroken_run(received, @checkpoint)
  for at, record in run {
    invariant @checkpoint == start.checkpoint + at
    invariant if at == 0 { identical(self, start) }
    invariant every listing_id: Text {
      if is_listed(listing_id, start, run[..at]) { @entries.has(listing_id) }
    }

    invariant @shows_all(start, run[..at])
    invariant @respects_edits(start, run[..at])
    invariant @has_exact_listings(start, run[..at])
    invariant @has_exact_last_changes(start, run[..at])
    invariant @has_exact_taken_back(start, run[..at])
    invariant @has_exact_notices(start, run[..at])

    @apply_next(record)
  }

  proof exact_book_loses_no_edit(self, start, run)
  run
}

// Whether this is `earlier` with all of `records` applied, and nothing else.
internal spec fn Book.follows_records(self, earlier: Book, records: [Record]) -> Bool {
  runs_on(records, earlier.checkpoint)
    and @checkpoint == earlier.checkpoint + records.size
    and @has_exact_listings(earlier, records)
    and @has_exact_last_changes(earlier, records)
    and @has_exact_taken_back(earlier, records)
    and @has_exact_notices(earlier, records)
    and @shows_all(earlier, records)
    and @respects_edits(earlier, records)
    and @loses_no_edit_silently(earlier, records)
}

// Whether this book has the listings and the edits that `records` leave of those in `earlier`, and
// no others.
spec fn Book.has_exact_listings(self, earlier: Book, records: [Record]) -> Bool {
  every listing_id: Text {
    @council_listing(listing_id) == earlier.council_listing_after(listing_id, records)
      and every local: Edit {
        @has_edit(listing_id, local) == earlier.has_edit_after(listing_id, local, records)
      }
  }
}

spec fn Book.council_listing_after(self, listing_id: Str, records: [Record]) -> Listing? {
  record = records.last() else return @council_listing(listing_id)
  listing = @council_listing_after(listing_id, records[..records.size - 1])
  if record.listing_id == listing_id { changed(listing, record.change) } else { listing }
}

spec fn Book.has_edit_after(self, listing_id: Str, local: Edit, records: [Record]) -> Bool {
  @has_edit(listing_id, local) and not any record in records {
    record.listing_id == listing_id and is_overruled_by(local, record)
  }
}

// Whether each field's last change is the last of `records` that gave it a value, or else the one
// that it had in `earlier`.
spec fn Book.has_exact_last_changes(self, earlier: Book, records: [Record]) -> Bool {
  every listing_id: Text {
    every field: Field {
      @last_change(listing_id, field) == earlier.last_change_after(listing_id, field, records)
    }
  }
}

spec fn Book.last_change_after(
  self,
  listing_id: Str,
  field: Field,
  records: [Record],
) -> LastChange? {
  record = records.last() else return @last_change(listing_id, field)
  earlier = @last_change_after(listing_id, field, records[..records.size - 1])
  if record.listing_id == listing_id and @council_listing_after(listing_id, records) is not none {
    last_change_after(earlier, record, field)
  } else {
    earlier
  }
}

// Whether the taken-back values are those in `earlier` whose fields `records` give no value.
spec fn Book.has_exact_taken_back(self, earlier: Book, records: [Record]) -> Bool {
  every listing_id: Text {
    every value: Value {
      @has_taken_back(listing_id, value) == earlier.has_taken_back_after(listing_id, value, records)
    }
  }
}

spec fn Book.has_taken_back_after(self, listing_id: Str, value: Value, records: [Record]) -> Bool {
  @has_taken_back(listing_id, value) and not any record in records {
    record.listing_id == listing_id and new_value(record.change, value.field()) is not none
  }
}

// Whether this book has all the notices in `earlier`, followed by just those that `records` raise.
spec fn Book.has_exact_notices(self, earlier: Book, records: [Record]) -> Bool {
  earlier.notices.is_prefix_of(@notices) and every notice: Notice {
    @notices[earlier.notices.size..].has(notice)
      == any i in 0..records.size { earlier.raises(notice, records[i], records[..i]) }
  }
}

// Whether `record` raises this notice, once the records `ahead` of it have been applied.
spec fn Book.raises(self, notice: Notice, record: Record, ahead: [Record]) -> Bool {
  council = @council_listing_after(record.listing_id, ahead)
  match notice {
    :unknown_listing(stray) =>
      stray == record and council is none and record.change is not :listed(_)
    :conflict(conflict) => conflict.record == record
      and @has_edit_after(record.listing_id, conflict.local, ahead)
      and council is some(listing)
      and conflict.is_due(listing, @is_quiet(record, ahead))
    :refusal(_) => false
    :returned_value(returned) =>
      returned.record == record and @is_returned(returned.value, record, ahead)
  }
}

// This is `Entry.is_returned` for the record's listing, once the records `ahead` have been applied.
spec fn Book.is_returned(self, value: Value, record: Record, ahead: [Record]) -> Bool {
  listing_id = record.listing_id
  council = @council_listing_after(listing_id, ahead) else return false
  @has_taken_back_after(listing_id, value, ahead)
    and new_value(record.change, value.field()) == value
    and not council.has(value)
    and every local: Edit {
      if @has_edit_after(listing_id, local, ahead) and local.value.field() == value.field() {
        council.has(local.value) and is_overruled_by(local, record)
      }
    }
}

// This is `Entry.is_quiet` for the record's listing, once the records `ahead` have been applied.
spec fn Book.is_quiet(self, record: Record, ahead: [Record]) -> Bool {
  listing_id = record.listing_id
  council = @council_listing_after(listing_id, ahead)
  every local: Edit {
    if @has_edit_after(listing_id, local, ahead) { not is_overruled_by(local, record) }
  }
    and every field: Field {
      if new_value(record.change, field) is some(value) and council?.has(value) == false {
        any local: Edit {
          @has_edit_after(listing_id, local, ahead) and local.value.field() == field
        }
      }
    }
}

// Whether each edit in `earlier` is still here, or is reported as replaced by one of `records`, or
// was the council's own value at some point in the batch.
spec fn Book.loses_no_edit_silently(self, earlier: Book, records: [Record]) -> Bool {
  every listing_id, entry in earlier.entries {
    every local in entry.edits {
      @has_edit(listing_id, local) or entry.council.has(local.value) or any record in records {
        record.listing_id == listing_id
          and (@notices.has(:conflict(Conflict { record, local, outcome: :edit_replaced }))
            or new_value(record.change, local.value.field()) == local.value)
      }
    }
  }
}

// Whether each value that `records` set is in the council's version of its listing, unless a later
// record set that field again, or the listing had never been listed and that was reported.
spec fn Book.shows_all(self, earlier: Book, records: [Record]) -> Bool {
  every i in 0..records.size {
    every field: Field {
      if new_value(records[i].change, field) is some(value) {
        (@entries.get(records[i].listing_id) is some(entry) and entry.council.get(field) == value)
          or (@notices.has(:unknown_listing(records[i]))
            and not is_listed(records[i].listing_id, earlier, records[..i + 1]))
          or any later in i + 1..records.size {
            records[later].listing_id == records[i].listing_id
              and new_value(records[later].change, field) is not none
          }
      }
    }
  }
}

// Whether each edit in `earlier` is either still here, with a conflict for each of `records` that's
// no newer and disagrees with it, or has given way to a newer record that disagrees with it.
spec fn Book.respects_edits(self, earlier: Book, records: [Record]) -> Bool {
  every listing_id, entry in earlier.entries {
    every local in entry.edits {
      if @has_edit(listing_id, local) {
        every record in records {
          if record.listing_id == listing_id
              and record.at <= local.at
              and new_value(record.change, local.value.field()) is some(value) {
            value == local.value or @reports(record, local)
          }
        }
      } else {
        any record in records {
          record.listing_id == listing_id
            and record.at > local.at
            and new_value(record.change, local.value.field()) is some(value)
            and value != local.value
        }
      }
    }
  }
}

spec fn is_listed(listing_id: Str, earlier: Book, records: [Record]) -> Bool {
  earlier.entries.has(listing_id) or any record in records {
    record.listing_id == listing_id and record.change is :listed(_)
  }
}

spec fn Book.has_edit(self, listing_id: Str, local: Edit) -> Bool { @edits(listing_id).has(local) }

spec fn Book.has_taken_back(self, listing_id: Str, value: Value) -> Bool {
  @entries.get(listing_id) is some(entry) and entry.taken_back.has(value)
}

spec fn Book.reports(self, record: Record, local: Edit) -> Bool {
  any notice in @notices {
    notice is :conflict(conflict) and conflict.record == record and conflict.local == local
  }
}

fn Book.apply_next(edit self, record: Record) {
  proved require record.sequence == @checkpoint + 1
  claim @respects_edits(old self, [record])
  claim @has_exact_listings(old self, [record])
  claim @has_exact_last_changes(old self, [record])
  claim @has_exact_taken_back(old self, [record])
  claim @has_exact_notices(old self, [record])
  claim every notice in old @notices { @notices.has(notice) }
  claim every listing_id, entry in @entries {
    every local in entry.edits { (old self).has_edit(listing_id, local) }
  }

  if edit @entries.get(record.listing_id) is some(entry) {
    prove entry.is_quiet(record) == (old self).is_quiet(record, [record][..0])
    prove every value: Value {
      entry.is_returned(value, record) == (old self).is_returned(value, record, [record][..0])
    }

    Findings { conflicts, returned_values } = entry.apply(record)
    @notices.append(conflicts.map(conflict => Notice.conflict(conflict)))
    @notices.append(returned_values.map(value => Notice.returned_value(ReturnedValue {
      record,
      value,
    })))

    spec added = @notices[(old @notices).size..]
    prove every conflict in conflicts { added.has(:conflict(conflict)) }
    prove every value in returned_values {
      added.has(:returned_value(ReturnedValue { record, value }))
    }

    prove every notice: Notice {
      if (old self).raises(notice, record, [record][..0]) { added.has(notice) }
    } by {
      cases notice
    }
  } else if Entry.listed_by(record) is some(entry) {
    @entries[record.listing_id] = entry
  } else {
    @notices.push(:unknown_listing(record))
  }

  @checkpoint = record.sequence
}
