// The agency's local copy. The listings and the checkpoint are one value, so that neither can be
// saved without the other.

part book_specs, proofs/books

import json { Json }
import ./listings {
  Conflict, Edit, Entry, Field, Findings, LastChange, Listing, ReturnedValue, Value, changed,
  is_overruled_by, last_change_after, new_value,
}
import ./records { Change, Checkpoint, Record, is_undisputed, runs_on, unbroken_run }
import ./wording { printable }

// Something that a person at the agency should look at.
pub type Notice =
  | conflict(Conflict)
  | unknown_listing(Record)  // The record changes a listing that the council never listed.
  | refusal(Refusal)
  | returned_value(ReturnedValue)

// The council wouldn't publish these changes of ours.
pub data Refusal { listing_id: Text, changes: List<Change>, reason: Text }

Notice is Json

Notice is Shown {
  fn text(self) -> Text {
    match self {
      :conflict(conflict) => conflict.text()
      :unknown_listing(record) => "record {record.sequence} ({record.change}) is for {printable(record.listing_id)}, which isn't listed"
      :refusal(refusal) => "the council refused our changes to {printable(refusal.listing_id)}: {printable(refusal.reason)}"
      :returned_value(returned) => returned.text()
    }
  }
}

// Notices stay in the book until they're dismissed, so a crash just after a save can't lose one.
// `revision` counts the saves, so that a store can refuse a book that was made from an old one.
pub type Book {
  pub readonly revision: Int where it >= 0,
  pub readonly checkpoint: Checkpoint,
  pub readonly notices: List<Notice>,
  entries: Map<Text, Entry>,
}

pub Book is Json { is_saved = true }

// Returns the id of the listing that isn't sent while this notice is open.
fn Notice.held_id(self) -> Text? {
  match self {
    :conflict(conflict) => conflict.record.listing_id
    :refusal(refusal) => refusal.listing_id
    :unknown_listing(_) | :returned_value(_) => none
  }
}

pub data UnknownListing { listing_id: Text }

UnknownListing is Shown {
  fn text(self) -> Text { "the council hasn't listed {printable(@listing_id)}" }
}

// The edit was refused, because the council gave its field another value after it was made.
pub data LateEdit { listing_id: Text, last_change: LastChange }

LateEdit is Shown {
  fn text(self) -> Text {
    LastChange { sequence, at, value } = @last_change
    "our edit of {printable(@listing_id)} is older than record {sequence} ({value} at {at}), so it wasn't saved"
  }
}

// The edit was refused, because its field has a newer edit with another value.
pub data OutdatedEdit { listing_id: Text, newer_edit: Edit }

OutdatedEdit is Shown {
  fn text(self) -> Text {
    Edit { value, at } = @newer_edit
    "our edit of {printable(@listing_id)} is older than the one that's saved ({value} at {at}), so it wasn't saved"
  }
}

// An edit whose value differs from the council's in the book.
pub data PendingEdit { listing_id: Text, local: Edit }

PendingEdit is Shown {
  fn text(self) -> Text { "{printable(@listing_id)}: {@local.value}" }
}

pub fn Book.new() -> Book {
  Book { revision: 0, checkpoint: 0, notices: [], entries: Map() }
}

// Returns the ids in the order that the council first listed them.
pub fn Book.listing_ids(self) -> List<Text> {
  claim every listing_id: Text {
    result.has(listing_id) == (@council_listing(listing_id) is not none)
  }

  @entries.keys()
}

// Returns the listing with the agency's edits on top.
pub fn Book.listing(self, listing_id: Str) -> Listing? {
  claim every local in @edits(listing_id) { result is some(shown) and shown.has(local.value) }
  claim (result is none) == (@council_listing(listing_id) is none)
  claim every field: Field {
    @edits(listing_id).any(local => local.value.field() == field)
      or result?.get(field) == @council_listing(listing_id)?.get(field)
  }

  (try @entries.get(listing_id)).listing()
}

// Returns the listing as the council has it.
pub fn Book.council_listing(self, listing_id: Str) -> Listing? { @entries.get(listing_id)?.council }

pub fn Book.edits(self, listing_id: Str) -> List<Edit> {
  entry = @entries.get(listing_id) else return []
  entry.edits
}

// Returns them in the order of the ids, and then by address, price and status.
pub fn Book.pending_edits(self) -> List<PendingEdit> {
  claim every pending: PendingEdit {
    result.has(pending) == @is_pending(pending.listing_id, pending.local)
  }

  var pending = List<PendingEdit>()
  for listing_id, entry in @entries {
    invariant every found: PendingEdit {
      pending.has(found)
        == (not _rest.has(found.listing_id) and @is_pending(found.listing_id, found.local))
    }

    pending.append(entry.pending_edits().map(local => PendingEdit { listing_id, local }))
  }

  pending
}

// Returns the ids of the listings with pending edits, in the order of `listing_ids`.
internal fn Book.pending_ids(self) -> List<Text> {
  claim every listing_id: Text {
    result.has(listing_id) == any local in @edits(listing_id) { @is_pending(listing_id, local) }
  }

  claim every i in 0..result.size { not result[..i].has(result[i]) }

  @entries.keys().filter(listing_id => @listing(listing_id) != @council_listing(listing_id))
}

internal fn Book.held_ids(self) -> Set<Text> {
  claim every listing_id: Text { result.has(listing_id) == @is_held(listing_id) }

  Set.of(@notices.filter_map(notice => notice.held_id()))
}

internal fn Book.changes_to_send(self, listing_id: Str) -> List<Change> {
  claim if @council_listing(listing_id) is some(council) and @listing(listing_id) is some(shown) {
    result == listings.changes_to_send(council, shown)
  }

  entry = @entries.get(listing_id) else return []
  listings.changes_to_send(entry.council, entry.listing())
}

internal fn Book.last_change(self, listing_id: Str, field: Field) -> LastChange? {
  (try @entries.get(listing_id)).last_change(field)
}

// Saves can't count this far, so only a damaged book has no next revision.
internal fn Book.has_next_revision(self) -> Bool { @revision < Int.max_value() }

internal fn Book.advance_revision(edit self) {
  proved require @has_next_revision()

  @revision += 1
}

internal fn Book.add_edit(edit self, listing_id: Str, local: Edit)
    fails UnknownListing | LateEdit | OutdatedEdit {
  claim succeeds == (old self).accepts(listing_id, local)
  claim if fails { identical(self, old self) }
  claim if succeeds { @follows_accepted_edit(old self, listing_id, local) }

  edit entry = @entries.get(listing_id) else fail UnknownListing { listing_id }
  if entry.newer_change(local) is some(last_change) { fail LateEdit { listing_id, last_change } }
  if entry.newer_edit(local) is some(newer_edit) { fail OutdatedEdit { listing_id, newer_edit } }

  // Saving the same value under an earlier date would let an older record overwrite it.
  if not entry.has_later_repeat(local) { entry.add_edit(local) }
}

internal fn Book.drop_edit(edit self, listing_id: Str, field: Field) fails UnknownListing {
  claim succeeds == ((old self).council_listing(listing_id) is not none)
  claim if succeeds { @follows_edit(old self, listing_id, field, none) }

  edit entry = @entries.get(listing_id) else fail UnknownListing { listing_id }
  entry.drop_edit(field)
}

internal fn Book.dismiss(edit self, notices: [Notice]) {
  claim @follows_dismissal(old self, notices)

  dismissed = Set.of(notices)
  @notices.retain(notice => not dismissed.has(notice))
}

// Adds a notice of each refusal that has none, and returns whether there was any to add.
internal fn Book.add_refusals(edit self, refusals: [Refusal]) -> Bool {
  claim @follows_refusals(old self, refusals)
  claim result == any refusal in refusals { not (old @notices).has(:refusal(refusal)) }

  open = Set.of(@notices)
  added = refusals.map(refusal => Notice.refusal(refusal)).filter(notice => not open.has(notice))
  @notices.extend(added)
  not added.is_empty()
}

// Applies the records that follow the checkpoint, up to the first gap, and returns them.
internal fn Book.apply(edit self, received: [Record]) -> List<Record> {
  claim @follows_records(old self, result)
  claim every record in result { is_undisputed(record, received) }

  // It only stops at a gap, and never passes one.
  claim every record in received {
    if record.sequence == @checkpoint + 1 { not is_undisputed(record, received) }
  }

  claim if runs_on(received, old @checkpoint) { result == received }
  claim every number in old @checkpoint + 1..=@checkpoint {
    received.any(record => record.sequence == number)
  }

  // Repeats change nothing, and nor do records after a gap.
  claim if received.all(record => record.sequence != old @checkpoint + 1) {
    identical(self, old self)
  }

  spec start = self
  run = unbroken_run(received, @checkpoint)
  for at, record in run {
    invariant @checkpoint == start.checkpoint + at
    invariant if at == 0 { identical(self, start) }
    invariant every listing_id: Text {
      if is_listed(listing_id, start, run[..at]) { @entries.has(listing_id) }
    }

    invariant @has_exact_state(start, run[..at])
    invariant @skips_no_change(start, run[..at])
    invariant @respects_edits(start, run[..at])

    @apply_next(record)
  }

  proof exact_book_loses_no_edit(self, start, run)
  run
}

fn Book.apply_next(edit self, record: Record) {
  proved require record.sequence == @checkpoint + 1
  claim @has_exact_state(old self, [record])
  claim @respects_edits(old self, [record])

  if edit @entries.get(record.listing_id) is some(entry) {
    // No records are ahead of this one, so the book's terms mean the same as its entry's.
    prove entry.is_quiet(record) == (old self).is_quiet(record, [])
    prove every value: Value {
      entry.is_returned(value, record) == (old self).is_returned(value, record, [])
    }

    notices = notices_of(record, entry.apply(record))
    prove every notice: Notice { notices.has(notice) == (old self).raises(notice, record, []) }

    @notices.append(notices)
  } else if Entry.listed_by(record) is some(entry) {
    @entries[record.listing_id] = entry
  } else {
    @notices.push(:unknown_listing(record))
  }

  @checkpoint = record.sequence
}

// A record's conflicts come before its returned values.
fn notices_of(record: Record, findings: Findings) -> List<Notice> {
  claim every notice: Notice {
    result.has(notice) == match notice {
      :conflict(conflict) => findings.conflicts.has(conflict)
      :returned_value(returned) =>
        returned.record == record and findings.returned_values.has(returned.value)
      :unknown_listing(_) | :refusal(_) => false
    }
  }

  conflicts = findings.conflicts.map(conflict => Notice.conflict(conflict))
  conflicts
    + findings.returned_values.map(value => Notice.returned_value(ReturnedValue { record, value }))
}
