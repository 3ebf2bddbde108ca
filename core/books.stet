// The agency's local copy. The listings and the checkpoint are one value, so that neither can be
// saved without the other.

import ./listings { Conflict, Edit, Entry, Field, Listing, new_value }
import ./records { Checkpoint, Record, is_undisputed, runs_on, unbroken_run }

// Something that a person at the agency should look at.
pub type Notice =
  | conflict(Conflict)
  | unknown_listing(Record)  // The record changes a listing that the council never listed.

// Notices stay in the book until they're dismissed, so a crash just after a save can't lose one.
pub type Book {
  pub readonly checkpoint: Checkpoint,
  pub readonly notices: List<Notice>,
  entries: Map<Text, Entry>,
}

pub data UnknownListing { listing_id: Text }

UnknownListing is Shown {
  fn text(self) -> Text { "the council hasn't listed {@listing_id}" }
}

pub fn Book.new() -> Book { Book { checkpoint: 0, notices: [], entries: Map() } }

// Returns the ids in the order that the council first listed them.
pub fn Book.listing_ids(self) -> List<Text> { @entries.keys() }

// Returns the listing with the agency's edits on top.
pub fn Book.listing(self, listing_id: Str) -> Listing? {
  claim every local in @edits(listing_id) { result is some(shown) and shown.has(local.value) }

  (try @entries.get(listing_id)).listing()
}

// Returns the listing as the council has it.
pub fn Book.council_listing(self, listing_id: Str) -> Listing? { @entries.get(listing_id)?.council }

pub fn Book.edits(self, listing_id: Str) -> List<Edit> {
  entry = @entries.get(listing_id) else return []
  entry.edits
}

internal fn Book.add_edit(edit self, listing_id: Str, local: Edit) fails UnknownListing {
  edit entry = @entries.get(listing_id) else fail UnknownListing { listing_id }
  entry.add_edit(local)
}

internal fn Book.drop_edit(edit self, listing_id: Str, field: Field) fails UnknownListing {
  edit entry = @entries.get(listing_id) else fail UnknownListing { listing_id }
  entry.drop_edit(field)
}

internal fn Book.dismiss(edit self, notices: [Notice]) {
  dismissed = Set.of(notices)
  @notices.retain(notice => not dismissed.has(notice))
}

// Applies the records that follow the checkpoint, up to the first gap, and returns them.
internal fn Book.apply(edit self, received: [Record]) -> List<Record> {
  claim runs_on(result, old @checkpoint) and @checkpoint == old @checkpoint + result.size
  claim every record in result { is_undisputed(record, received) }

  // It only stops at a gap, and never passes one.
  claim every record in received {
    if record.sequence == @checkpoint + 1 { not is_undisputed(record, received) }
  }

  claim every number in old @checkpoint + 1..=@checkpoint {
    received.any(record => record.sequence == number)
  }

  // Repeats change nothing, and nor do records after a gap.
  claim if received.all(record => record.sequence != old @checkpoint + 1) {
    identical(self, old self)
  }

  run = unbroken_run(received, @checkpoint)
  for record in run { @apply_next(record) }
  run
}

fn Book.apply_next(edit self, record: Record) {
  proved require record.sequence == @checkpoint + 1

  if record.change is :listed(offer) and not @entries.has(record.listing_id) {
    @entries[record.listing_id] = Entry.new(offer)
  } else if edit @entries.get(record.listing_id) is some(entry) {
    for conflict in entry.apply(record) { @notices.push(:conflict(conflict)) }
  } else {
    @notices.push(:unknown_listing(record))
  }

  @checkpoint = record.sequence
}
