// What a program provides: the council's feed, its inbox, and somewhere to keep the book.

part of councilfeed

// `latest` is the highest number that the council has given out. Without it, a gap at the end of
// the feed would look the same as being up to date.
pub data Page is Json { latest: Checkpoint, records: List<Record> }

pub port Council {
  // Asks for the next few records after `checkpoint`. They may come with gaps and repeats, and in
  // any order.
  records_after(checkpoint: Checkpoint) within 60s -> page(Page) | failed(Text)
}

// Asks the council to publish all of `changes` or none. `seen` is the checkpoint of the book that
// they came from.
pub data ChangeRequest is Json { listing_id: Text, seen: Checkpoint, changes: List<Change> }

pub type Answer =
  | accepted(Sequence)  // This is the number of the last new record.
  | stale               // The listing has a record above `seen`, or the feed ends below `seen`.
  | refused(Text)

Answer is Json

// This is apart from `Council`, so that a program that never sends needn't provide it.
pub port Inbox {
  // Makes the request once. After `failed`, its changes may or may not have been published.
  submit(request: ChangeRequest) keeps within 60s -> answered(Answer) | failed(Text)
}

pub port Store {
  // Answers `empty` only if nothing was ever saved.
  load() within 60s -> found(Book) | empty | failed(Text)

  // Replaces the saved book, all at once, if that has the revision just before this one's. An empty
  // store's is 0. Otherwise it changes nothing, and answers `busy`.
  save(book: Book) keeps within 60s -> saved | busy | failed(Text)
}

// A call of any of these ports can end with no answer from its provider. These are the reasons that
// are then given. An answer that was cut short counts as timed out.
const timed_out_reason = "the call timed out"
const canceled_reason = "the call was canceled"
const malformed_reason = "the call broke"
