// Sends the agency's pending edits to the council.

part of councilfeed

// Asks the council to publish all of `changes` or none. `seen` is the checkpoint of the book that
// they came from.
pub data ChangeRequest is Json { listing_id: Text, seen: Checkpoint, changes: List<Change> }

pub type Answer =
  | accepted(Sequence)  // This is the number of the last new record.
  | stale               // The listing has a record above `seen`, or the feed ends below `seen`.
  | refused(Text)

Answer is Json

// This is apart from `Council`, so that a program that never sends needn't provide it.
pub port Inbox {
  // Makes the request once. After `failed`, its changes may or may not have been published.
  submit(request: ChangeRequest) keeps within 60s -> answered(Answer) | failed(Text)
}
