// Sends the agency's pending edits to the council.

part of councilfeed

// Asks the council to publish all of `changes` or none. `seen` is the checkpoint of the book that
// they came from.
pub data ChangeRequest is Json { listing_id: Text, seen: Checkpoint, changes: List<Change> }

pub type Answer =
  | accepted(Sequence)  // This is the number of the last new record.
  | stale               // The listing has a record above `seen`, or the feed ends below `seen`.
  | refused(Text)

Answer is Json

// This is apart from `Council`, so that a program that never sends needn't provide it.
pub port Inbox {
  // Makes the request once. After `failed`, its changes may or may not have been published.
  submit(request: ChangeRequest) keeps within 60s -> answered(Answer) | failed(Text)
}

pub type SendOutcome =
  | accepted(Sequence)  // The changes were published, and this is the last one's number.
  | stale               // Nothing was published. Sync, and then send again.
  | refused(Text)       // Nothing was published, for the council's reason.
  | unconfirmed(Text)   // There was no usable answer, so the changes may have been published.
  | not_tried           // An earlier listing was unconfirmed.
  | held                // The listing has a notice that someone has to dismiss first.
  | unsendable          // Only the address is pending, and the listing is sold or withdrawn.

SendOutcome is Shown {
  fn text(self) -> Text {
    match self {
      :accepted(number) => "accepted as {number}"
      :stale => "stale, so sync first"
      :refused(reason) => "refused: {printable(reason)}"
      :unconfirmed(reason) => "unconfirmed: {printable(reason)}"
      :not_tried => "not tried"
      :held => "held until its notices are dismissed"
      :unsendable => "unsendable, since its address would put it back on the market"
    }
  }
}

// `changes` is empty if there was no request for the listing.
pub data ListingReport { listing_id: Text, changes: List<Change>, outcome: SendOutcome }

ListingReport is Shown {
  fn text(self) -> Text {
    changes = @changes.map(change => change.text()).join(", ")
    sent = if changes.is_empty() { "" } else { " ({changes})" }
    "{printable(@listing_id)}{sent}: {@outcome}"
  }
}

// `listings` has each one that had pending edits when the send began.
pub data SendReport { listings: List<ListingReport> }

// Sends the pending edits, with at most one request for each listing. What's accepted reaches the
// book by a later sync.
pub fn send() -> SendReport fails StoreError uses Inbox, Store {
  SendReport { listings: send_listings(load()) }
}

fn send_listings(book: Book) -> List<ListingReport> uses Inbox {
  held_ids = book.held_ids()
  var reports = List<ListingReport>(), has_stopped = false
  for listing_id in book.pending_ids() {
    changes = book.changes_to_send(listing_id)
    if reason_to_skip(held_ids.has(listing_id), changes, has_stopped) is some(outcome) {
      reports.push(ListingReport { listing_id, changes: [], outcome })
    } else {
      outcome = submit(ChangeRequest { listing_id, seen: book.checkpoint, changes })
      has_stopped = outcome is :unconfirmed(_)
      reports.push(ListingReport { listing_id, changes, outcome })
    }
  }

  reports
}

// Returns none if the listing gets a request.
fn reason_to_skip(is_held: Bool, changes: [Change], has_stopped: Bool) -> SendOutcome? {
  if is_held { return :held }
  if changes.is_empty() { return :unsendable }
  if has_stopped { :not_tried } else { none }
}

fn submit(request: ChangeRequest) -> SendOutcome uses Inbox {
  match Inbox.submit(request) {
    :answered(:accepted(number)) => :accepted(number)
    :answered(:stale) => :stale
    :answered(:refused(reason)) => :refused(reason)
    :failed(reason) => :unconfirmed(reason)
    :timed_out | :cut_short(_) => :unconfirmed("the call timed out")
    :canceled => :unconfirmed("the call was canceled")
    :malformed => :unconfirmed("the call broke")
  }
}
