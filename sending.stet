// Sends the agency's pending edits to the council.

part of councilfeed

// Asks the council to publish all of `changes` or none. `seen` is the checkpoint of the book that
// they came from.
pub data ChangeRequest is Json { listing_id: Text, seen: Checkpoint, changes: List<Change> }

pub type Answer =
  | accepted(Sequence)  // This is the number of the last new record.
  | stale               // The listing has a record above `seen`, or the feed ends below `seen`.
  | refused(Text)

Answer is Json

// This is apart from `Council`, so that a program that never sends needn't provide it.
pub port Inbox {
  // Makes the request once. After `failed`, its changes may or may not have been published.
  submit(request: ChangeRequest) keeps within 60s -> answered(Answer) | failed(Text)
}

pub type SendOutcome =
  | accepted(Sequence)  // The changes were published, and this is the last one's number.
  | stale               // Nothing was published. Sync, and then send again.
  | refused(Text)       // Nothing was published, for the council's reason.
  | unconfirmed(Text)   // There was no usable answer, so the changes may have been published.
  | not_tried           // An earlier listing was unconfirmed.
  | held                // The listing has a notice that someone has to dismiss first.
  | unsendable          // Only the address is pending, and the listing is sold or withdrawn.

SendOutcome is Shown {
  fn text(self) -> Text {
    match self {
      :accepted(number) => "accepted as {number}"
      :stale => "stale, so sync first"
      :refused(reason) => "refused: {printable(reason)}"
      :unconfirmed(reason) => "unconfirmed: {printable(reason)}"
      :not_tried => "not tried"
      :held => "held until its notices are dismissed"
      :unsendable => "unsendable, since its address would put it back on the market"
    }
  }
}

// `changes` is empty if there was no request for the listing.
pub data ListingReport { listing_id: Text, changes: List<Change>, outcome: SendOutcome }

ListingReport is Shown {
  fn text(self) -> Text {
    changes = @changes.map(change => change.text()).join(", ")
    sent = if changes.is_empty() { "" } else { " ({changes})" }
    "{printable(@listing_id)}{sent}: {@outcome}"
  }
}

fn ListingReport.refusal(self) -> Refusal? {
  :refused(reason) = @outcome else return none
  Refusal { listing_id: @listing_id, changes: @changes, reason }
}

// `listings` has each one that had pending edits when the send began. If there's a `save_error`,
// their refusals may not be in the book, and then won't hold them.
pub data SendReport { listings: List<ListingReport>, save_error: StoreError? }

// Sends the pending edits, with at most one request for each listing. What's accepted reaches the
// book by a later sync, and what's refused is saved as a notice. It only fails if the book can't be
// loaded at the start.
pub fn send() -> SendReport fails StoreError uses Inbox, Store, tasks {
  reports = send_listings(load())

  // A save rewrites the whole book, so there's one for all the refusals.
  refusals = reports.filter_map(report => report.refusal())
  var save_error: StoreError? = none
  if not refusals.is_empty() {
    save_refusals_when_free(refusals) catch e { save_error = e }
  }

  SendReport { listings: reports, save_error }
}

fn send_listings(book: Book) -> List<ListingReport> uses Inbox {
  held_ids = book.held_ids()
  var reports = List<ListingReport>(), has_stopped = false
  for listing_id in book.pending_ids() {
    changes = book.changes_to_send(listing_id)
    if reason_to_skip(held_ids.has(listing_id), changes, has_stopped) is some(outcome) {
      reports.push(ListingReport { listing_id, changes: [], outcome })
    } else {
      outcome = submit(ChangeRequest { listing_id, seen: book.checkpoint, changes })
      has_stopped = outcome is :unconfirmed(_)
      reports.push(ListingReport { listing_id, changes, outcome })
    }
  }

  reports
}

// Returns none if the listing gets a request.
fn reason_to_skip(is_held: Bool, changes: [Change], has_stopped: Bool) -> SendOutcome? {
  if is_held { return :held }
  if changes.is_empty() { return :unsendable }
  if has_stopped { :not_tried } else { none }
}

fn submit(request: ChangeRequest) -> SendOutcome uses Inbox {
  match Inbox.submit(request) {
    :answered(:accepted(number)) => :accepted(number)
    :answered(:stale) => :stale
    :answered(:refused(reason)) => :refused(reason)
    :failed(reason) => :unconfirmed(reason)
    :timed_out | :cut_short(_) => :unconfirmed("the call timed out")
    :canceled => :unconfirmed("the call was canceled")
    :malformed => :unconfirmed("the call broke")
  }
}

// The waits between these add up to about 13 s, which outlasts another program's save of a large
// book. A store that stays busy mustn't keep the report from coming back.
const save_attempts = 20

// The caller can't try again without sending again, so this does it if someone else saved first.
fn save_refusals_when_free(refusals: [Refusal]) fails StoreError uses Store, tasks {
  for attempt in 1..save_attempts {
    return save_refusals(refusals) catch StoreError(:busy) {
      if tasks.sleep(backoff.delay_after(attempt, 10ms, 1s)) is not :woke { fail :busy }
      continue
    }
  }

  save_refusals(refusals)
}

// This starts from the book as it is now, with all that was saved during the send.
fn save_refusals(refusals: [Refusal]) fails StoreError uses Store {
  var book = load()
  if book.add_refusals(refusals) { save(book) }
}
