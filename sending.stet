// Sends the agency's pending edits to the council.

part of councilfeed

pub type SendOutcome =
  | accepted(Sequence)  // The changes were published, and this is the last one's number.
  | stale               // Nothing was published. Sync, and then send again.
  | refused(Text)       // Nothing was published, for the council's reason.
  | unconfirmed(Text)   // There was no usable answer, so the changes may have been published.
  | not_tried           // An earlier listing was unconfirmed.
  | held                // The listing has a notice that someone has to dismiss first.
  | unsendable          // Only the address is pending, and the listing is sold or withdrawn.

SendOutcome is Shown {
  fn text(self) -> Text {
    match self {
      :accepted(number) => "accepted as {number}"
      :stale => "stale, so sync first"
      :refused(reason) => "refused: {printable(reason)}"
      :unconfirmed(reason) => "unconfirmed: {printable(reason)}"
      :not_tried => "not tried"
      :held => "held until its notices are dismissed"
      :unsendable => "unsendable, since its address would put it back on the market"
    }
  }
}

// `changes` is empty if there was no request for the listing.
pub data ListingReport { listing_id: Text, changes: List<Change>, outcome: SendOutcome }

ListingReport is Shown {
  fn text(self) -> Text {
    changes = @changes.map(change => change.text()).join(", ")
    sent = if changes.is_empty() { "" } else { " ({changes})" }
    "{printable(@listing_id)}{sent}: {@outcome}"
  }
}

fn refusals_in(reports: [ListingReport]) -> List<Refusal> {
  claim every refusal: Refusal {
    result.has(refusal) == any report in reports {
      report.listing_id == refusal.listing_id
        and report.changes == refusal.changes
        and report.outcome == :refused(refusal.reason)
    }
  }

  reports.filter_map(report => {
    :refused(reason) = report.outcome else return none
    Refusal { listing_id: report.listing_id, changes: report.changes, reason }
  })
}

// `listings` has each one that had pending edits when the send began. If there's a `save_error`,
// their refusals may not be in the book, and then won't hold them.
pub data SendReport { listings: List<ListingReport>, save_error: StoreError? }

// Nothing else ever sends.
claim never uses Inbox.submit except [send]

// Sends the pending edits, with at most one request for each listing. What's accepted reaches the
// book by a later sync, and what's refused is saved as a notice. It only fails if the book can't be
// loaded at the start.
pub fn send() -> SendReport fails StoreError uses Inbox, Store, tasks {
  claim before Inbox.submit(request) {
    load.calls.size == 1 and last load() returned saved and may_send(saved, request)
  }

  claim before Inbox.submit(request) { may_follow_earlier_requests(request) }

  // The report is of the book that it began with.
  claim before send_listings(book) {
    load.calls.size == 1 and last load() returned saved and identical(book, saved)
  }

  claim if succeeds {
    last send_listings(book) returned reports
      and reports == result.listings
      and tells_of_send(reports, book)
  }

  // All that it saves is the council's refusals, on top of the book that it last loaded.
  claim before Store.save(next) {
    last load() returned saved
      and last send_listings(_) returned reports
      and next.revision == saved.revision + 1
      and next.follows_refusals(saved, refusals_in(reports))
  }

  claim if succeeds {
    if refusals_in(result.listings).is_empty() {
      Store.save never called and result.save_error is none
    } else {
      (result.save_error is none) == are_saved(refusals_in(result.listings))
    }
  }

  claim fails == (load.calls.size == 1 and load failed _ and send_listings never called)

  reports = send_listings(load())

  // A save rewrites the whole book, so there's one for all the refusals.
  refusals = refusals_in(reports)
  var save_error: StoreError? = none
  if not refusals.is_empty() {
    save_refusals_when_free(refusals) catch e { save_error = e }
  }

  SendReport { listings: reports, save_error }
}

// Whether the request has this book's checkpoint, and only values that one of its listings shows.
// That listing has pending edits, and isn't held.
spec fn may_send(book: Book, request: ChangeRequest) -> Bool {
  request.seen == book.checkpoint
    and not book.is_held(request.listing_id)
    and book.council_listing(request.listing_id) is some(council)
    and book.listing(request.listing_id) is some(shown)
    and request.changes == listings.changes_to_send(council, shown)
    and not request.changes.is_empty()
    and every change in request.changes { shown.shows(change) }
}

// Whether each request so far was for another listing, and was answered.
spec fn may_follow_earlier_requests(request: ChangeRequest) -> Bool {
  every Inbox.submit(earlier) returned answer {
    earlier.listing_id != request.listing_id and answer is :answered(_)
  }
}

// Whether `reports` are of this book's listings with pending edits, and each has the right outcome.
spec fn tells_of_send(reports: [ListingReport], book: Book) -> Bool {
  reports.map(report => report.listing_id) == book.pending_ids()
    and every i in 0..reports.size { reports[i].is_right(book, reports[..i]) }
}

spec fn ListingReport.is_right(self, book: Book, earlier: [ListingReport]) -> Bool {
  changes = book.changes_to_send(@listing_id)
  if book.is_held(@listing_id) {
    @outcome is :held and @changes.is_empty()
  } else if changes.is_empty() {
    @outcome is :unsendable and @changes.is_empty()
  } else if any report in earlier { report.outcome is :unconfirmed(_) } {
    @outcome is :not_tried and @changes.is_empty()
  } else {
    @changes == changes
      and any Inbox.submit(request) returned answer {
        request.listing_id == @listing_id
          and request.changes == @changes
          and @outcome.tells_of(answer)
      }
  }
}

spec fn SendOutcome.tells_of(self, answer: Inbox.submit) -> Bool {
  match answer {
    :answered(:accepted(number)) => self == :accepted(number)
    :answered(:stale) => self is :stale
    :answered(:refused(reason)) => self == :refused(reason)
    else => self is :unconfirmed(_)
  }
}

// Whether the book that was last loaded had a notice of each, or the store confirmed a save.
spec fn are_saved(refusals: [Refusal]) -> Bool {
  Store.save returned :saved
    or (last load() returned saved
      and every refusal in refusals { saved.notices.has(:refusal(refusal)) })
}

fn send_listings(book: Book) -> List<ListingReport> uses Inbox {
  claim before Inbox.submit(request) { may_send(book, request) }
  claim before Inbox.submit(request) { may_follow_earlier_requests(request) }
  claim tells_of_send(result, book)

  held_ids = book.held_ids()
  var reports = List<ListingReport>(), has_stopped = false
  pending_ids = book.pending_ids()
  for at, listing_id in pending_ids {
    invariant reports.map(report => report.listing_id) == pending_ids[..at]
    invariant every i in 0..reports.size { reports[i].is_right(book, reports[..i]) }
    invariant has_stopped == any report in reports { report.outcome is :unconfirmed(_) }
    invariant every Inbox.submit(request) returned answer {
      pending_ids[..at].has(request.listing_id) and (has_stopped or answer is :answered(_))
    }

    changes = book.changes_to_send(listing_id)
    if reason_to_skip(held_ids.has(listing_id), changes, has_stopped) is some(outcome) {
      reports.push(ListingReport { listing_id, changes: [], outcome })
    } else {
      outcome = submit(ChangeRequest { listing_id, seen: book.checkpoint, changes })
      has_stopped = outcome is :unconfirmed(_)
      reports.push(ListingReport { listing_id, changes, outcome })
    }
  }

  reports
}

// Returns none if the listing gets a request.
fn reason_to_skip(is_held: Bool, changes: [Change], has_stopped: Bool) -> SendOutcome? {
  if is_held { return :held }
  if changes.is_empty() { return :unsendable }
  if has_stopped { :not_tried } else { none }
}

fn submit(request: ChangeRequest) -> SendOutcome uses Inbox {
  match Inbox.submit(request) {
    :answered(:accepted(number)) => :accepted(number)
    :answered(:stale) => :stale
    :answered(:refused(reason)) => :refused(reason)
    :failed(reason) => :unconfirmed(reason)
    :timed_out | :cut_short(_) => :unconfirmed(timed_out_reason)
    :canceled => :unconfirmed(canceled_reason)
    :malformed => :unconfirmed(malformed_reason)
  }
}

// The waits between these add up to about 13 s, which outlasts another program's save of a large
// book. A store that stays busy mustn't keep the report from coming back.
const save_attempts = 20

// The caller can't try again without sending again, so this does it if someone else saved first.
fn save_refusals_when_free(refusals: [Refusal]) fails StoreError uses Store, tasks {
  claim succeeds == are_saved(refusals)

  for attempt in 1..save_attempts {
    invariant changed_nothing()

    return save_refusals(refusals) catch StoreError(:busy) {
      if tasks.sleep(backoff.delay_after(attempt, 10ms, 1s)) is not :woke { fail :busy }
      continue
    }
  }

  save_refusals(refusals)
}

// This starts from the book as it is now, with all that was saved during the send.
fn save_refusals(refusals: [Refusal]) fails StoreError uses Store {
  claim succeeds == are_saved(refusals)
  claim if fails :busy { changed_nothing() }

  var book = load()
  if book.add_refusals(refusals) { save(book) }
}
