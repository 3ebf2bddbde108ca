import ./tests/helpers {
  list, list_and_sync, minute, numbers, publish_withdrawals, serve_pages, withdrawal,
}

with councilfeed

test "a sync goes on from the saved checkpoint" {
  list(["mill"])
  expect sync().checkpoint == 1

  Council.publish("mill", :repriced(380_000), minute(2))
  report = sync()
  expect numbers(report.applied) == [2] and report.checkpoint == 2 and report.stop == :caught_up
  expect Council.records_after.calls.map(call => Int(call.args.checkpoint)) == [0, 1]
  expect load().listing("mill")?.price == 380_000
}

test "a sync saves what it reports, whatever the size of the batch" {
  list_and_sync(["mill"])
  size = each(0..=250)
  publish_withdrawals(size)

  report = sync()
  expect report.applied.size == size and report.checkpoint == 1 + size
  expect load().checkpoint == report.checkpoint
}

test "a sync saves what came before a gap, and the rest once it's filled" {
  list(["mill"])
  Council.publish("mill", :repriced(380_000), minute(2))
  Council.publish("mill", :sold(375_000), minute(3))
  Council.hold_back(2)
  expect sync().stop == :gap(2)
  expect load().checkpoint == 1 and load().listing("mill")?.status == :for_sale

  Council.release(2)
  expect sync().stop == :caught_up
  expect load().listing("mill")
    == Listing { address: "1 Mill Lane", price: 380_000, status: :sold(375_000) }
}

test "a sync saves what came before a dispute, and the rest once the council's pages agree" {
  list_and_sync(["mill"])
  publish_withdrawals(3)
  serve_pages(4, [[withdrawal(2), withdrawal(3, "quay")], [withdrawal(3), withdrawal(4)]])
  expect sync().stop == :disputed(3)
  expect load().checkpoint == 2

  report = sync()
  expect report.applied == [withdrawal(3), withdrawal(4)] and report.stop == :caught_up
  expect report.notices.is_empty()
}

test "a sync that only gets repeats saves nothing" {
  list_and_sync(["mill"])
  Council.repeats = true
  expect sync().applied.is_empty()
  expect Store.save.calls.size == 1
}

test "a batch can be looked at and canceled, and then comes again" {
  list(["mill"])
  batch = pull()
  previewed = batch.book.listing("mill")?.price
  batch.cancel()
  expect previewed == 400_000 and load() == Book.new()
  expect numbers(sync().applied) == [1]
}

test "an old batch can't move the checkpoint back" {
  list(["mill"])
  outcome = {
    first = pull()
    Council.publish("mill", :withdrawn, minute(2))
    _ = sync() catch e { panic("{e}") }
    first.commit().stop.text() catch e { e.text() }
  }

  expect outcome == StoreError.busy.text()
  expect load().checkpoint == 2
}

test "a pull is refused if another sync moved the checkpoint during its download" {
  list_and_sync(["mill"])
  Store.load.answer_next(:empty)
  expect sync() fails :busy
}

test "a save that fails leaves the checkpoint where it was" {
  list(["mill"])
  (answer, reason): (Store.save, Str) = each(
    (:failed("the disk is full"), "the disk is full"),
    (:timed_out, "the call timed out"),
    (:canceled, "the call was canceled"),
    (:malformed, "the call broke"),
  )

  Store.save.answer_next(answer)
  expect sync() fails :not_confirmed(given) and given == reason
  expect load() == Book.new()
  expect sync().checkpoint == 1
}

test "a save that was made but not confirmed isn't applied twice" {
  set_up_clash()
  with Store = ForgetfulStore {} { expect sync() fails :not_confirmed(_) }

  report = sync()
  expect report.applied.is_empty() and report.checkpoint == 2 and report.notices.size == 1
}

// It saves the book, and then loses the answer.
type ForgetfulStore {}

ForgetfulStore is Store {
  forward load

  fn save(self, book: Book) -> Store.save {
    _ = Store.save(book)
    :failed("the connection was lost")
  }
}

test "a store that can't be read isn't taken for an empty one" {
  list(["mill"])
  (answer, reason): (Store.load, Str) = each(
    (:failed("damaged"), "damaged"),
    (:timed_out, "the call timed out"),
    (:canceled, "the call was canceled"),
    (:malformed, "the call broke"),
  )

  Store.load.answer_next(answer)
  expect sync() fails :not_loaded(given) and given == reason
  expect Store.save never called
}

// The council cut the price at minute 2, and the agency raised it at minute 3, before it synced.
fn set_up_clash() {
  list_and_sync(["mill"])
  Council.publish("mill", :repriced(380_000), minute(2))
  edit_listing("mill", :price(420_000), minute(3))
}

test "a newer edit is kept, and reported until the conflict is dismissed" {
  set_up_clash()
  conflict = Conflict {
    record: Record { sequence: 2, listing_id: "mill", at: minute(2), change: :repriced(380_000) },
    local: Edit { value: :price(420_000), at: minute(3) },
    outcome: :edit_kept,
  }

  expect sync().notices == [:conflict(conflict)]
  expect sync().notices == [:conflict(conflict)]

  dismiss([:conflict(conflict)])
  expect sync().notices.is_empty()
  expect load().checkpoint == 2 and load().listing("mill")?.price == 420_000
}

test "an edit that gave way is reported in the saved book, after the earlier notices" {
  set_up_clash()
  earlier = sync().notices
  Council.publish("mill", :repriced(370_000), minute(4))
  Council.publish("mill", :repriced(360_000), minute(5))
  report = sync()

  replaced = Conflict {
    record: Record { sequence: 3, listing_id: "mill", at: minute(4), change: :repriced(370_000) },
    local: Edit { value: :price(420_000), at: minute(3) },
    outcome: :edit_replaced,
  }

  expect earlier.size == 1 and report.notices == earlier + [Notice.conflict(replaced)]
  expect load().notices == report.notices and load().listing("mill")?.price == 360_000
}

test "dismissing what was seen keeps a conflict that came later" {
  set_up_clash()
  seen = sync().notices
  Council.publish("mill", :withdrawn, minute(2))
  unseen = sync().notices[1]

  // The second time, the notices are no longer in the book.
  for _ in 0..2 {
    dismiss(seen)
    expect load().notices == [unseen]
  }
}

test "the agency can take the council's side of a conflict" {
  set_up_clash()
  _ = sync()
  drop_edit("mill", :price)
  expect load().listing("mill")?.price == 380_000
}

test "dropping an edit leaves the other edits and the conflict" {
  set_up_clash()
  list(["quay"])
  notices = sync().notices
  edit_listing("mill", :address("The Old Mill"), minute(4))
  edit_listing("quay", :price(720_000), minute(4))

  drop_edit("mill", :price)
  book = load()
  expect book.listing("mill")
    == Listing { address: "The Old Mill", price: 380_000, status: :for_sale }
  expect book.listing("quay")?.price == 720_000
  expect notices.size == 1 and book.notices == notices
}

test "an edit of an unknown listing saves nothing" {
  expect edit_listing("barn", :price(1), minute(1)) fails UnknownListing { .. }
  expect drop_edit("barn", :price) fails UnknownListing { .. }
  expect Store.save never called
}

test "a batch can't overwrite an edit that was made after its pull" {
  set_up_clash()
  outcome = {
    batch = pull()
    edit_listing("mill", :price(430_000), minute(4)) catch _ { panic("the edit should be saved") }
    batch.commit().stop.text() catch e { e.text() }
  }

  expect outcome == StoreError.busy.text()
  expect load().checkpoint == 1
  expect sync().notices.size == 1 and load().listing("mill")?.price == 430_000
}

test "an edit that's made during a download is part of the batch" {
  set_up_clash()
  with Council = EditingCouncil {} {
    expect sync().notices is [:conflict(Conflict { local: Edit { value: :price(price), .. }, .. })]
      and price == 430_000
  }
}

// Someone edits the price while each page is on its way.
type EditingCouncil {}

EditingCouncil is Council {
  fn records_after(self, checkpoint: Checkpoint) -> Council.records_after {
    edit_listing("mill", :price(430_000), minute(4)) catch _ { panic("the edit should be saved") }
    Council.records_after(checkpoint)
  }
}

fn failure_wording(failure: StoreError) -> Text { failure.text() }

test failure_wording {
  :busy                       => "someone else changed the listings at the same time, so nothing was saved"
  :not_loaded("it's damaged") => "can't load the listings: it's damaged"
  :not_confirmed("it's full") => "the listings may not have been saved: it's full"
}
