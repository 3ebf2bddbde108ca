// Sending the agency's edits to the stand-in council.

import councilfeed {
  Change, ChangeRequest, Checkpoint, Council, Inbox, ListingReport, Notice, Price, Refusal,
  SendOutcome, Store, StoreError, load, send, sync,
}
import ./helpers { at, list, list_and_sync, listed, pending, send_outcomes, sync_notices, type_in }

with councilfeed

fn reprice_both() {
  type_in("mill", :price(420_000))
  type_in("quay", :price(690_000))
}

fn requests() -> List<ChangeRequest> { Inbox.submit.calls.map(call => call.args.request) }

fn expect_sync_to_settle(checkpoint: Checkpoint) {
  report = sync()
  expect report.checkpoint == checkpoint and report.notices.is_empty()
  expect pending().is_empty()
}

test "a pending price is sent, and only reaches the book by a sync" {
  list_and_sync(["mill", "quay"])
  type_in("mill", :price(420_000))
  type_in("quay", :price(700_000))
  expect pending() == [("mill", :price(420_000))]

  earlier = load()
  changes = [Change.repriced(420_000)]
  expect send().listings == [ListingReport { listing_id: "mill", changes, outcome: :accepted(3) }]
  expect requests() == [ChangeRequest { listing_id: "mill", seen: 2, changes }]
  expect load() == earlier

  expect_sync_to_settle(3)
  expect send().listings.is_empty() and requests().size == 1
}

test "a sale is sent after its price, and its address isn't sent" {
  list_and_sync(["mill", "quay"])
  type_in("mill", :status(:sold(410_000)))
  type_in("mill", :price(420_000))
  type_in("mill", :address("1a Mill Lane"))
  expect pending() == [
    ("mill", :address("1a Mill Lane")),
    ("mill", :price(420_000)),
    ("mill", :status(:sold(410_000))),
  ]

  expect send_outcomes() == [("mill", :accepted(4))]
  expect requests() is [request] and request.changes == [:repriced(420_000), :sold(410_000)]
  expect sync().notices.is_empty() and pending() == [("mill", :address("1a Mill Lane"))]

  expect send().listings
    == [ListingReport { listing_id: "mill", changes: [], outcome: :unsendable }]
  expect requests().size == 1
}

test "a listing goes back on the market as one new listing" {
  list_and_sync(["mill", "quay"])
  Council.publish("mill", :withdrawn, at("09:30"))
  _ = sync()
  type_in("mill", :status(:for_sale))
  type_in("mill", :price(390_000))

  expect send_outcomes() == [("mill", :accepted(4))]
  changes = [listed("1 Mill Lane", 390_000)]
  expect requests() == [ChangeRequest { listing_id: "mill", seen: 3, changes }]
  expect_sync_to_settle(4)
}

test "a stale listing needs a sync, and its conflict then holds it until it's dismissed" {
  list_and_sync(["mill", "quay"])
  type_in("mill", :price(420_000))
  type_in("quay", :status(:withdrawn))
  Council.publish("mill", :repriced(380_000), at("09:30"))
  expect send_outcomes() == [("mill", :stale), ("quay", :accepted(4))]

  expect sync_notices()
    == ["conflict on mill: our price 420000.00 was kept over record 3 (repriced to 380000.00)"]
  expect send().listings == [ListingReport { listing_id: "mill", changes: [], outcome: :held }]
  expect requests().size == 2

  councilfeed.dismiss(load().notices)
  expect send_outcomes() == [("mill", :accepted(5))]
  expect requests().last()?.seen == 4
}

test "a lost answer stops the send, and its change isn't published again" {
  list_and_sync(["mill", "quay"])
  reprice_both()
  Council.lose_next_answer()
  expect send().listings == [
    ListingReport {
      listing_id: "mill",
      changes: [:repriced(420_000)],
      outcome: :unconfirmed("the answer was lost"),
    },
    ListingReport { listing_id: "quay", changes: [], outcome: :not_tried },
  ]

  expect send_outcomes() == [("mill", :stale), ("quay", :accepted(4))]
  expect_sync_to_settle(4)
}

test "an accepted edit stays pending while its record is beyond a gap" {
  list_and_sync(["mill", "quay"])
  Council.publish("quay", :repriced(680_000), at("09:30"))
  Council.hold_back(3)
  type_in("mill", :price(420_000))
  expect send_outcomes() == [("mill", :accepted(4))]

  report = sync()
  expect report.checkpoint == 2 and report.stop == :gap(3)
  expect load().council_listing("mill")?.price == 400_000
  expect pending() == [("mill", :price(420_000))]
  expect send_outcomes() == [("mill", :stale)]
}

test "a call that fails, times out, is canceled or breaks is unconfirmed, and isn't made again" {
  list_and_sync(["mill", "quay"])
  reprice_both()
  (answer, reason): (Inbox.submit, Str) = each(
    (:failed("down"), "down"),
    (:timed_out, "the call timed out"),
    (:cut_short(:answered(:stale)), "the call timed out"),
    (:canceled, "the call was canceled"),
    (:malformed, "the call broke"),
  )

  Inbox.submit.answer_next(answer)
  expect send_outcomes() == [("mill", :unconfirmed(reason)), ("quay", :not_tried)]
  expect requests().size == 1
}

test "after an unconfirmed listing, one that needs no request is still held or unsendable" {
  list_and_sync(["mill", "quay"])
  list(["barn", "farm"])
  for id in ["barn", "farm"] { Council.publish(id, :withdrawn, at("09:00")) }
  _ = sync()
  reprice_both()
  for id in ["barn", "farm"] { type_in(id, :address("The Barn")) }
  Council.publish("barn", :repriced(80_000), at("09:30"))
  _ = sync()

  Council.go_down()
  expect send_outcomes() == [
    ("mill", :unconfirmed("the council is down")),
    ("quay", :not_tried),
    ("barn", :held),
    ("farm", :unsendable),
  ]
}

test "a record that came before its listing doesn't hold it" {
  Council.publish("mill", :withdrawn, at("08:00"))
  list_and_sync(["mill", "quay"])
  type_in("mill", :price(420_000))
  expect load().notices is [:unknown_listing(_)]
  expect send_outcomes() == [("mill", :accepted(4))]
}

test "a send fails, with no request, if the book can't be loaded" {
  list_and_sync(["mill", "quay"])
  reprice_both()
  Store.load.answer_next(:failed("damaged"))
  expect send() fails :not_loaded("damaged")
  expect Inbox.submit never called
}

fn refusal(listing_id: Str, price: Price) -> Notice {
  :refusal(Refusal { listing_id, changes: [:repriced(price)], reason: "not yours" })
}

fn set_up_refusal() {
  list_and_sync(["mill", "quay"])
  type_in("mill", :price(420_000))
  Council.refuse("mill", "not yours")
}

test "refusals are saved together, and hold their listings until they're dismissed" {
  set_up_refusal()
  type_in("quay", :price(690_000))
  Council.refuse("quay", "not yours")
  earlier = load()
  expect send().save_error is none

  book = load()
  expect book.notices == [refusal("mill", 420_000), refusal("quay", 690_000)]
  expect book.revision == earlier.revision + 1 and book.pending_edits() == earlier.pending_edits()

  // Neither a new edit nor the council's change of mind lets it go.
  type_in("mill", :price(410_000))
  Council.allow("mill")
  expect send_outcomes() == [("mill", :held), ("quay", :held)]

  councilfeed.dismiss([refusal("mill", 420_000)])
  expect send_outcomes() == [("mill", :accepted(3)), ("quay", :held)]
}

test "a refusal is saved even if a later listing is unconfirmed" {
  set_up_refusal()
  type_in("quay", :price(690_000))
  Council.lose_next_answer()
  expect send_outcomes() is [("mill", :refused("not yours")), ("quay", :unconfirmed(_))]
  expect load().notices == [refusal("mill", 420_000)]
}

// Another program does this while the council has each request.
type Meanwhile = edits_quay | syncs | sends | breaks_the_store

Meanwhile is Inbox {
  fn submit(self, request: ChangeRequest) -> Inbox.submit {
    match self {
      :edits_quay => type_in("quay", :price(690_000))
      :syncs => _ = sync()
      :sends => _ = send()
      :breaks_the_store => Store.load.answer_next(:failed("damaged"))
    } catch _ {
      panic("the other program should succeed")
    }

    Inbox.submit(request)
  }
}

test "an edit that's saved during a send is kept beside its refusal, and isn't sent" {
  set_up_refusal()
  with Inbox = Meanwhile.edits_quay { expect send_outcomes() == [("mill", :refused("not yours"))] }

  expect pending() == [("mill", :price(420_000)), ("quay", :price(690_000))]
  expect load().notices == [refusal("mill", 420_000)]
  expect requests().all(request => request.listing_id == "mill")
}

test "a sync during a send is kept, and doesn't move what the send has seen" {
  set_up_refusal()
  type_in("quay", :price(690_000))
  Council.publish("quay", :sold(650_000), at("11:00"))
  with Inbox = Meanwhile.syncs {
    expect send_outcomes() == [("mill", :refused("not yours")), ("quay", :stale)]
  }

  expect load().checkpoint == 3 and load().notices == [refusal("mill", 420_000)]
}

test "a refusal that another send has just saved isn't saved again" {
  set_up_refusal()
  revision = load().revision
  with Inbox = Meanwhile.sends { expect send().save_error is none }
  expect load().notices == [refusal("mill", 420_000)] and load().revision == revision + 1
}

test "a refusal is saved once a busy store is free, with no new request" {
  set_up_refusal()
  for _ in 0..each(1, 19) { Store.save.answer_next(:busy) }
  expect send().save_error is none
  expect load().notices == [refusal("mill", 420_000)] and requests().size == 1
}

test "if a refusal can't be saved, the report still comes back and says why" {
  set_up_refusal()
  earlier = load()
  (answer, times, expected) = each(
    (Store.save.busy, 20, StoreError.busy),
    (Store.save.failed("it's full"), 1, StoreError.not_confirmed("it's full")),
    (Store.save.timed_out, 1, StoreError.not_confirmed("the call timed out")),
  )

  for _ in 0..times { Store.save.answer_next(answer) }
  report = send()
  expect report.listings.map(sent => sent.outcome) == [:refused("not yours")]
  expect report.save_error == expected and load() == earlier
}

test "a book that can't be loaded again doesn't fail the send" {
  set_up_refusal()
  with Inbox = Meanwhile.breaks_the_store { expect send().save_error == :not_loaded("damaged") }
}

fn wording(changes: [Change], outcome: SendOutcome) -> Text {
  ListingReport { listing_id: "mill", changes, outcome }.text()
}

test wording {
  [:repriced(420), :sold(410)], :accepted(4) => "mill (repriced to 420.00, sold for 410.00): accepted as 4"
  [:withdrawn], :stale                       => "mill (withdrawn): stale, so sync first"
  [:withdrawn], :refused("not yours")        => "mill (withdrawn): refused: not yours"
  [:withdrawn], :unconfirmed("it's down")    => "mill (withdrawn): unconfirmed: it's down"
  [], :not_tried                             => "mill: not tried"
  [], :held                                  => "mill: held until its notices are dismissed"
  [], :unsendable                            => "mill: unsendable, since its address would put it back on the market"
}
