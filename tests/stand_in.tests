// How the stand-in council serves pages and takes requests.

import councilfeed {
  Answer, Change, ChangeRequest, Checkpoint, Council, Inbox, Order, Record, sync,
}
import ./helpers { at, list, numbers, publish_withdrawals }

with councilfeed

fn served_after(checkpoint: Checkpoint) -> List<Int> {
  :page(page) = Council.records_after(checkpoint) else panic("the stand-in is up")
  numbers(page.records)
}

test "the stand-in serves the gaps, repeats and order that it's asked for" {
  publish_withdrawals(7)
  Council.page_size = 3
  expect served_after(2) == [3, 4, 5]

  Council.order = :reversed
  Council.hold_back(4)
  expect served_after(2) == [5, 3]

  Council.order = :in_order
  Council.repeats = true
  expect served_after(2) == [1, 2, 3, 5, 3, 5]
}

test "the stand-in shuffles a page" {
  publish_withdrawals(20)
  in_order = served_after(0)
  Council.order = :shuffled(seed: 1)
  expect served_after(0) != in_order and served_after(0).sorted() == in_order
}

// This fault makes the stand-in lose a record from its first page.
const lost_record = "gap(council, 2)"

test "a record that a simulation loses leaves a gap, even if the stand-in repeats itself" {
  publish_withdrawals(1)
  Council.repeats = each(false, true)
  expect simulate(replay: lost_record, () => sync().stop) == :gap(1)
}

type Few = Int where 1 <= it <= 5
type EarlyCheckpoint = Int where 0 <= it <= 5

test "a page that loses a record lacks just one new number, whatever the settings" (
  checkpoint: EarlyCheckpoint,
  unread: Few,
  page_size: Few,
  repeats: Bool,
  order: Order,
) {
  publish_withdrawals(checkpoint + unread)
  Council.page_size = page_size
  Council.repeats = repeats
  Council.order = order

  whole = served_after(checkpoint)
  served = simulate(replay: lost_record, () => served_after(checkpoint))
  expect Set.of(whole).difference(Set.of(served)).keys() is [lost]
    and lost > checkpoint
    and served.sorted() == whole.filter(number => number != lost).sorted()
}

fn ask(listing_id: Str, seen: Checkpoint, changes: [Change] = [:repriced(420)]) -> Inbox.submit {
  Inbox.submit(ChangeRequest { listing_id, seen, changes })
}

// Returns those after the two that a test began with.
fn new_records() -> List<Record> {
  :page(page) = Council.records_after(2) else panic("the stand-in is up")
  page.records
}

test "a request's changes are published in order, with the date that the test chose" {
  list(["mill", "quay"])
  Council.date = at("12:00")
  expect ask("mill", 2, [:repriced(420), :sold(410)]) == :answered(:accepted(4))
  expect new_records() == [
    Record { sequence: 3, listing_id: "mill", at: at("12:00"), change: :repriced(420) },
    Record { sequence: 4, listing_id: "mill", at: at("12:00"), change: :sold(410) },
  ]
}

test "new records are dated at the epoch unless the test chooses a date" {
  publish_withdrawals(2)
  _ = ask("mill", 2)
  expect new_records() is [record] and record.at == Moment.epoch()
}

test "a request is stale if its listing has a later record, or the feed ends sooner" {
  list(["mill", "quay"])
  Council.hold_back(each(1, 2, 9))
  (listing_id, seen, expected) = each(
    ("mill", 0, Answer.stale),
    ("mill", 1, Answer.accepted(3)),
    ("quay", 1, Answer.stale),
    ("quay", 2, Answer.accepted(3)),
    ("quay", 3, Answer.stale),
  )

  expect ask(listing_id, seen) == :answered(expected)
  expect new_records().is_empty() == (expected is :stale)
}

test "a listing is refused until it's allowed again, unless the request is stale" {
  list(["mill", "quay"])
  Council.refuse("mill", "not yours")
  expect ask("mill", 0) == :answered(:stale)
  for _ in 0..2 { expect ask("mill", 2) == :answered(:refused("not yours")) }
  expect ask("quay", 2) == :answered(:accepted(3))

  Council.allow("mill")
  expect ask("mill", 2) == :answered(:accepted(4))
}

test "a request with no changes is refused" {
  list(["mill", "quay"])
  expect ask("mill", 2, []) is :answered(:refused(_))
}

test "nothing is published in an outage, and a request doesn't count as a page" {
  list(["mill", "quay"])
  Council.go_down(after_pages: 1)
  expect ask("mill", 2) == :answered(:accepted(3))
  expect new_records().size == 1
  expect ask("quay", 2) == :failed("the council is down")

  Council.come_back()
  expect new_records().size == 1
}

test "just one answer is lost, and only after its changes are published" {
  list(["mill", "quay"])
  Council.lose_next_answer()
  expect ask("mill", 0) == :answered(:stale)
  expect ask("mill", 2) == :failed("the answer was lost")
  expect ask("quay", 2) == :answered(:accepted(4))
}

test "a simulation loses an answer by itself" {
  list(["mill", "quay"])
  expect simulate(replay: "lost_answer(council, 2)", () => ask("mill", 2))
    == :failed("the answer was lost")
  expect new_records().size == 1
}
