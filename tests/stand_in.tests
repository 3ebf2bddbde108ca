// How the stand-in council takes requests.

import councilfeed { Answer, Change, ChangeRequest, Checkpoint, Council, Inbox, Record }

with councilfeed

const noon = Moment.epoch() + 12h

// Record 1 is mill's, and record 2 is quay's.
fn publish_two() {
  for id in ["mill", "quay"] { Council.publish(id, :withdrawn, Moment.epoch()) }
}

fn ask(listing_id: Str, seen: Checkpoint, changes: [Change] = [:repriced(420)]) -> Inbox.submit {
  Inbox.submit(ChangeRequest { listing_id, seen, changes })
}

fn new_records() -> List<Record> {
  :page(page) = Council.records_after(2) else panic("the stand-in is up")
  page.records
}

test "a request's changes are published in order, with the date that the test chose" {
  publish_two()
  Council.date = noon
  expect ask("mill", 2, [:repriced(420), :sold(410)]) == :answered(:accepted(4))
  expect new_records() == [
    Record { sequence: 3, listing_id: "mill", at: noon, change: :repriced(420) },
    Record { sequence: 4, listing_id: "mill", at: noon, change: :sold(410) },
  ]
}

test "new records are dated at the epoch unless the test chooses a date" {
  publish_two()
  _ = ask("mill", 2)
  expect new_records() is [record] and record.at == Moment.epoch()
}

test "a request is stale if its listing has a later record, or the feed ends sooner" {
  publish_two()
  Council.hold_back(each(1, 2, 9))
  (listing_id, seen, expected) = each(
    ("mill", 0, Answer.stale),
    ("mill", 1, Answer.accepted(3)),
    ("quay", 1, Answer.stale),
    ("quay", 2, Answer.accepted(3)),
    ("quay", 3, Answer.stale),
  )

  expect ask(listing_id, seen) == :answered(expected)
  expect new_records().is_empty() == (expected is :stale)
}

test "a listing is refused until it's allowed again, unless the request is stale" {
  publish_two()
  Council.refuse("mill", "not yours")
  expect ask("mill", 0) == :answered(:stale)
  for _ in 0..2 { expect ask("mill", 2) == :answered(:refused("not yours")) }
  expect ask("quay", 2) == :answered(:accepted(3))

  Council.allow("mill")
  expect ask("mill", 2) == :answered(:accepted(4))
}

test "a request with no changes is refused" {
  publish_two()
  expect ask("mill", 2, []) is :answered(:refused(_))
}

test "nothing is published in an outage, and a request doesn't count as a page" {
  publish_two()
  Council.go_down(after_pages: 1)
  expect ask("mill", 2) == :answered(:accepted(3))
  expect new_records().size == 1
  expect ask("quay", 2) == :failed("the council is down")

  Council.come_back()
  expect new_records().size == 1
}

test "just one answer is lost, and only after its changes are published" {
  publish_two()
  Council.lose_next_answer()
  expect ask("mill", 0) == :answered(:stale)
  expect ask("mill", 2) == :failed("the answer was lost")
  expect ask("quay", 2) == :answered(:accepted(4))
}

test "a simulation loses an answer by itself" {
  publish_two()
  expect simulate(replay: "lost_answer(council, 2)", () => ask("mill", 2))
    == :failed("the answer was lost")
  expect new_records().size == 1
}
