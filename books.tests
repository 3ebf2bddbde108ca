import ./records { Change, Sequence }
import ./tests/helpers { listed, minute }

fn change_of(sequence: Sequence, listing_id: Str, change: Change) -> Record {
  Record { sequence, listing_id, at: minute(5), change }
}

fn history() -> List<Record> {
  [
    change_of(1, "mill", listed("1 Mill Lane", 400)),
    change_of(2, "quay", listed("2 Quay Street", 700)),
    change_of(3, "mill", :repriced(380)),
    change_of(4, "quay", :sold(690)),
  ]
}

fn book_after(received: [Record]) -> Book {
  var book = Book.new()
  _ = book.apply(received)
  book
}

test "each record reaches its own listing" {
  book = book_after(history())
  expect book.checkpoint == 4 and book.notices.is_empty()
  expect book.listing_ids() == ["mill", "quay"]
  expect book.listing("mill") == Listing { address: "1 Mill Lane", price: 380, status: :for_sale }
  expect book.listing("quay")?.status == :sold(690)
  expect book.listing("barn") is none
}

test "a record after a gap waits until the gap is filled" {
  records = history()
  var book = book_after([records[0], records[1], records[3]])
  expect book == book_after(records[..2])

  expect book.apply([records[3], records[2]]) == records[2..]
  expect book == book_after(records)
}

test "a listing far beyond a gap waits too" {
  far = change_of(each(6, 1000, Int.max_value()), "barn", listed("3 Farm Road", 90))

  expect book_after(history() + [far]) == book_after(history())
}

test "a repeat doesn't undo a later record or raise a conflict" {
  // The last price is backdated, so that an edit can be older than record 3 without being late.
  records = history() + [Record { ..change_of(5, "mill", :repriced(370)), at: minute(0) }]
  var book = book_after(records)
  book.add_edit("mill", Edit { value: :price(500), at: minute(each(1, 9)) })
  earlier = copy book
  expect book.apply(records).is_empty()
  expect book == earlier
}

test "a conflict stays in the book until it's dismissed" {
  records = history()
  local = Edit { value: :price(500), at: minute(9) }
  var book = book_after(records[..2])
  book.add_edit("mill", local)
  book.add_edit("quay", local)
  _ = book.apply(records)

  kept = Notice.conflict(Conflict { record: records[2], local, outcome: :edit_kept })
  both = Notice.conflict(Conflict { record: records[3], local, outcome: :both_apply })
  expect book.notices == [kept, both]
  expect "{both}"
    == "conflict on quay: our price 500.00 was set without knowing of record 4 (sold for 690.00)"
  expect book.listing("mill")?.price == 500 and book.council_listing("mill")?.price == 380

  book.dismiss([kept])
  expect book.notices == [both] and book.edits("mill") == [local]
}

test "a change to a listing that was never listed is reported, and holds nothing up" {
  stray = change_of(1, "barn", :withdrawn)
  book = book_after([stray, history()[1]])
  expect book.checkpoint == 2 and book.listing_ids() == ["quay"]
  expect book.notices == [:unknown_listing(stray)]
  expect "{book.notices[0]}" == "record 1 (withdrawn) is for barn, which isn't listed"
}

test "a line feed or an escape character in an id can't break a notice" {
  stray = change_of(2, "x\ny\u{1b}é", :withdrawn)
  book = book_after([history()[0], stray])
  expect book.notices is [:unknown_listing(record)] and record.listing_id == "x\ny\u{1b}é"
  expect "{book.notices[0]}" == `record 2 (withdrawn) is for x\ny\u{1b}é, which isn't listed`
}

test "only a listing that the council has listed can be edited" {
  var book = Book.new()
  local = Edit { value: :price(500), at: minute(1) }
  expect book.add_edit("barn", local) fails UnknownListing { listing_id: "barn" }
  expect book.drop_edit("barn", :price) fails UnknownListing { listing_id: "barn" }
  expect book == Book.new()
}

test "the ids stay in the order that the council first listed them" {
  var book = book_after(history())
  book.add_edit("mill", Edit { value: :price(500), at: minute(9) })
  book.drop_edit("mill", :price)
  change = listed("3 Farm Road", 90)
  _ = book.apply([change_of(5, "barn", change), change_of(6, "mill", change)])
  expect book.listing_ids() == ["mill", "quay", "barn"]
}

fn pending_wordings(book: Book) -> List<Text> { book.pending_edits().map(pending => "{pending}") }

test "pending edits come by listing, and then by address, price and status" {
  barn = change_of(5, "barn", listed("3 Farm Road", 90))
  var book = book_after(history() + [barn])
  book.add_edit("barn", Edit { value: :price(95), at: minute(6) })
  book.add_edit("mill", Edit { value: :status(:sold(410)), at: minute(7) })
  book.add_edit("mill", Edit { value: :price(420), at: minute(8) })
  book.add_edit("mill", Edit { value: :address("1a Mill Lane"), at: minute(9) })
  expect pending_wordings(book) == [
    "mill: address 1a Mill Lane",
    "mill: price 420.00",
    "mill: status sold for 410.00",
    "barn: price 95.00",
  ]
}

test "an edit is pending just while the council has another value" {
  var book = book_after(history())
  book.add_edit("mill", Edit { value: :price(380), at: minute(9) })
  expect book.pending_edits().is_empty()

  _ = book.apply([change_of(5, "mill", :repriced(370))])
  expect pending_wordings(book) == ["mill: price 380.00"]

  _ = book.apply([change_of(6, "mill", :repriced(380))])
  expect book.pending_edits().is_empty()
}

// Returns the numbers of the last changes of mill's address, price and status.
fn last_changes(changes: [Change]) -> List<Int> {
  book = book_after(List.filled_by(changes.size, i => change_of(i + 1, "mill", changes[i])))
  Field.all.filter_map(field => book.last_change("mill", field).map(last => Int(last.sequence)))
}

const new_listing = listed("1 Mill Lane", 400)

test last_changes {
  [:withdrawn]                              => []
  [:withdrawn, new_listing]                 => [2, 2, 2]
  [new_listing, :sold(390)]                 => [1, 1, 2]
  [new_listing, :repriced(400), :withdrawn] => [1, 2, 3]
  [new_listing, :repriced(380), :sold(390), new_listing] => [4, 4, 4]
}
