part of books

proof fn exact_book_loses_no_edit(book: Book, earlier: Book, records: [Record]) {
  require book.has_exact_listings(earlier, records), book.has_exact_notices(earlier, records)
  claim book.loses_no_edit_silently(earlier, records)

  prove every listing_id, entry in earlier.entries {
    every local in entry.edits {
      if not book.has_edit(listing_id, local) and not entry.council.has(local.value) {
        any record in records {
          record.listing_id == listing_id
            and (book.notices.has(:conflict(Conflict { record, local, outcome: :edit_replaced }))
              or new_value(record.change, local.value.field()) == local.value)
        }
      }
    }
  } by {
    first_overruling_raises(earlier, listing_id, local, records)
  }
}

// While an edit stands, the council only comes to have its value by a record that sets it. So the
// first record to overrule the edit raises a conflict, unless there was such a record before it.
proof fn first_overruling_raises(earlier: Book, listing_id: Str, local: Edit, records: [Record]) {
  require earlier.has_edit(listing_id, local)
  require earlier.council_listing(listing_id)?.has(local.value) == false
  claim (earlier.has_edit_after(listing_id, local, records)
      and earlier.council_listing_after(listing_id, records)?.has(local.value) == false)
    or any i in 0..records.size {
      records[i].listing_id == listing_id
        and (new_value(records[i].change, local.value.field()) == local.value
          or earlier.raises(
            :conflict(Conflict { record: records[i], local, outcome: :edit_replaced }),
            records[i],
            records[..i],
          ))
    }

  if not records.is_empty() {
    first_overruling_raises(earlier, listing_id, local, records[..records.size - 1])
  }
}
