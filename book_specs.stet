// The terms that the claims about a book are written in. None of this is built, and it's worked out
// apart from the code in books.stet, so that one slip can't change both.

part of books

internal spec fn Book.is_blank(self) -> Bool {
  @revision == 0 and @checkpoint == 0 and @notices.is_empty() and @entries.is_empty()
}

internal spec fn Book.is_next_revision_of(self, earlier: Book) -> Bool {
  @revision == earlier.revision + 1 and identical(self, Book { ..earlier, revision: @revision })
}

spec fn Book.has_edit(self, listing_id: Str, local: Edit) -> Bool { @edits(listing_id).has(local) }

spec fn Book.has_taken_back(self, listing_id: Str, value: Value) -> Bool {
  @entries.get(listing_id) is some(entry) and entry.taken_back.has(value)
}

spec fn Book.is_pending(self, listing_id: Str, local: Edit) -> Bool {
  @has_edit(listing_id, local) and @council_listing(listing_id)?.has(local.value) == false
}

internal spec fn Book.is_held(self, listing_id: Str) -> Bool {
  any notice in @notices {
    (notice is :conflict(conflict) and conflict.record.listing_id == listing_id)
      or (notice is :refusal(refusal) and refusal.listing_id == listing_id)
  }
}

internal spec fn Book.accepts(self, listing_id: Str, local: Edit) -> Bool {
  @council_listing(listing_id) is not none
    and not @is_late(listing_id, local)
    and not @is_outdated(listing_id, local)
}

// Whether the last change of the edit's field is dated after the edit, and gave another value.
internal spec fn Book.is_late(self, listing_id: Str, local: Edit) -> Bool {
  @last_change(listing_id, local.value.field()) is some(change)
    and change.at > local.at
    and change.value != local.value
}

// Whether the saved edit of this edit's field is dated after it, and has another value.
internal spec fn Book.is_outdated(self, listing_id: Str, local: Edit) -> Bool {
  any saved in @edits(listing_id) {
    saved.value.field() == local.value.field()
      and saved.at > local.at
      and saved.value != local.value
  }
}

// Whether this is `earlier` with this edit, which keeps the later date if it was there already.
internal spec fn Book.follows_accepted_edit(
  self,
  earlier: Book,
  listing_id: Str,
  local: Edit,
) -> Bool {
  if any saved in earlier.edits(listing_id) { saved.value == local.value and saved.at > local.at } {
    identical(self, Book { ..earlier, revision: @revision })
  } else {
    @follows_edit(earlier, listing_id, local.value.field(), local)
  }
}

// Whether this is `earlier` with `now` as the edit of one field of one listing, and otherwise the
// same. This and the other `follows_` functions leave out the revision, which only a save moves.
internal spec fn Book.follows_edit(
  self,
  earlier: Book,
  edited_id: Str,
  field: Field,
  now: Edit?,
) -> Bool {
  identical(self, Book { ..earlier, revision: @revision, entries: @entries })
    and @has_exact_last_changes(earlier, [])
    and @remembers_edit_of(earlier, edited_id, field)
    and every listing_id: Text {
      @council_listing(listing_id) == earlier.council_listing(listing_id) and every local: Edit {
        @has_edit(listing_id, local)
          == if listing_id == edited_id and local.value.field() == field {
            now == local
          } else {
            earlier.has_edit(listing_id, local)
          }
      }
    }
}

// Whether the taken-back values are those of `earlier`, and that of its pending edit of this field.
spec fn Book.remembers_edit_of(self, earlier: Book, edited_id: Str, field: Field) -> Bool {
  every listing_id: Text {
    every value: Value {
      @has_taken_back(listing_id, value)
        == (earlier.has_taken_back(listing_id, value)
          or (listing_id == edited_id
            and value.field() == field
            and any local in earlier.edits(listing_id) {
              local.value == value and earlier.is_pending(listing_id, local)
            }))
    }
  }
}

// Whether this is `earlier` without the `dismissed` notices, and otherwise the same.
internal spec fn Book.follows_dismissal(self, earlier: Book, dismissed: [Notice]) -> Bool {
  @notices == earlier.notices.filter(notice => not dismissed.has(notice))
    and identical(self, Book { ..earlier, revision: @revision, notices: @notices })
}

// Whether this is `earlier` with a notice added for each of `refusals` that had none, and otherwise
// the same.
internal spec fn Book.follows_refusals(self, earlier: Book, refusals: [Refusal]) -> Bool {
  identical(self, Book { ..earlier, revision: @revision, notices: @notices })
    and earlier.notices.is_prefix_of(@notices)
    and every notice: Notice {
      @notices[earlier.notices.size..].has(notice)
        == (notice is :refusal(refusal)
          and refusals.has(refusal)
          and not earlier.notices.has(notice))
    }
}

// Whether this is `earlier` with all of `records` applied, and nothing else.
//
// `has_exact_state` says all that the rules do, and so implies the last three. Those stay because
// each rules out a harm without using the rules, and would catch a rule that was wrong in both the
// code and its spec.
internal spec fn Book.follows_records(self, earlier: Book, records: [Record]) -> Bool {
  runs_on(records, earlier.checkpoint)
    and @checkpoint == earlier.checkpoint + records.size
    and @has_exact_state(earlier, records)
    and @skips_no_change(earlier, records)
    and @respects_edits(earlier, records)
    and @loses_no_edit_silently(earlier, records)
}

spec fn Book.has_exact_state(self, earlier: Book, records: [Record]) -> Bool {
  @has_exact_listings(earlier, records)
    and @has_exact_last_changes(earlier, records)
    and @has_exact_taken_back(earlier, records)
    and @has_exact_notices(earlier, records)
}

// Whether this book has the listings and the edits that `records` leave of those in `earlier`, and
// no others.
spec fn Book.has_exact_listings(self, earlier: Book, records: [Record]) -> Bool {
  every listing_id: Text {
    @council_listing(listing_id) == earlier.council_listing_after(listing_id, records)
      and every local: Edit {
        @has_edit(listing_id, local) == earlier.has_edit_after(listing_id, local, records)
      }
  }
}

spec fn Book.council_listing_after(self, listing_id: Str, records: [Record]) -> Listing? {
  record = records.last() else return @council_listing(listing_id)
  listing = @council_listing_after(listing_id, records[..records.size - 1])
  if record.listing_id == listing_id { changed(listing, record.change) } else { listing }
}

spec fn Book.has_edit_after(self, listing_id: Str, local: Edit, records: [Record]) -> Bool {
  @has_edit(listing_id, local) and not any record in records {
    record.listing_id == listing_id and is_overruled_by(local, record)
  }
}

// Whether each field's last change is the last of `records` that gave it a value, or else the one
// that it had in `earlier`.
spec fn Book.has_exact_last_changes(self, earlier: Book, records: [Record]) -> Bool {
  every listing_id: Text {
    every field: Field {
      @last_change(listing_id, field) == earlier.last_change_after(listing_id, field, records)
    }
  }
}

spec fn Book.last_change_after(
  self,
  listing_id: Str,
  field: Field,
  records: [Record],
) -> LastChange? {
  record = records.last() else return @last_change(listing_id, field)
  earlier = @last_change_after(listing_id, field, records[..records.size - 1])
  if record.listing_id == listing_id and @council_listing_after(listing_id, records) is not none {
    last_change_after(earlier, record, field)
  } else {
    earlier
  }
}

// Whether the taken-back values are those in `earlier` whose fields `records` give no value.
spec fn Book.has_exact_taken_back(self, earlier: Book, records: [Record]) -> Bool {
  every listing_id: Text {
    every value: Value {
      @has_taken_back(listing_id, value) == earlier.has_taken_back_after(listing_id, value, records)
    }
  }
}

spec fn Book.has_taken_back_after(self, listing_id: Str, value: Value, records: [Record]) -> Bool {
  @has_taken_back(listing_id, value) and not any record in records {
    record.listing_id == listing_id and new_value(record.change, value.field()) is not none
  }
}

// Whether this book has all the notices in `earlier`, followed by just those that `records` raise.
spec fn Book.has_exact_notices(self, earlier: Book, records: [Record]) -> Bool {
  earlier.notices.is_prefix_of(@notices) and every notice: Notice {
    @notices[earlier.notices.size..].has(notice)
      == any i in 0..records.size { earlier.raises(notice, records[i], records[..i]) }
  }
}

// Whether `record` raises this notice, once the records `ahead` of it have been applied.
spec fn Book.raises(self, notice: Notice, record: Record, ahead: [Record]) -> Bool {
  council = @council_listing_after(record.listing_id, ahead)
  match notice {
    :unknown_listing(stray) =>
      stray == record and council is none and record.change is not :listed(_)
    :conflict(conflict) => conflict.record == record
      and @has_edit_after(record.listing_id, conflict.local, ahead)
      and council is some(listing)
      and conflict.is_due(listing, @is_quiet(record, ahead))
    :refusal(_) => false
    :returned_value(returned) =>
      returned.record == record and @is_returned(returned.value, record, ahead)
  }
}

// This is `Entry.is_returned` for the record's listing, once the records `ahead` have been applied.
spec fn Book.is_returned(self, value: Value, record: Record, ahead: [Record]) -> Bool {
  listing_id = record.listing_id
  council = @council_listing_after(listing_id, ahead) else return false
  @has_taken_back_after(listing_id, value, ahead)
    and new_value(record.change, value.field()) == value
    and not council.has(value)
    and every local: Edit {
      if @has_edit_after(listing_id, local, ahead) and local.value.field() == value.field() {
        council.has(local.value) and is_overruled_by(local, record)
      }
    }
}

// This is `Entry.is_quiet` for the record's listing, once the records `ahead` have been applied.
spec fn Book.is_quiet(self, record: Record, ahead: [Record]) -> Bool {
  listing_id = record.listing_id
  council = @council_listing_after(listing_id, ahead)
  every local: Edit {
    if @has_edit_after(listing_id, local, ahead) { not is_overruled_by(local, record) }
  }
    and every field: Field {
      if new_value(record.change, field) is some(value) and council?.has(value) == false {
        any local: Edit {
          @has_edit_after(listing_id, local, ahead) and local.value.field() == field
        }
      }
    }
}

// The harm is a checkpoint that has passed a change which the book never took in.
//
// Whether each value that `records` set is in the council's version of its listing, unless a later
// record set that field again, or the listing had never been listed and that was reported.
spec fn Book.skips_no_change(self, earlier: Book, records: [Record]) -> Bool {
  every i in 0..records.size {
    every field: Field {
      if new_value(records[i].change, field) is some(value) {
        (@entries.get(records[i].listing_id) is some(entry) and entry.council.get(field) == value)
          or (@notices.has(:unknown_listing(records[i]))
            and not is_listed(records[i].listing_id, earlier, records[..i + 1]))
          or any later in i + 1..records.size {
            records[later].listing_id == records[i].listing_id
              and new_value(records[later].change, field) is not none
          }
      }
    }
  }
}

spec fn is_listed(listing_id: Str, earlier: Book, records: [Record]) -> Bool {
  earlier.entries.has(listing_id) or any record in records {
    record.listing_id == listing_id and record.change is :listed(_)
  }
}

// The harm is an edit that an older record overwrites, or that hides a record with nobody told. It
// has no exception for a quiet record.
//
// Whether each edit in `earlier` is either still here, with a conflict for each of `records` that's
// no newer and disagrees with it, or has given way to a newer record that disagrees with it.
spec fn Book.respects_edits(self, earlier: Book, records: [Record]) -> Bool {
  every listing_id, entry in earlier.entries {
    every local in entry.edits {
      if @has_edit(listing_id, local) {
        every record in records {
          if record.listing_id == listing_id
              and record.at <= local.at
              and new_value(record.change, local.value.field()) is some(value) {
            value == local.value or @reports(record, local)
          }
        }
      } else {
        any record in records {
          record.listing_id == listing_id
            and record.at > local.at
            and new_value(record.change, local.value.field()) is some(value)
            and value != local.value
        }
      }
    }
  }
}

spec fn Book.reports(self, record: Record, local: Edit) -> Bool {
  any notice in @notices {
    notice is :conflict(conflict) and conflict.record == record and conflict.local == local
  }
}

// The harm is an edit that vanishes with nobody told, whatever its date.
//
// Whether each edit in `earlier` is still here, or is reported as replaced by one of `records`, or
// was the council's own value at some point in the batch.
spec fn Book.loses_no_edit_silently(self, earlier: Book, records: [Record]) -> Bool {
  every listing_id, entry in earlier.entries {
    every local in entry.edits {
      @has_edit(listing_id, local) or entry.council.has(local.value) or any record in records {
        record.listing_id == listing_id
          and (@notices.has(:conflict(Conflict { record, local, outcome: :edit_replaced }))
            or new_value(record.change, local.value.field()) == local.value)
      }
    }
  }
}
