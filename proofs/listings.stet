part of listings

// `is_returned` says the same as the rule does, in terms of what's shown and of the conflicts.
proof fn returns_unless_conflict(
  entry: Entry,
  record: Record,
  conflicts: [Conflict],
  value: Value,
) {
  require entry.has_exact_conflicts(record, conflicts)
  claim if new_value(record.change, value.field()) == value {
    entry.is_returned(value, record)
      == (entry.taken_back.has(value)
        and entry.will_show_change(record, value.field())
        and not conflicts.any(conflict => conflict.local.value.field() == value.field()))
  }

  if new_value(record.change, value.field()) == value
      and entry.edit_of(value.field()) is some(local) {
    // These are the two ways in which the field's own edit conflicts with the record.
    prove if local.value != value and record.at <= local.at {
      conflicts.has(Conflict { record, local, outcome: :edit_kept })
    }

    prove if is_overruled_by(local, record) and not entry.council.has(local.value) {
      conflicts.has(Conflict { record, local, outcome: :edit_replaced })
    }
  }
}
