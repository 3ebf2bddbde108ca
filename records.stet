// The council's numbered change records, and which of them may be applied next.

import json { Json }
import ./wording { printable }

// A record's number. The council gives its first record 1, and each later one the next number.
pub type Sequence = Int where it >= 1

// The number of the last record that was applied, or 0 if there's none.
pub type Checkpoint = Int where it >= 0

pub type Money = Decimal(2)
pub type Price = Money where it >= 0

pub type Change = listed(Offer) | repriced(Price) | withdrawn | sold(Price)

Change is Json

Change is Shown {
  fn text(self) -> Text {
    match self {
      :listed(offer) => "{printable(offer.address)} listed at {offer.price}"
      :repriced(price) => "repriced to {price}"
      :withdrawn => "withdrawn"
      :sold(price) => "sold for {price}"
    }
  }
}

pub data Offer { address: Text, price: Price }

// `at` is when the council says that the change happened.
pub data Record { sequence: Sequence, listing_id: Text, at: Moment, change: Change }

// Whether `records` are numbered from `checkpoint + 1` without a break.
pub spec fn runs_on(records: [Record], checkpoint: Int) -> Bool {
  every i in 0..records.size { records[i].sequence == checkpoint + 1 + i }
}

// Whether `received` has this record, and no different one with its number.
pub spec fn is_undisputed(record: Record, received: [Record]) -> Bool {
  received.has(record) and every other in received {
    if other.sequence == record.sequence { other == record }
  }
}

// Returns the records that follow `checkpoint`, in order and once each, up to the first number
// that's missing. A number that came with two different records counts as missing, since either
// could be the wrong one.
pub fn unbroken_run(received: [Record], checkpoint: Checkpoint) -> List<Record> {
  claim runs_on(result, checkpoint)
  claim every record in result { is_undisputed(record, received) }

  // The run is as long as it can be.
  claim every record in received {
    if record.sequence == checkpoint + result.size + 1 { not is_undisputed(record, received) }
  }

  claim if runs_on(received, checkpoint) { result == received }

  var by_number = Map<Int, Record>(), disputed = Set<Int>()
  for at, record in received {
    invariant every number, first in by_number { first.sequence == number and received.has(first) }
    invariant every seen in received[..at] {
      by_number.get(seen.sequence) is some(first) and (first == seen or disputed.has(seen.sequence))
    }

    invariant every number in disputed {
      by_number.get(number) is some(first)
        and any other in received { other.sequence == number and other != first }
    }

    if by_number.get(record.sequence) is some(first) and first != record {
      disputed.add(record.sequence)
    } else {
      by_number[record.sequence] = record
    }
  }

  var run = List<Record>()
  for last in checkpoint..Int.max_value() {
    invariant last == checkpoint + run.size and runs_on(run, checkpoint)

    record = by_number.get(last + 1) else break
    if disputed.has(last + 1) { break }
    run.push(record)
  }

  prove if runs_on(received, checkpoint) { run == received } by {
    prove if run.size < received.size { is_undisputed(received[run.size], received) }
    prove if run.size > 0 { received.has(run[run.size - 1]) }
  }

  run
}
