import ./tests/helpers { numbers, publish_withdrawals, serve_pages, withdrawal }

with councilfeed

fn expect_download(checkpoint: Checkpoint, expected: [Int], expected_stop: Stop) {
  (run, stop) = download(checkpoint)
  expect numbers(run) == expected
  expect stop == expected_stop
}

test "a download reads every page, however the records come" {
  publish_withdrawals(7)
  Council.page_size = each(1, 3, 100)
  Council.repeats = each(false, true)
  Council.order = each(Order.in_order, Order.reversed, Order.shuffled(seed: 1))
  expect_download(2, [3, 4, 5, 6, 7], :caught_up)
  expect_download(7, [], :caught_up)
}

test "a download stops at a gap, whether it's first, last or in the middle" {
  publish_withdrawals(5)
  Council.page_size = each(1, 2, 100)
  missing = each(1, 3, 5)
  Council.hold_back(missing)
  expect_download(0, [1, 2, 3, 4, 5].first_items(missing - 1), :gap(missing))

  Council.release(missing)
  expect_download(0, [1, 2, 3, 4, 5], :caught_up)
}

test "an outage keeps the pages that came before it" {
  publish_withdrawals(5)
  Council.page_size = 2
  Council.go_down(after_pages: 1)
  expect_download(0, [1, 2], :outage("the council is down"))

  Council.come_back()
  expect_download(2, [3, 4, 5], :caught_up)
}

test "a call that times out is an outage" {
  Council.records_after.answer_next(:timed_out)
  expect_download(0, [], :outage("the call timed out"))
}

test "a call that's canceled or breaks is an outage too" {
  Council.records_after.answer_next(:canceled)
  expect_download(0, [], :outage("the call was canceled"))

  Council.records_after.answer_next(:malformed)
  expect_download(0, [], :outage("the call broke"))
}

test "a later page can't take back what the first one promised" {
  Council.records_after.answer_next(:page(Page { latest: 3, records: [withdrawal(1)] }))
  Council.records_after.answer_next(:page(Page { latest: each(0, 1), records: [] }))
  expect_download(0, [1], :gap(2))
}

test "a feed that ends before the checkpoint isn't taken for being up to date" {
  publish_withdrawals(2)
  expect_download(5, [], :council_behind(2))
}

test "two different records with one number are reported" {
  page = Page { latest: 2, records: [withdrawal(1), withdrawal(1, "quay"), withdrawal(2)] }
  Council.records_after.answer_next(:page(page))
  expect_download(0, [], :disputed(1))
}

test "a dispute in the middle of a page isn't settled by the next page" {
  serve_pages(2, [[withdrawal(1), withdrawal(2), withdrawal(2, "quay")], [withdrawal(2)]])
  expect_download(0, [1], :disputed(2))
}

test "a dispute beyond a gap still counts once the gap is filled" {
  first = [withdrawal(1), withdrawal(3), withdrawal(3, "quay")]
  serve_pages(3, [first, [withdrawal(2), withdrawal(3)]])
  expect_download(0, [1, 2], :disputed(3))
}

test "a record that a later page contradicts isn't taken, and nor are those after it" {
  serve_pages(3, [[withdrawal(1), withdrawal(2)], [withdrawal(2, "quay"), withdrawal(3)]])
  expect_download(0, [1], :disputed(2))
}

test "a record beyond the page's latest number still shows a gap" {
  Council.records_after.answer_next(:page(Page { latest: 0, records: [withdrawal(2)] }))
  expect_download(0, [], :gap(1))
}

type EndlessCouncil {}

EndlessCouncil is Council {
  fn records_after(self, checkpoint: Checkpoint) -> Council.records_after {
    :page(Page { latest: checkpoint + 3, records: [withdrawal(checkpoint + 1)] })
  }
}

test "a feed that always has more doesn't keep a download going" {
  with Council = EndlessCouncil {} { expect_download(0, [1, 2, 3], :caught_up) }
}

fn stop_wording(stop: Stop) -> Text { stop.text() }

test stop_wording {
  :caught_up           => "caught up"
  :gap(3)              => "waiting for record 3"
  :disputed(3)         => "the council sent two different records with the number 3"
  :council_behind(2)   => "the council's feed only goes up to record 2"
  :outage("it's down") => "no usable answer from the council: it's down"
}
