import web
import ./councilfeed { Change, Offer, Record }
import ./tests/helpers { at }

const page_json = """
  \{"latest": 9, "records": [
    \{"sequence": 4, "listing_id": "mill", "at": "2027-01-04T10:00:00+01:00",
     "change": \{"listed": \{"address": "1 Mill Lane", "price": 400000}}},
    \{"sequence": 5, "listing_id": "mill", "at": "2027-01-04T09:00:00Z",
     "change": \{"repriced": 389999.99}},
    \{"sequence": 6, "listing_id": "mill", "at": "2027-01-04T09:00:00Z", "change": "withdrawn"},
    \{"sequence": 7, "listing_id": "mill", "at": "2027-01-04T09:00:00Z",
     "change": \{"sold": 375000}, "buyer": "a field that we don't know"}
  ]}
  """

fn ask(reply: web.SendResult) -> Council.records_after {
  with grants.Site = grants.FakeSite { by_path: Map.of_pairs([("/records?after=3", reply)]) } {
    with Council = WebCouncil {} { Council.records_after(3) }
  }
}

test "each kind of record is read from the council's JSON" {
  offer = Offer { address: "1 Mill Lane", price: 400_000 }
  records = [
    Record { sequence: 4, listing_id: "mill", at: at("09:00"), change: :listed(offer) },
    Record { sequence: 5, listing_id: "mill", at: at("09:00"), change: :repriced(389_999.99) },
    Record { sequence: 6, listing_id: "mill", at: at("09:00"), change: :withdrawn },
    Record { sequence: 7, listing_id: "mill", at: at("09:00"), change: :sold(375_000) },
  ]

  expect ask(web.reply(200, page_json)) == :page(Page { latest: 9, records })
}

test "a record's time is read to the microsecond" {
  body = page_json.replace("10:00:00+01:00", each("09:00:00.000002Z", "09:00:00.000002100Z"))
  expect ask(web.reply(200, body)) is :page(page) and page.records[0].at == at("09:00") + 2us
}

test "an error isn't taken for an empty page" {
  expect ask(web.reply(each(401, 404, 503), page_json)) is :failed(_)
}

test "a page that can't be read in full is refused" {
  body = each(
    page_json.replace("withdrawn", "demolished"),
    page_json.replace("375000", "-1"),
    page_json.replace("389999.99", "389999.999"),
    page_json.replace(`"sequence": 4`, `"sequence": 0`),
    page_json.replace(`"latest": 9,`, ""),
    page_json.replace("10:00:00+01:00", "10:00:00"),
    page_json.replace("]}", ""),
    `{"latest": 9}`,
    `{"latest": 9, "records": null}`,
    "",
  )

  expect ask(web.reply(200, body)) is :failed(_)
}

fn request_of(changes: [Change]) -> ChangeRequest {
  ChangeRequest { listing_id: "mill", seen: 2, changes }
}

fn submit(reply: web.SendResult) -> Inbox.submit {
  with grants.Site = grants.FakeSite { replies: [reply] }, Inbox = WebCouncil {} {
    Inbox.submit(request_of([:withdrawn]))
  }
}

test "a request is posted with its changes in the feed's form" {
  offer = Offer { address: "1 Mill Lane", price: 390_000 }
  (changes, written): (List<Change>, Str) = each(
    ([:repriced(420_000)], `[{"repriced":420000.00}]`),
    ([:repriced(0.5), :withdrawn], `[{"repriced":0.50},"withdrawn"]`),
    ([:sold(410_000)], `[{"sold":410000.00}]`),
    ([:listed(offer)], `[{"listed":{"address":"1 Mill Lane","price":390000.00}}]`),
  )

  var site = grants.FakeSite {}
  with grants.Site = edit site, Inbox = WebCouncil {} { _ = Inbox.submit(request_of(changes)) }
  expect site.sent is [sent] and sent.method == "POST" and sent.path == "/changes"
  expect site.sent[0].text() == `{"listing_id":"mill","seen":2,"changes":` + written + "}"
}

test "each kind of answer is read from the council's JSON" {
  expect submit(web.reply(200, `{"accepted": 3}`)) == :answered(:accepted(3))
  expect submit(web.reply(200, `"stale"`)) == :answered(:stale)
  expect submit(web.reply(200, `{"refused": "not\nyours"}`)) == :answered(:refused("not\nyours"))
}

test "anything else is no answer" {
  body = each(
    "",
    "null",
    `{}`,
    "stale",
    `"accepted"`,
    `"refused"`,
    `{"accepted": 3`,
    `{"accepted": 0}`,
    `{"accepted": 3.5}`,
    `{"accepted": "3"}`,
    `{"accepted": 3, "refused": "why"}`,
    `{"refused": "why", "accepted": 3}`,
    `{"refused": null}`,
    `{"stale": false}`,
    `{"queued": 3}`,
  )

  expect submit(web.reply(200, body)) is :failed(_)
}

test "an error isn't taken for an answer" {
  body = each(`{"accepted": 3}`, `"stale"`, `{"refused": "why"}`)
  expect submit(web.reply(each(307, 401, 409, 500), body)) is :failed(_)
}

test "a client that retries its calls still makes a request only once" {
  council = WebCouncil { site: grants.SiteClient { service: "council", retry: web.Retry {} } }
  var site = grants.FakeSite { replies: [web.reply(each(429, 503)), web.reply(200, `"stale"`)] }
  with grants.Site = edit site, Inbox = council {
    expect Inbox.submit(request_of([:withdrawn])) is :failed(_)
  }

  expect site.sent.size == 1
}
