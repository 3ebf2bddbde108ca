# Reviews

## 2027-01-07, at cd024da
**No bug found.** The gaps below all follow README.md or NOTES.md, but could hurt an agency.

### What I tried
Most of this went through a caller of my own, over HTTP and with a `FolderStore`.
- 678 random histories of 60 steps, with syncs, edits, sends and dismissals, many tied times, and pages with gaps, repeats and shuffled records. The listings, notices and reports all matched a new model of README.md's rules.
- Odd ids, times and prices, broken or slow pages and answers, redirects, and a reused connection that's dropped after a request.
- Books that were cut short, damaged, reached through a link or replaced during a download, and 25 kills of a program that was saving edits.
- 120 programs, eight at a time, that each edited, sent and synced. Each change was published once.
- A sync with 200,000 conflicts, and one with 300,000 on one listing, took about 2 s each. A send with 200,000 refusals took 195 s, about 1 ms a request at each size that I tried.
- README.md's examples in a new project, and the stand-in's settings in combination.

### Gaps for the owner to decide, worst first
I saw each of these. Mill is listed at 400,000, dated 09:00, and synced.

1. **A correction made during a send is lost, with no notice.** In the demo, mistype `price mill 42000`, and `send`. Before the council has taken the request, run `price mill 400000`, which succeeds. After a sync, mill shows 42,000, with no notice and nothing pending. The same happens if a withdrawal is undone. The rule is that an edit which repeats the council's value gives way with no conflict, and it was settled before there was sending. It takes no wrong clock, since a large send lasts minutes, and a council whose clock is ahead gives it longer. Should that be a conflict when the council's value only stood because our own change hadn't come back?
2. **Dismissing a conflict lets a send overwrite the other agency's record.** We withdraw mill at 10:00, and record 3 sells it, dated 09:30. After a sync, a dismissal and a send, the council has mill as withdrawn. README.md's first example dismisses each notice as soon as it's printed, and the sending example is added to that `main`. So a copy that runs unattended never holds a listing for a conflict. Should the example leave dismissing to a person?
3. **Two of the limits now reach the council, and can put a sold house back on the market.** Both were accepted before there was sending, and neither raises a notice.
   - In a book from before last changes were kept, mill was sold at 11:00. An edit to for sale, dated 10:00, is saved, and a send lists mill again.
   - A feed starts its numbers again, and sells mill under a number that we have already applied. We never see that record, and `seen` says that we have. An edit of the address is sent and accepted as a new listing.
4. **An older edit replaces a newer one of the same field.** Save "sold for 390,000", dated 12:00, and then an offline "withdrawn", dated 10:00. The sale is gone with no error or notice, and the withdrawal is sent.
5. **Our own record can still hold its listing,** which the ticket on quiet records set out to stop. Send a price, and edit it again before the sync. Or send an address, and then withdraw. Each raises `:edit_kept` over a quiet record. This is the open question in NOTES.md.
6. **One listing can stop all the later ones from being sent.** If the council always answers mill's request with 422, or the request is over 1 MiB, each send has mill as unconfirmed and quay as not tried, until mill's edit is dropped.
7. **One bad record stops the feed.** With a price of 380000.001 or an unknown kind of change, a sync reports an outage, and even the good records before it on that page aren't applied. The reason gives its place in the page, and not its number.
8. **A record dated far ahead locks its field.** After a price change that's dated 2072, an edit of that price dated 2027 is refused as late. Only a false date or another record gets past it.
9. **A pending price is sent for a house that has since been sold.** We edit the price at 10:00, and record 3 sells mill at 11:00. There's no conflict, and a send reprices the sold listing.
10. **The other limits do as README.md says, with no warning.** A lost book is rebuilt without its unsent edits. A later version of an applied record, even a sale, is ignored. Two ids that differ in half a surrogate pair become one, and a send then lists it under an id that the council never had.
