# Reviews

## 2027-01-07, second review, at 9140618
**One bug,** in the demo and in README.md's first example. I found none in the package itself. The ten gaps of the review below still stand, and aren't repeated here.

### Bug: notices are cleared when they couldn't be printed
**Input.** With the demo, sync mill at 400,000, and run `price mill 420000`. The council then reprices mill to 380,000, dated later, and a sync that nobody watches saves the conflict that our price gave way. Now run `dismiss` with an output that can't be written, such as a log on a full disk that isn't the book's:

```sh
tmp/demo dismiss > /dev/full
tmp/demo sync
```

To see it with demo/council.py as it is, follow README.md's demo, and add `> /dev/full` to its `dismiss`.

**Right answer.** The notice stays in the book, and the next sync reports it. SPEC.md says that a conflict is reported, README.md says to dismiss only what someone has seen, and the demo promises that "No notice is cleared unless this run has shown it."

**What it did.** It printed no notice, and saved the book without it. Only then did it say "The program couldn't write its standard output", and exit with 101. The next sync reports nothing, and our 420,000 is nowhere in the book.
- If the conflict was that our edit was kept, the hold is lifted, and the next send overwrites a record that nobody was shown.
- It's the same if the output is closed (`>&-`), or fills up partway. With a limit on the log's size, 78 lines were written and all 5,000 notices were cleared.
- README.md's first example, built in a new project, loses its notices in the same way.
- A pipe whose reader has gone is fine: the program ends, and the notices stay.

### What I tried
- **Upgrades.** I built four earlier versions (57d794a, ceba6a4, 27ce382 and a086c30), and passed 150 random books through each in turn. Every later version loaded every book whole.
- **The ticket's "must hold".** Those books then took 15 more steps in both a086c30 and today's version. The listings, edits and checkpoint were always the same, and the only notices that went were `:both_apply`.
- **Failing system calls and deadlines.** An edit was run 650 times with an error set for one file call, and 500 times with a deadline of 0 to 20 ms. The book was always whole, and success was only reported for an edit that was saved. So it was with 30 tasks that edit at once in one process.
- **The feed's JSON.** Repeated names, text after the page, deep unknown fields, gzip, Latin-1, prices with exponents, leap seconds and the years 0 and 9999. No control character got through an outage's reason or a damaged book's error, and nor did a key in the council's URL.
- **An agency's code.** A store of its own that keeps JSON, the stand-ins under crashes, and edits dated at both ends of `Moment`. Eleven ways to drop, forge or reuse a batch, or to change a book, were all refused by the compiler.
- **Size.** 5,000,000 listings synced in 42 s and 2.4 GB, and an edit then took 6 s. 80,000 pages of one record took 21 s. Memory didn't grow over 100,000 syncs in one process.

### More gaps for the owner to decide, worst first
I saw each of these. Mill is listed at 400,000, dated 09:00, and synced.

1. **An offline edit can overwrite a sale, with no notice, if the sync gets in first.** Record 2 sells mill, dated 09:30. Someone who hasn't seen it withdraws mill at 10:00. If the edit is saved before the sync, there's a conflict and mill is held. If it's saved after, with the same date, it isn't late and raises nothing, and a send withdraws the sold house. The book can't tell what the editor had seen. Should an edit be able to say which checkpoint it was made from?
2. **Sending an address can undo a sale that we save just afterwards.** We send a new address, and mark mill sold at 10:02. The council dates our new listing 10:05. The sync then drops the sale, and shows mill as for sale. There's a conflict, but the sale has to be entered again. This is the other side of gap 5 below.
3. **`drop_edit` doesn't take back an edit that was sent.** Send 420,000, and drop the edit before the next sync. The call succeeds and mill shows 400,000. After the sync it shows 420,000, with no notice. Unlike gap 1 below, this needs no close timing.
4. **An edit that's dated far ahead comes back.** A price that's dated a year ahead is sent and synced, and nothing is pending. A month later, the council's new price is hidden by it, and the old price is pending again. There's a conflict, but the edit stays until it's dropped or replaced.
5. **Damage that leaves a valid book isn't noticed,** though NOTES.md says that a damaged file can't be loaded. With one digit changed, a wrong price is shown. With the checkpoint changed from 2 to 3, the sale in record 3 is skipped, and the sync says "caught up".
6. **A sync that's canceled keeps none of its pages.** With a download of 3 s inside `tasks.within(2s, …)`, every try failed with "can't load the listings: the call was canceled", and saved nothing. So a job whose deadline is shorter than its backlog never catches up, and its error blames the book.

## 2027-01-07, at cd024da
**No bug found.** The gaps below all follow README.md or NOTES.md, but could hurt an agency.

### What I tried
Most of this went through a caller of my own, over HTTP and with a `FolderStore`.
- 678 random histories of 60 steps, with syncs, edits, sends and dismissals, many tied times, and pages with gaps, repeats and shuffled records. The listings, notices and reports all matched a new model of README.md's rules.
- Odd ids, times and prices, broken or slow pages and answers, redirects, and a reused connection that's dropped after a request.
- Books that were cut short, damaged, reached through a link or replaced during a download, and 25 kills of a program that was saving edits.
- 120 programs, eight at a time, that each edited, sent and synced. Each change was published once.
- A sync with 200,000 conflicts, and one with 300,000 on one listing, took about 2 s each. A send with 200,000 refusals took 195 s, about 1 ms a request at each size that I tried.
- README.md's examples in a new project, and the stand-in's settings in combination.

### Gaps for the owner to decide, worst first
I saw each of these. Mill is listed at 400,000, dated 09:00, and synced.

1. **A correction made during a send is lost, with no notice.** In the demo, mistype `price mill 42000`, and `send`. Before the council has taken the request, run `price mill 400000`, which succeeds. After a sync, mill shows 42,000, with no notice and nothing pending. The same happens if a withdrawal is undone. The rule is that an edit which repeats the council's value gives way with no conflict, and it was settled before there was sending. It takes no wrong clock, since a large send lasts minutes, and a council whose clock is ahead gives it longer. Should that be a conflict when the council's value only stood because our own change hadn't come back?
2. **Dismissing a conflict lets a send overwrite the other agency's record.** We withdraw mill at 10:00, and record 3 sells it, dated 09:30. After a sync, a dismissal and a send, the council has mill as withdrawn. README.md's first example dismisses each notice as soon as it's printed, and the sending example is added to that `main`. So a copy that runs unattended never holds a listing for a conflict. Should the example leave dismissing to a person?
3. **Two of the limits now reach the council, and can put a sold house back on the market.** Both were accepted before there was sending, and neither raises a notice.
   - In a book from before last changes were kept, mill was sold at 11:00. An edit to for sale, dated 10:00, is saved, and a send lists mill again.
   - A feed starts its numbers again, and sells mill under a number that we have already applied. We never see that record, and `seen` says that we have. An edit of the address is sent and accepted as a new listing.
4. **An older edit replaces a newer one of the same field.** Save "sold for 390,000", dated 12:00, and then an offline "withdrawn", dated 10:00. The sale is gone with no error or notice, and the withdrawal is sent.
5. **Our own record can still hold its listing,** which the ticket on quiet records set out to stop. Send a price, and edit it again before the sync. Or send an address, and then withdraw. Each raises `:edit_kept` over a quiet record. This is the open question in NOTES.md.
6. **One listing can stop all the later ones from being sent.** If the council always answers mill's request with 422, or the request is over 1 MiB, each send has mill as unconfirmed and quay as not tried, until mill's edit is dropped.
7. **One bad record stops the feed.** With a price of 380000.001 or an unknown kind of change, a sync reports an outage, and even the good records before it on that page aren't applied. The reason gives its place in the page, and not its number.
8. **A record dated far ahead locks its field.** After a price change that's dated 2072, an edit of that price dated 2027 is refused as late. Only a false date or another record gets past it.
9. **A pending price is sent for a house that has since been sold.** We edit the price at 10:00, and record 3 sells mill at 11:00. There's no conflict, and a send reprices the sold listing.
10. **The other limits do as README.md says, with no warning.** A lost book is rebuilt without its unsent edits. A later version of an applied record, even a sale, is ignored. Two ids that differ in half a surrogate pair become one, and a send then lists it under an id that the council never had.
