# Reviews

## 2027-01-07, at 8a44b19
No bug found.

### What was tried
All of it was against the built server.
- **Every command, against a separate model** written for the review: 400 random histories of 250 steps, with kills and restarts. Every reply agreed, and so did HELD, TOTALS and REPORTS after each change.
- **Races.** Twelve clients reported, matched, approved, withdrew and collected at once, while the server was killed every few seconds. None of 17,816 batches changed, and the totals always balanced. A full report whose withdrawal was interrupted by a kill came back whole or not at all.
- **Odd text.** Names that look like END lines or HTTP, signs, the largest numbers, bad UTF-8, CR LF, requests that are cut off, and a bad line deep in a 20 MB report.
- **Size.** A report of 100,000 lines was paged, rejected, stopped, approved, reversed and withdrawn, and no request took over 7 s. Books of 1.1 million lines reopened in 12 s. Thirty full reports at once were all taken, and one behind eight slow senders got `ERR busy`.
- **Storage.** Full memory, a file that can't grow, a damaged or missing file, a folder replaced while in use, and a second server through a link. The server refused the change, or refused to start, and gave no wrong answer. A file that's cut short is gap 1 below.

### Gaps for the owner to decide
Each was seen, and could hurt a user. NOTES.md already asks about 2 to 4.

1. **After a crash, books that have been cut short open with only a line in the log.** Acknowledge batch 3, kill the server, and remove the last 600 bytes of data from `state.1`, as an unfinished copy might. It starts, even with `DATA_THERE=1`. The acknowledgment is gone, and COLLECT later seals another batch 3 with other lines, which a client that books each number once would skip. This is how the store recovers from a torn write. After a clean stop, it refuses a file that's cut short.
2. **A late retry undoes a withdrawal, or repeats it.** Send `US 1000 400 A` as revision 1 of January, withdraw it, and send it as February's. A late copy of the January report gets `OK 1`, and the batch has the money twice, with `END 2 2000 800`. A late copy of a WITHDRAW likewise removed the real revision 1 that had replaced the mistake.
3. **A mistyped revision can't be withdrawn once any of its month is accepted.** With revision 1 accepted, `WITHDRAW … 20270107` gets `ERR collected`, even if that revision changed nothing. The accountants have to reverse the whole month and book it again. At revision 9223372036854775807 the month can never be corrected.
4. **A stopped report can't be withdrawn, though the ticket makes no exception.** Its own story meets this under `LIMIT t 100`: the empty revision 2 is stopped, and WITHDRAW gets `ERR stopped` until it's approved. At revision 9223372036854775807 no empty revision can follow, so the only way out is to approve the wrong figures and withdraw them before anyone collects.
5. **Withdrawing and resending gets round a rejection.** A line that was rejected for "no contract" went into the next batch with no RELEASE. NOTES.md says that rejections are forgotten.
6. **Full books block the feed.** With `STET_MEMORY=128M` and 390,000 lines, COLLECT got `ERR not_saved` with one line pending. The owner has already accepted this.

## 2027-01-07, at b6a613d
No bug found. This review looked where the one above didn't.

### What was tried
All of it was against the built server.
- **Older books.** Forty random histories began in the releases from before limits and before withdrawals, and went on in this one. Every reply agreed with a server that had always run this one. The release from before limits refused books that had a limit or a stop, and left them usable.
- **Stopping while busy.** The server was stopped 27 times, by SIGTERM, SIGINT or a kill, while six clients sent reports of 30,000 lines, eleven times during a rewrite of its log. No confirmed revision was lost, none was half saved, and none that got `ERR not_saved` was kept. With one data file removed or emptied after a rewrite, it either had the latest revision or refused to start.
- **Connections.** 20,000 reports sent without waiting for replies, a byte at a time, a client that never reads, connections that stay in use for over five minutes, and 300 that hung up during or just after a report. An ACK repeated in another order got `OK`, also after a restart.
- **Long lists and large sums.** Paging through 2,640 reports and 13,200 held lines missed none, and a PREVIEW of 7,000 tracks with many ties was in the right order. Full batches of the largest figures, and then of their largest corrections, added up. A MATCH of 243,360 figures took 9 s.
- **Memory.** Books of several shapes that had filled the memory reopened in the same amount, and sixteen clients could read long replies from full ones. Memory stayed level through 300 revisions that each renamed 10,000 lines.

### More gaps for the owner to decide
Each was seen, and could hurt a user. 8 to 10 follow from rules in NOTES.md.

7. **With less memory than its books need, the server says that it's listening, and answers nobody.** Books that need about 500 MB were started with `STET_MEMORY=384M`. TOTALS got no reply in 90 s, not even an error, and only the log said why. Nothing was lost, and it's the server library's way of starting. README.md's "half a million lines take about 250 MB" could lead to this: these were 480,000 lines, each with its own name of 100 bytes.
8. **An approval lets through unmatched money that PREVIEW never showed.** Under `LIMIT t 100`, revision 2 adds `US 1 200 A` and `US 1 90000 Song`. PREVIEW ends `END 1 1 200`. After APPROVE and then `MATCH t B Song`, the batch ends `END 2 2 90200`, with no second stop. The approver would have had to look at REPORTS or HELD.
9. **The limit doesn't cover a MATCH, or plays.** Under `LIMIT t 100`, `MATCH t B A` put the move of 40,000 accepted cents from A to B straight into a batch. So did a revision that took a line's 1,000 plays to 0 and kept its cents.
10. **Two rules that the owner has settled were seen to bite.** A line that was corrected by one play while its batch was out, and then rejected, was in the next batch and never in HELD. Rejecting just the reversal of a mended match left 800 cents accepted of 400 reported.
11. **A late copy of a RELEASE frees a second rejection.** A line was rejected, released and rejected again, and the same RELEASE then put it in a third batch. README.md says to send a request again after a lost reply, and warns only about APPROVE and WITHDRAW.
12. **Full books can't always be shrunk,** which adds to gap 6. With `STET_MEMORY=128M` and 970,000 lines, both a WITHDRAW and an empty revision of a 20,000-line report got `ERR not_saved`.
