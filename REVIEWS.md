# Reviews

## 2027-01-07, at 8a44b19
No bug found.

### What was tried
All of it was against the built server.
- **Every command, against a separate model** written for the review: 400 random histories of 250 steps, with kills and restarts. Every reply agreed, and so did HELD, TOTALS and REPORTS after each change.
- **Races.** Twelve clients reported, matched, approved, withdrew and collected at once, while the server was killed every few seconds. None of 17,816 batches changed, and the totals always balanced. A full report whose withdrawal was interrupted by a kill came back whole or not at all.
- **Odd text.** Names that look like END lines or HTTP, signs, the largest numbers, bad UTF-8, CR LF, requests that are cut off, and a bad line deep in a 20 MB report.
- **Size.** A report of 100,000 lines was paged, rejected, stopped, approved, reversed and withdrawn, and no request took over 7 s. Books of 1.1 million lines reopened in 12 s. Thirty full reports at once were all taken, and one behind eight slow senders got `ERR busy`.
- **Storage.** Full memory, a file that can't grow, a damaged or missing file, a folder replaced while in use, and a second server through a link. The server refused the change, or refused to start, and gave no wrong answer. A file that's cut short is gap 1 below.

### Gaps for the owner to decide
Each was seen, and could hurt a user. NOTES.md already asks about 2 to 4.

1. **After a crash, books that have been cut short open with only a line in the log.** Acknowledge batch 3, kill the server, and remove the last 600 bytes of data from `state.1`, as an unfinished copy might. It starts, even with `DATA_THERE=1`. The acknowledgment is gone, and COLLECT later seals another batch 3 with other lines, which a client that books each number once would skip. This is how the store recovers from a torn write. After a clean stop, it refuses a file that's cut short.
2. **A late retry undoes a withdrawal, or repeats it.** Send `US 1000 400 A` as revision 1 of January, withdraw it, and send it as February's. A late copy of the January report gets `OK 1`, and the batch has the money twice, with `END 2 2000 800`. A late copy of a WITHDRAW likewise removed the real revision 1 that had replaced the mistake.
3. **A mistyped revision can't be withdrawn once any of its month is accepted.** With revision 1 accepted, `WITHDRAW … 20270107` gets `ERR collected`, even if that revision changed nothing. The accountants have to reverse the whole month and book it again. At revision 9223372036854775807 the month can never be corrected.
4. **A stopped report can't be withdrawn, though the ticket makes no exception.** Its own story meets this under `LIMIT t 100`: the empty revision 2 is stopped, and WITHDRAW gets `ERR stopped` until it's approved. At revision 9223372036854775807 no empty revision can follow, so the only way out is to approve the wrong figures and withdraw them before anyone collects.
5. **Withdrawing and resending gets round a rejection.** A line that was rejected for "no contract" went into the next batch with no RELEASE. NOTES.md says that rejections are forgotten.
6. **Full books block the feed.** With `STET_MEMORY=128M` and 390,000 lines, COLLECT got `ERR not_saved` with one line pending. The owner has already accepted this.
