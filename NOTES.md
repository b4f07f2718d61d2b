# Notes

## Open questions
SPEC.md is silent on these. Each says what the program does until the owner decides.

- **Which report is the latest?** The sender numbers the revisions of a service's report for a month, and the highest wins. Going by arrival would let a delayed retry undo a correction. A number that's too high by mistake can't be taken back, so every later revision has to top it, and nothing tops 9223372036854775807.
- **What happens to a rejected line?** It's held, with the accountant's reason, until someone releases it or its amount changes. Sending it straight back would only get it rejected again.
- **Should a rejection outlast a change to its amount?** It doesn't. A correction of one play, or a match that adds one to the track, sends the whole line again. If that came while the batch was out, the line is never listed as held. The alternative is to hold it until it's released.
- **May the accountants take just half of a mended match?** Yes. If they accept the new track's line and reject the old one's reversal, they have booked the money twice, and the reversal is held. The alternative is to accept or reject the two together.
- **Can a report have over 100,000 lines?** No, and it can't be sent in parts, since a second part would replace the first. A higher limit needs more memory and a longer wait for other clients.
- **What happens when the books fill the memory?** Nothing expires, so in the end changes are refused, including COLLECT and ACK, until the server is restarted with more. The alternatives are to keep old months on disk, or to refuse reports sooner.
- **Should the server start if its books are missing?** Unless `DATA_THERE=1` is set, it logs a warning and starts again from batch 1, a number that the accountants have already booked. The alternative is a flag for the first start.
- **Which totals does an acknowledgment give?** Those of the whole batch, including the lines that it rejects.
- **Are services added together?** No. Each one pays separately, so a difference is queued by service as well as by track, territory and month.
- **Who may connect?** Anyone on the server's own machine, and nobody else. There's no sign-in, so any client can report, match and acknowledge, and any user of the machine can read the books that way.

## Rules that must always hold
1. A sealed batch never changes.
2. Resending an identical report adds nothing.
3. Accepted, pending and held lines together equal the latest reports exactly, in plays and cents.
4. An acknowledgment with the wrong totals is refused, and no line is accepted twice.
5. A line for an unrecognized track stays out of every batch until someone supplies a match.
6. An adjustment is always to what the accountants have accepted, and never to a line that they rejected or may yet reject.
7. Whatever the server has confirmed survives a crash.

## Other rules
- A report's lines for the same name and territory are added together. Their order doesn't matter, and a line that's left out counts as zero.
- A line's cents may be negative, as for a refund, but its plays may not.
- Names are compared exactly as they're spelled. A name is recognized if it's an id in the catalog, or has a match for that service. A match wins if it's both.
- When a name is matched to another track, what was accepted under the old one is reversed, in a line of its own that the accountants can reject like any other.
- Unsent differences are netted, so several revisions make one adjustment, or none if they cancel out.
- Batches are numbered from 1 with no gaps. They take the oldest month's lines first, and then go by service, track and territory.
- The lines of a batch that hasn't been acknowledged count as pending.
- A rejection holds just the amount that was rejected. If corrections bring that amount back before another is sealed, it's held again.
- A connection is closed after a minute of silence, or if a request takes five minutes to arrive. A request that's cut off changes nothing.
