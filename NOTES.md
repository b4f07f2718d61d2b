# Notes

## Open questions
None.

## Rules that must always hold
1. A sealed batch never changes.
2. Resending an identical report adds nothing.
3. Accepted, pending and held lines together equal the latest reports exactly, in plays and cents.
4. An acknowledgment with the wrong totals is refused, and no line is accepted twice.
5. A line for an unrecognized track stays out of every batch until someone supplies a match.
6. An adjustment is always to what the accountants have accepted, and never to a line that they rejected or may yet reject.
7. Whatever the server has confirmed survives a crash. That includes a limit, a stop, an approval, a report's movement and a withdrawal.
8. Once a report is stopped, none of its lines enters a new batch until someone approves its latest revision.
9. Stopping and approving change no amount, so rule 3 holds through both.
10. A withdrawal changes no other report, and a refused one changes nothing.
11. Nothing but a withdrawal lets a report's revision go back.
12. A revision that's been withdrawn is never taken again with the same number and totals, even after a crash, and refusing it changes nothing.
13. A preview's END and UNMATCHED lines together cover all of the report's stopped and unmatched plays and cents.
14. A start that's refused for lack of memory loses nothing.

## Other rules
- A report's lines for the same name and territory are added together. Their order doesn't matter, and a line that's left out counts as zero.
- A line's cents may be negative, as for a refund, but its plays may not.
- Names are compared exactly as they're spelled. A name is recognized if it's an id in the catalog, or has a match for that service. A match wins if it's both.
- When a name is matched to another track, what was accepted under the old one is reversed, in a line of its own that the accountants can reject like any other.
- Unsent differences are netted, so several revisions make one adjustment, or none if they cancel out.
- Batches are numbered from 1 with no gaps. They take the oldest month's lines first, and then go by service, track and territory.
- The lines of a batch that hasn't been acknowledged count as pending.
- A rejection holds just the amount that was rejected. If corrections bring that amount back before another is sealed, it's held again.
- A connection is closed after a minute of silence, or if a request takes five minutes to arrive. A request that's cut off changes nothing.

### Large corrections
- A service may have a limit, of 0 cents or more. It has none until one is set. Changing or removing it never stops or clears a report, or changes its movement.
- A report's movement starts at 0. While its service has a limit, every revision but the first one received adds how far the cents differ from the revision before, for each track and territory, ignoring sign. So a correction and its undoing both count.
- For the movement, names that now mean one track are added together first, and an unrecognized name is a track of its own. Plays don't count, and neither does a MATCH.
- A revision that adds to the movement and leaves it over the limit stops the report. It's still taken as the latest, as are later ones.
- While a report is stopped, each of its unsent lines that would be pending is held as stopped, whichever revision it came from. So is a line that TRACK, MATCH or RELEASE frees. Being unmatched or rejected comes before being stopped, and a batch that's already out isn't affected.
- Only an approval of the latest revision clears a report. It makes the stopped lines pending and sets the movement to 0, and leaves unmatched and rejected lines held. There's no declining: a wrong revision stays stopped while the service corrects it.
- Books from before there were limits open with none, and with every report clear at movement 0.

### Withdrawals
- A withdrawal names a report's latest revision, and removes the report with all of its revisions. Its pending and held lines are dropped, and their rejections are forgotten. Tracks, matches, the service's limit and sealed batches stay.
- The revision that a withdrawal named is remembered for good. A report with its month, service, number, total plays and total cents gets `withdrawn`, whatever its lines and however many. That comes after `wrong_totals`, and before `stale` and `conflict`.
- Any other report for that month and service is then the first one received, even with the same figures under another number. So its movement starts at 0.
- A report can't be withdrawn while any of its tracks has an amount accepted in some territory, or a line in the batch that's out. Lines that were rejected, or accepted and then reversed in full, don't count.
- A stopped report can't be withdrawn, even if it has no lines.
- The refusals come in this order: `no_such_report`, `wrong_revision`, `collected`, `stopped`.

### Decided by the owner
SPEC.md is silent on these fourteen, and the owner has settled them.

- **The highest revision is the latest.** The sender numbers the revisions of a service's report for a month. Going by arrival would let a delayed retry undo a correction. A number that's too high by mistake can only be taken back by withdrawing the report. Until then every later revision has to top it, and nothing tops 9223372036854775807.
- **A rejected line is held,** with the accountant's reason, until someone releases it or its amount changes. Sending it straight back would only get it rejected again.
- **A rejection doesn't outlast a change to its amount.** A correction of one play, or a match that adds one to the track, frees the whole line. If that came while the batch was out, the line is never listed as rejected.
- **The accountants may take just half of a mended match.** If they accept the new track's line and reject the old one's reversal, they have booked the money twice, and the reversal is held.
- **A report can't have over 100,000 lines,** and it can't be sent in parts, since a second part would replace the first.
- **Nothing expires.** When the books fill the memory, changes are refused, including COLLECT and ACK, until the server is restarted with more.
- **The server starts if its books are missing,** unless `DATA_THERE=1` is set. It logs a warning and starts again from batch 1, a number that the accountants have already booked.
- **An acknowledgment gives the totals of the whole batch,** including the lines that it rejects.
- **Services aren't added together.** Each one pays separately, so a difference is queued by service as well as by track, territory and month.
- **Anyone on the server's own machine may connect,** and nobody else. There's no sign-in, so any client can report, match, acknowledge, set a limit, approve and withdraw, and any user of the machine can read the books that way.
- **An approval names only a revision,** and covers whatever lines are stopped when it arrives. A TRACK, MATCH, RELEASE or ACK since the PREVIEW may have changed them.
- **A report that has reached the accountants can't be withdrawn.** Dropping what's accepted, or in the open batch, would leave money booked that no report has. Send an empty revision, have its reversals accepted, and withdraw that. This can't be done from revision 9223372036854775807, which nothing tops.
- **A stopped report can't be withdrawn.** Its figures, sent again under another number, would count as a first revision and need no approval. Send an empty revision, approve it, and withdraw that.
- **A late retry isn't told from a new request,** apart from a copy of a withdrawn revision. A late WITHDRAW removes a new report that has the same revision, and a late RELEASE frees a line that has been rejected again.
