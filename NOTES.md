# Notes

## Rules that must always hold
1. A sealed batch never changes.
2. Resending an identical report adds nothing.
3. Accepted, pending and held lines together equal the latest reports exactly, in plays and cents. Stopping and approving change no amount.
4. An acknowledgment with the wrong totals is refused, and no line is accepted twice.
5. A line for an unrecognized track stays out of every batch until someone supplies a match.
6. An adjustment is always to what the accountants have accepted, and never to a line that they rejected or may yet reject.
7. Whatever the server has confirmed survives a crash. That includes a limit, a stop, an approval, a report's movement and a withdrawal.
8. Once a report is stopped, none of its lines enters a new batch until someone approves its latest revision.
9. A withdrawal changes no other report, and a refused one changes nothing.
10. Nothing but a withdrawal lets a report's revision go back.
11. A revision that's been withdrawn is never taken again with the same number and totals, even after a crash, and refusing it changes nothing.
12. A preview's END and UNMATCHED lines together cover all of the report's stopped and unmatched plays and cents.
13. A start that's refused for lack of memory loses nothing.

## Other rules
These are the ones that neither SPEC.md nor README.md gives. The owner decided those that begin in bold.

### Reports and names
- A report's lines for the same name and territory are added together. Their order doesn't matter, and a line that's left out counts as zero.
- A line's cents may be negative, as for a refund, but its plays may not.
- Names are compared exactly as they're spelled. A name is recognized if it's an id in the catalog, or has a match for that service. A match wins if it's both.
- **The accountants may take just half of a mended match.** When a name is matched to another track, what was accepted under the old one is reversed in a line of its own. If they accept the new track's line and reject that reversal, they have booked the money twice, and the reversal is held.

### Batches and rejections
- **Services aren't added together.** Each one pays separately, so a difference is queued by service as well as by track, territory and month.
- Unsent differences are netted, so several revisions make one adjustment, or none if they cancel out.
- A batch takes the oldest month's lines first, and then goes by service, track and territory, comparing their bytes.
- The lines of the open batch count as pending.
- **A rejected line is held until it's released or its amount changes.** Sending it straight back would only get it rejected again. A correction of one play, or a match that adds one to the track, frees the whole line. If that came while the batch was out, the line is never listed as rejected.
- If corrections bring back the amount that was rejected before another is sealed, it's held again. A withdrawal forgets its report's rejections.

### Large corrections
- A report's movement starts at 0. While its service has a limit, every revision but the first one received adds how far the cents differ from the revision before, for each track and territory, ignoring sign. So a correction and its undoing both count.
- For the movement, names that now mean one track are added together first, and an unrecognized name is a track of its own. Plays don't count, and neither does a MATCH.
- A revision that adds to the movement and leaves it over the limit stops the report, and is still taken as the latest, as are later ones.
- While a report is stopped, each of its unsent lines that would be pending is held as stopped, whichever revision it came from, or whatever freed it. Being unmatched or rejected comes before being stopped, and the open batch isn't affected.
- **An approval names only a revision,** and covers whatever lines are stopped when it arrives. A TRACK, MATCH, RELEASE or ACK since the PREVIEW may have changed them.

### Refusals and connections
- A REPORT's refusals come in this order: `wrong_totals`, `withdrawn`, and then `stale` or `conflict`.
- A WITHDRAW's come in this order: `no_such_report`, `wrong_revision`, `collected`, `stopped`.
- A connection is closed after a minute of silence, or if a request takes five minutes to arrive. A request that's cut off changes nothing.
