# Royalty report batch feed
This is a TCP server that passes streaming royalties on to a music distributor's accountants.

Each streaming service sends a monthly *report* of the plays and cents that each track earned in each territory. To correct it, the service sends the whole report again as a new *revision*. The server works out what differs from what the accountants have already accepted, and seals those differences into a numbered *batch*. The accounting client collects the batch and *acknowledges* it, by repeating its count and totals. So the accountants book each amount once, and get every correction as an adjustment.

A report's plays and cents for one name and territory are a *figure*. A line that's ready for a batch is *pending*, and one that has to wait for a person is *held*. The server calls all that it stores its *books*.

## Running it
```
stet build
tmp/main --port 7000 --data data
```

The server keeps its books in the folder `data`. It listens on 127.0.0.1 only, and has no sign-in. So any user of this machine can connect, read the books and send any command, and nobody else can.

After the first start, set `DATA_THERE=1`, so that it refuses to start if its books are missing. Otherwise it logs a warning and starts again from batch 1, a number that the accountants have already booked.

## A report, a batch and a correction
Start on empty books, and connect with any line client, such as `nc 127.0.0.1 7000`. The examples below make one session, and the server's replies are indented further than the requests.

First add a track to the catalog. Then the service tide sends revision 1 of its report for November. Each line has a territory, plays, cents and a track, and END has the count of lines and their totals.

    TRACK USABC2600001
        OK 0
    REPORT 2026-11 tide 1
    US 1000 400 USABC2600001
    END 1 1000 400
        OK 1

The accounting client collects a batch. The batch stays *open* until it's acknowledged with the right totals, and no other is sealed meanwhile.

    COLLECT
        BATCH 1
        1 2026-11 tide US 1000 400 USABC2600001
        END 1 1000 400
    ACK 1
    END 1 1000 401
        ERR wrong_totals
    ACK 1
    END 1 1000 400
        OK 1 1000 400

The service corrects its report, and the next batch has only the difference.

    REPORT 2026-11 tide 2
    US 900 360 USABC2600001
    END 1 900 360
        OK 1
    COLLECT
        BATCH 2
        1 2026-11 tide US -100 -40 USABC2600001
        END 1 -100 -40
    ACK 2
    END 1 -100 -40
        OK 1 -100 -40
    TOTALS
        OK reported 900 360 accepted 900 360 pending 0 0 held 0 0

## Other jobs
### Matching a name, and rejecting a line
A line whose track isn't recognized is held until someone matches its name to a track. A line that the accountants reject is held too, and RELEASE offers it to them again.

    REPORT 2026-11 tide 3
    US 900 360 USABC2600001
    DE 50 20 Night Drive (Live)
    END 2 950 380
        OK 1
    HELD
        UNMATCHED 2026-11 tide DE 50 20 Night Drive (Live)
        END 1
    MATCH tide USABC2600001 Night Drive (Live)
        OK 1
    COLLECT
        BATCH 3
        1 2026-11 tide DE 50 20 USABC2600001
        END 1 50 20
    ACK 3
    REJECT 1 no contract for Germany
    END 1 50 20
        OK 0 0 0
    TOTALS
        OK reported 950 380 accepted 900 360 pending 0 0 held 50 20

### Approving a large correction
A service can be given a *limit* in cents. The cents that a report's corrections then change add up to its *movement*. A revision that adds to the movement and leaves it over the limit *stops* the report, which is otherwise *clear*. Here a revision has lost a line.

    LIMIT tide 100
        OK
    REPORT 2026-11 tide 4
    DE 50 20 Night Drive (Live)
    END 1 50 20
        OK 1 STOPPED
    REPORTS
        2026-11 tide 4 360 STOPPED
        END 1
    PREVIEW 2026-11 tide
        PREVIEW 4
        1 -900 -360 USABC2600001
        END 1 -900 -360

Nothing of that report enters a batch until someone approves it. There's no way to decline a revision. If it's wrong, wait for the service to correct it, and approve that one. Look at any `UNMATCHED` line of the preview too, since that money needs no second approval once its names are matched. If the revision is right, approve it.

    APPROVE 2026-11 tide 4
        OK 1

### Withdrawing a report
A report that was sent by mistake can be withdrawn.

    REPORT 2026-12 tide 20270107
    US 7 3 USABC2600001
    END 1 7 3
        OK 1
    WITHDRAW 2026-12 tide 20270107
        OK 1

A late copy of that revision then gets `ERR withdrawn`, for good. So does any report with the same month, service, revision, total plays and total cents, whatever its lines, since nobody can tell it from a late copy. To put the figures back on purpose, use another revision number. Only the revision that a WITHDRAW named is remembered, so a late copy of an earlier one can still be taken. Withdrawals from before the server had `ERR withdrawn` aren't remembered at all.

Two kinds of report can't be withdrawn as they stand:
- **One that has reached the accountants** would leave money booked that no report has. This means that some track has an amount accepted in some territory, or a line in the open batch. Have the accountants reject the open lines, or send an empty revision and have them accept its reversals.
- **A stopped one** could be sent again under another number, and would then count as a first revision and need no approval. Send an empty revision and approve that, so that none of its figures becomes pending.

Then withdraw the latest revision. No empty revision can follow 9223372036854775807, since nothing tops it.

## The protocol
Lines are UTF-8, and end with LF or CR LF. Fields are separated by one space. A `name` or a `reason` may have spaces, and takes the rest of its line.

| Request | Reply | What it does |
|-|-|-|
| `TRACK id` | `OK n` | Adds a track to the catalog. The n lines that were held under that id become pending, or stopped if their report is. |
| `MATCH service id name` | `OK n` | Says which track a service means by a name, in its past and future reports, and moves n figures to it. Match the name again to mend a mistake. |
| `REPORT month service revision`, then `territory plays cents name` for each line, then `END lines plays cents` | `OK n`, or `OK n STOPPED` if the report is then stopped | Replaces the service's whole report for the month. n figures differed. |
| `COLLECT` | A batch, or `EMPTY` | Gives the batch that's waiting to be acknowledged, or else seals a new one. |
| `BATCH number` | A batch | Reads any sealed batch again. |
| `ACK number`, then `REJECT line reason` for each rejected line, then `END lines plays cents` | `OK lines plays cents` | Acknowledges a batch. END has the totals of the whole batch, and the reply has those of the accepted lines. |
| `HELD [month service territory name]` | Held lines, then `END n` | Lists up to 1,000 held lines. For the next page, name the last one. |
| `RELEASE month service territory id` | `OK` | Makes a rejected line pending again, or stopped if its report is. |
| `TOTALS [month service]` | `OK reported … accepted … pending … held …` | Gives plays and cents for one report, or for all of them. |
| `LIMIT service cents` or `LIMIT service none` | `OK` | Sets or removes a service's limit. It has none until one is set. |
| `LIMIT service` | `OK cents` or `OK none` | Reads the limit. |
| `REPORTS [month service]` | `month service revision movement state` for each, then `END n` | Lists up to 1,000 reports, by month and then service. The state is `CLEAR` or `STOPPED`. For the next page, name the last one. |
| `PREVIEW month service` | `PREVIEW revision`, then `lines plays cents id` for each track, then `UNMATCHED lines plays cents` if the report has unmatched lines, then `END lines plays cents` | Sums a report's stopped lines by track. The largest cents come first, ignoring sign, and ties go by id. It lists up to 1,000 tracks, and END covers all of the stopped lines. UNMATCHED counts and sums all that HELD lists as unmatched for the report, which END leaves out. |
| `APPROVE month service revision` | `OK n` | Clears a stopped report, makes its n stopped lines pending and sets its movement to 0. |
| `WITHDRAW month service revision` | `OK n` | Removes a report with all of its revisions, and drops its n pending and held lines. Apart from a late copy, the next report for that month and service is taken as the first. |

A batch is `BATCH number`, then `line month service territory plays cents id` for each adjustment, then `END lines plays cents`. A held line is `STOPPED month service territory plays cents id`, `UNMATCHED month service territory plays cents name` or `REJECTED month service territory plays cents id reason`.

A month is written `2026-11`, and a territory is two capital letters. A service is up to 32 lower-case letters, digits and hyphens, and an id is up to 64 printable ASCII characters with no space. A name or a reason is up to 200 bytes, with no control characters and no space at either end.

A report has up to 100,000 lines. It can't be sent in parts, since a second part would replace the first. No line may have over 10,000,000,000 plays or cents. A batch has up to 1,000 lines. A service's limit is from 0 to 9223372036854775807 cents.

The sender numbers a report's revisions with any positive numbers, and the highest is the latest. Going by arrival would let a delayed retry undo a correction. A number that's too high by mistake can only be taken back by withdrawing the report. Until then every later revision has to top it, and nothing tops 9223372036854775807.

| `ERR …` | Why |
|-|-|
| `wrong_totals` | The END line doesn't match the report or the batch. |
| `withdrawn` | A revision of the report with this number, and the same total plays and cents, has been withdrawn. |
| `stale` | The server has a later revision of the report. |
| `conflict` | The server has this revision, with other figures. |
| `acknowledged` | The batch was already acknowledged, with other rejections. |
| `not_stopped` | The report to preview or approve is clear, or doesn't exist. |
| `wrong_revision` | The approval or withdrawal doesn't name the latest revision. |
| `collected` | Some of the report to withdraw is accepted, or in the open batch. |
| `stopped` | The report to withdraw is stopped, even if it has no lines. |
| `no_such_batch`, `no_such_line`, `no_such_report`, `no_such_track`, `not_rejected` | The request names something that isn't there. |
| `malformed n` | Line n of the request can't be read, or is over a limit. The connection closes. |
| `busy` | There's no room for the connection, or the report waited a minute behind eight others. The connection closes. |
| `not_saved`, `maybe_saved` | The disk failed, it or the memory is full, or the server is stopping. |

## Retries and crashes
A refused request changes nothing. After `maybe_saved` or a lost reply, send the request again. An APPROVE that had been saved then gets `ERR not_stopped`, or `ERR wrong_revision` if a later revision has stopped the report. A WITHDRAW that had been saved gets `ERR no_such_report`, so settle it before the report is sent anew. A batch can be collected more than once, so the accounting client has to book each batch number only once.

**A late retry isn't told from a new request,** apart from a copy of a withdrawn revision. A late WITHDRAW removes a new report that has the same revision, and a late RELEASE frees a line that has been rejected again. So settle a RELEASE before the next batch is acknowledged.

**Books that are cut short after a crash open without their last changes,** even with `DATA_THERE=1`, and only the log says so. An unfinished copy of the folder can do that. A batch number can then come again with other lines, which a client that books each number once would skip. So after such a start, compare the last batches with what the accountants have booked. After a clean stop, the server refuses books that are cut short.

## What's proved
These are the rules that must always hold, as NOTES.md numbers them.

| Rule | How it's known |
|-|-|
| 1. A sealed batch never changes. | It's proved. |
| 2. Resending an identical report adds nothing. | It's proved. |
| 3. Accepted, pending and held lines add up to the latest reports, and a stop or an approval changes no amount. | It's proved. |
| 4. An acknowledgment with the wrong totals is refused, and no line is accepted twice. | It's proved. |
| 5. No batch has a track that isn't recognized. | It's proved. |
| 6. Each adjustment is to what the accountants have accepted. | It's proved. |
| 7. Whatever the server has confirmed survives a crash. | It's only tested. |
| 8. No line of a stopped report enters a new batch until its latest revision is approved. | It's proved. |
| 9. A withdrawal changes no other report, and a refused one changes nothing. | It's proved. |
| 10. Only a withdrawal lets a revision go back. | It's proved. |
| 11. A withdrawn revision is never taken again with the same totals. | It's proved, but only tested across a crash. |
| 12. A preview covers all of its report's stopped and unmatched money. | The sums are proved, and the reply's text is only tested. |
| 13. A start that's refused for lack of memory loses nothing. | It's only tested. |

The proofs are about the stored books and the functions that carry out the commands. They assume that the store keeps rows as it says, and that the books began empty and only this program has changed them. They leave out a request that panics or runs out of memory.

The rules in state.stet are also checked before each change is saved, such as that batches never change and that the lines add up. What invariants.stet says is proved, but isn't checked as the server runs.

### Also proved
After every command, including any that's added later:
- Batches are numbered from 1 with no gaps, and only the last can be open. Each has its lines' totals, and no acknowledgment ever changes.
- What's accepted is exactly the sum of the acknowledged lines that weren't rejected.
- Each figure counts toward its own month, service and territory, and the track that its name stands for.
- A stopped report is never removed, and a remaining report's movement only falls when its stop is cleared.

Of each command:
- **REPORT** is taken exactly when its totals match, it wasn't withdrawn, and it's a later revision or a copy of the latest. Its figures then replace that report's and no other's. It adds to the movement and stops the report just as NOTES.md says, so no correction that's over the limit leaves the report clear.
- **TRACK and MATCH** leave no line of that track or name waiting for a match. A match is taken exactly when its track is in the catalog, and applies to just that service and name.
- **COLLECT** gives the open batch, or else seals one exactly when a line is pending. It takes only pending lines, and all of them unless the batch is full.
- **ACK** is first taken exactly when its totals match and its rejected lines exist. It accepts just the lines that it doesn't reject, and returns their totals.
- **HELD** lists only held lines, each with its amount and cause, and a first page that isn't full has them all.
- **RELEASE** is taken exactly when the line is held as rejected, and frees just that line.
- **TOTALS** gives the sums of the stored lines of each kind.
- **LIMIT** changes that service's limit and nothing else.
- **PREVIEW** is answered exactly when the report is stopped, and gives its latest revision.
- **APPROVE** is taken exactly when it names a stopped report's latest revision. It sets the movement to 0, and makes just the stopped lines pending.
- **WITHDRAW** is taken exactly when it names the latest revision of a clear report that the accountants have nothing of. It leaves nothing of the report but that revision's number and totals. The tracks, matches, limits and batches stay.

A refused command changes nothing. Only REPORT and WITHDRAW change a figure's amount, and only LIMIT changes a limit. COLLECT and ACK never panic over the state of a line or a batch, which would block the feed, though that proof leaves out overflow and the store's checks on itself.

### Only tested
- Reading requests, passing them to the commands and writing replies, including which error a refused request gets.
- Which lines count as rejected: that an ACK holds just those that it rejects, until they're released, withdrawn or corrected.
- That a batch takes the oldest lines first, and that an identical repeat of an ACK gets `OK`.
- That HELD lists no line twice and its later pages miss none, the list that REPORTS gives, and a preview's tracks and counts of stopped lines.
- The counts that REPORT, TRACK, MATCH, APPROVE and WITHDRAW return.
- That the limits on a report prevent overflow.
- Clients that act at once, the time limits, `ERR busy`, a power loss, a full disk and running out of memory.

## Size
The books are kept in memory as well as on disk, and nothing expires. Half a million lines take from about 65 MB to 1 GB, depending mostly on their names. A thousand short ids take 65 MB, or 135 MB once their lines have been through batches. If each line has a name of its own, they take about 540 MB with names of 100 bytes, and 1 GB with the longest. Names that begin alike take less.

A report is saved as one change, which other changes wait for. A full one takes one to three seconds, or about ten if it renames every line with the longest names. Stopping or approving a report rewrites all of its rows, which takes about a second for a full one. While it's saved it needs about 200 MB more, or 650 MB in that worst case. Withdrawing a full report takes up to about four seconds, and about as much memory as saving it did. The server uses up to three quarters of `STET_MEMORY`, or of the machine's memory, and refuses a change that doesn't fit. Full books can refuse COLLECT and ACK, and even a WITHDRAW, until the server is restarted with more. Give it at least 128 MB, or full books may leave no room for a long reply.

If the books take over seven eighths of the memory, or leave too little for a first request, the server doesn't start. It names `STET_MEMORY` on standard error and exits with 1, without saying that it's listening, and nothing is lost. Give it about twice what the books take. With only just enough to start, it refuses changes, and may close a connection in place of a long reply. Books that have filled the memory reopen in the same amount, unless that's under 32 MB, where the program's own code may crowd them out.

Books from before there were limits open with none, and with every report clear at movement 0. Once a limit has been set, the older program may refuse to open them, since it would lose the limits and the stops. Books from before withdrawals were remembered open as they are, and the program from then may refuse them after a WITHDRAW.

## The code
Start with src/positions.stet, which follows one figure from its report to the accountants.

| Files in src | What they hold |
|-|-|
| main.stet, talk.stet | The first opens the store and listens, and the second handles a connection. |
| protocol.stet, replies.stet, refusals.stet | The text of requests, replies and errors. |
| intake.stet | REPORT |
| catalog.stet | TRACK and MATCH |
| accounting.stet | COLLECT and ACK |
| held.stet | HELD and RELEASE |
| summary.stet | TOTALS |
| limits.stet, report_list.stet, preview.stet, approvals.stet | LIMIT, REPORTS, PREVIEW and APPROVE, in that order |
| withdrawals.stet | WITHDRAW |
| figures.stet, movements.stet, standings.stet | The bookkeeping behind the commands: changing and adding up figures, working out a movement, and saving a report's revision and stop. |
| state.stet | The stored tables, and the rules that every change has to follow. |
| names.stet, amounts.stet, reports.stet, positions.stet, batches.stet | The main types. |
| invariants.stet, balance.stet, spec_sums.stet | What's true of the books at all times, and the proofs of what follows. None of these runs. |

A module's tests are beside it. src/main.tests runs the whole server on a simulated network and disk, and src/model.tests compares random histories with a slow model. The scripts in test/ give the built server its largest reports, its most clients and too little memory. To check everything, run `stet prove --thorough` and then `stet test --thorough --scripts`.
