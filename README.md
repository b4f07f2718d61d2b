# Royalty report batch feed
A TCP server for a music distributor. It takes streaming services' monthly play reports, compares each with its earlier revision, and hands the differences to an accounting client in sealed batches with control totals. Lines for unrecognized tracks, and lines that the accountants reject, are held aside. So are the lines of a report whose corrections pass its service's limit, until someone approves them.

    stet build
    tmp/main --port 7000 --data data

It listens on 127.0.0.1 only, and has no sign-in. After the first start, set `DATA_THERE=1`, so that it refuses to start if its books are missing. NOTES.md lists what was decided where SPEC.md is silent, and the rules for large corrections and withdrawals.

## A session
Connect with any line client, such as `nc 127.0.0.1 7000`. The replies are indented here.

    TRACK USABC2600001
        OK 0
    REPORT 2026-11 tide 1
    US 1000 400 USABC2600001
    DE 50 20 Night Drive (Live)
    END 2 1050 420
        OK 2
    COLLECT
        BATCH 1
        1 2026-11 tide US 1000 400 USABC2600001
        END 1 1000 400
    ACK 1
    END 1 1000 401
        ERR wrong_totals
    ACK 1
    END 1 1000 400
        OK 1 1000 400

The service corrects its report, and someone matches the track that wasn't recognized:

    REPORT 2026-11 tide 2
    US 900 360 USABC2600001
    DE 50 20 Night Drive (Live)
    END 2 950 380
        OK 1
    HELD
        UNMATCHED 2026-11 tide DE 50 20 Night Drive (Live)
        END 1
    MATCH tide USABC2600001 Night Drive (Live)
        OK 1
    COLLECT
        BATCH 2
        1 2026-11 tide DE 50 20 USABC2600001
        2 2026-11 tide US -100 -40 USABC2600001
        END 2 -50 -20
    ACK 2
    REJECT 1 no contract for Germany
    END 2 -50 -20
        OK 1 -100 -40
    TOTALS
        OK reported 950 380 accepted 900 360 pending 0 0 held 50 20

The service is given a limit, and then sends a revision that has lost a line:

    LIMIT tide 100
        OK
    REPORT 2026-11 tide 3
    DE 50 20 Night Drive (Live)
    END 1 50 20
        OK 1 STOPPED
    REPORTS
        2026-11 tide 3 360 STOPPED
        END 1
    PREVIEW 2026-11 tide
        PREVIEW 3
        1 -900 -360 USABC2600001
        END 1 -900 -360

Nothing of that report enters a batch until someone approves it. If the revision is wrong, wait for the service to correct it, and approve that one. Look at any `UNMATCHED` line of the preview too, since that money needs no second approval once its names are matched. If the revision is right:

    APPROVE 2026-11 tide 3
        OK 1

A report that was sent by mistake can be withdrawn, unless it's stopped or the accountants have some of it:

    REPORT 2026-12 tide 20270107
    US 7 3 USABC2600001
    END 1 7 3
        OK 1
    WITHDRAW 2026-12 tide 20270107
        OK 1

A late copy of that revision then gets `ERR withdrawn`, for good. So does any report with the same month, service, revision, total plays and total cents, since nobody can tell it from a late copy. To put the figures back on purpose, use another revision number. Only the revision that a WITHDRAW named is remembered, so a late copy of an earlier one can still be taken. Withdrawals from before the server had `ERR withdrawn` aren't remembered at all.

## The protocol
Lines are UTF-8, and end with LF or CR LF. Fields are separated by one space. A `name` or a `reason` may have spaces, and takes the rest of its line.

| Request | Reply | What it does |
|-|-|-|
| `TRACK id` | `OK n` | Adds a track to the catalog. The n lines that were held under that id become pending, or stopped if their report is. |
| `MATCH service id name` | `OK n` | Says which track a service means by a name, in its past and future reports, and moves n figures to it. Match the name again to mend a mistake. |
| `REPORT month service revision`, then `territory plays cents name` for each line, then `END lines plays cents` | `OK n`, or `OK n STOPPED` if the report is then stopped | Replaces the service's whole report for the month. n figures differed. |
| `COLLECT` | A batch, or `EMPTY` | Gives the batch that's waiting to be acknowledged, or else seals a new one. |
| `BATCH number` | A batch | Reads any sealed batch again. |
| `ACK number`, then `REJECT line reason` for each rejected line, then `END lines plays cents` | `OK lines plays cents` | Acknowledges a batch. END has the totals of the whole batch, and the reply has those of the accepted lines. |
| `HELD [month service territory name]` | Held lines, then `END n` | Lists up to 1,000 held lines. For the next page, name the last one. |
| `RELEASE month service territory id` | `OK` | Makes a rejected line pending again, or stopped if its report is. |
| `TOTALS [month service]` | `OK reported … accepted … pending … held …` | Gives plays and cents for one report, or for all of them. |
| `LIMIT service cents` or `LIMIT service none` | `OK` | Sets or removes a service's limit. A revision that adds to a report's movement, and leaves it over the limit, stops the report. |
| `LIMIT service` | `OK cents` or `OK none` | Reads the limit. |
| `REPORTS [month service]` | `month service revision movement state` for each, then `END n` | Lists up to 1,000 reports, by month and then service. The state is `CLEAR` or `STOPPED`. For the next page, name the last one. |
| `PREVIEW month service` | `PREVIEW revision`, then `lines plays cents id` for each track, then `UNMATCHED lines plays cents` if the report has unmatched lines, then `END lines plays cents` | Sums a report's stopped lines by track. The largest cents come first, ignoring sign, and ties go by id. It lists up to 1,000 tracks, and END covers all of the stopped lines. UNMATCHED counts and sums all that HELD lists as unmatched for the report, which END leaves out. |
| `APPROVE month service revision` | `OK n` | Clears a stopped report, makes its n stopped lines pending and sets its movement to 0. |
| `WITHDRAW month service revision` | `OK n` | Removes a report with all of its revisions, and drops its n pending and held lines. That revision is refused from then on, if it has the same totals. Any other report for that month and service is taken as the first. |

A batch is `BATCH number`, then `line month service territory plays cents id` for each adjustment, then `END lines plays cents`. A held line is `STOPPED month service territory plays cents id`, `UNMATCHED month service territory plays cents name` or `REJECTED month service territory plays cents id reason`.

A month is written `2026-11`, and a territory is two capital letters. A service is up to 32 lower-case letters, digits and hyphens, and an id is up to 64 printable ASCII characters with no space. A name or a reason is up to 200 bytes, with no control characters and no space at either end. A revision is any positive number that's higher than the last. A report has up to 100,000 lines, and no line may have over 10,000,000,000 plays or cents. A batch has up to 1,000 lines. A service's limit is from 0 to 9223372036854775807 cents.

| `ERR …` | Why |
|-|-|
| `wrong_totals` | The END line doesn't match the report or the batch. |
| `withdrawn` | A revision of the report with this number, and the same total plays and cents, has been withdrawn. |
| `stale` | The server has a later revision of the report. |
| `conflict` | The server has this revision, with other figures. |
| `acknowledged` | The batch was already acknowledged, with other rejections. |
| `not_stopped` | The report to preview or approve is clear, or doesn't exist. |
| `wrong_revision` | The approval or withdrawal doesn't name the latest revision. |
| `collected` | Some of the report to withdraw is accepted, or in the open batch. Have the accountants reject those lines, or send an empty revision and have them accept its reversals. |
| `stopped` | The report to withdraw is stopped. Send an empty revision and approve that, so that none of its figures becomes pending. |
| `no_such_batch`, `no_such_line`, `no_such_report`, `no_such_track`, `not_rejected` | The request names something that isn't there. |
| `malformed n` | Line n of the request can't be read, or is over a limit. The connection closes. |
| `busy` | There's no room for the connection, or the report waited a minute behind eight others. The connection closes. |
| `not_saved`, `maybe_saved` | The disk failed, it or the memory is full, or the server is stopping. |

A refused request changes nothing. After `maybe_saved` or a lost reply, send the request again. An APPROVE that had been saved then gets `ERR not_stopped`, or `ERR wrong_revision` if a later revision has stopped the report. A WITHDRAW that had been saved gets `ERR no_such_report`, so settle it before the report is sent anew, or the retry could remove the new one. A batch can be collected more than once, so the accounting client has to book each batch number only once.

**A late retry isn't told from a new request,** apart from a copy of a withdrawn revision. That goes for RELEASE as well as WITHDRAW: if the line has been rejected again by the time the retry arrives, it's released again. So settle a RELEASE before the next batch is acknowledged.

**Books that are cut short after a crash open without their last changes,** even with `DATA_THERE=1`, and only the log says so. An unfinished copy of the folder can do that. A batch number can then come again with other lines, which a client that books each number once would skip. So after such a start, compare the last batches with what the accountants have booked. After a clean stop, the server refuses books that are cut short.

## What's proved
The proofs are about the stored books and the functions that carry out the commands, and stop short of the text of a request or a reply. They assume that the store keeps rows as it says, and that the books began empty and only this program has changed them. They leave out a request that panics or runs out of memory.

A *figure* is a report's plays and cents for one name and territory. The *open batch* is the one that's waiting to be acknowledged. A report's *movement* is how many cents its corrections have counted toward its service's limit.

After every command, including any that's added later:
- No sealed batch or acknowledgment has been changed or removed. A batch's control totals are those of its lines, and an acknowledgment's are those of its batch.
- No report's revision has been lowered or forgotten, except by a WITHDRAW. No withdrawal that the books remember has been forgotten.
- What's accepted, what's in the open batch and what's still unsent add up to the stored figures, in plays and cents, for each month, service, track and territory.
- Each figure counts toward its own month, service and territory, and the track that its name is matched to, or else the name itself.
- A batch has only tracks from the catalog. A line waits for a match only if its track isn't there.
- A new batch has no line of a report that's stopped, and none of a stopped report's unsent lines is pending.
- A report has only gone from stopped to clear at the same revision, and with its movement set to 0. Nothing else has lowered the movement of a report that's still there, and no stopped report has been removed.
- Batches are numbered from 1 with no gaps, and only the last can be unacknowledged. What the books count as being in the open batch is exactly its lines.
- What's accepted is exactly the sum of the acknowledged batches' lines, leaving out those that were rejected.

Of each command:
- **REPORT:** Each line is added to its own name and territory. A report is taken exactly when its totals match, no withdrawal is remembered with its number and totals, and it's a later revision or an identical copy of the latest. The stored figures then become exactly that report's, and add up to its totals. Other reports' are left alone. A refused one changes nothing, and which error it gets is only tested. One with the same figures as the latest queues nothing. No other command changes a figure's amount, though WITHDRAW removes its own report's.
- **REPORT and the limit:** A revision adds to the movement exactly the cents that each track and territory gained or lost, ignoring sign, or nothing if there's no limit or it's the first, as it is after a withdrawal. It stops a clear report exactly when it adds something and leaves the movement over the limit, and it never clears one. So under a limit, a later revision that leaves a report clear has moved no track's cents in any territory by more than the limit.
- **LIMIT:** It sets or removes that service's limit, and changes nothing else. No other command changes a limit, and only REPORT, APPROVE and WITHDRAW change a movement or a stop, each of just its own report.
- **APPROVE:** It's taken exactly when the report is stopped and the revision is its latest. The report is then clear at movement 0, its stopped lines are pending, and every other line is as it was. No amount changes.
- **WITHDRAW:** It's taken exactly when it names the latest revision of a clear report that has nothing in the open batch, and nothing accepted that hasn't been reversed. No revision or figure of that report is then left, and no pending or held line. The books remember the revision's number and what its figures added up to, and gain no other withdrawal. Other reports, the tracks, the matches, the limits, the batches and what's accepted are as they were. A refused one changes nothing. Which error it gets is only tested.
- **PREVIEW:** It's answered exactly when the report is stopped. It has the latest revision, and its total plays and cents are those of all the stopped lines. Its unmatched count, plays and cents are those of all the report's unmatched lines. Together they cover all that the report has yet to send, apart from rejected lines. Its counts of stopped lines, and the tracks that it lists, are only tested.
- **TRACK and MATCH:** Afterwards, no line of that track, or of that service's name, still waits for a match. A match is taken exactly when its track is in the catalog, and applies to just that service and name. Neither these, nor REPORT or RELEASE, change a batch or what's accepted.
- **COLLECT:** It gives the open batch if there is one, and otherwise seals one exactly when a line is pending. Each line is a pending one, and is exactly what's reported less what has been accepted. A batch that isn't full leaves no line pending, and a full one leaves the rest as they were. That the oldest go first is only tested.
- **ACK:** A batch's first acknowledgment is taken exactly when its count and totals match and its rejected lines exist. It accepts just the other lines, and the reply has their count and totals. A refused or repeated one changes nothing. That an identical repeat gets `OK` is only tested.
- **HELD and RELEASE:** Each line that's listed is held, with that amount and cause, and a first page that isn't full has them all. That longer lists miss none, and that no line is listed twice, are only tested. A release is taken exactly when the line is held as rejected, and makes just that line pending, or stopped if its report is.
- **TOTALS:** Each number is the sum of the stored lines of that kind, for the one report or for all. Accepted, pending and held add up to what's reported.

COLLECT and ACK are also proved never to panic over the state of a line or a batch, which would block the feed. That leaves out the store's checks on itself, and overflow, which the limits on a report are only tested to prevent. A full memory or disk can still block the feed.

Which lines count as rejected is only tested: that an ACK holds just the lines that it rejects, and that they stay held until they're released or withdrawn, or their amount changes.

Some of the proved rules are also checked on every change, before it's saved: that batches and acknowledgments never change and have the same totals, that a revision only goes back when its report and all its figures are removed, that no withdrawal is forgotten, that the lines add up to the figures, that a new batch has only tracks from the catalog and reports that are clear, and how a stop or a movement may be undone. Nothing checks the rest of invariants.stet as the server runs.

The rest is only tested: reading requests, passing them to the commands and writing replies, the counts that REPORT, TRACK, MATCH, APPROVE and WITHDRAW return, the list that REPORTS gives, the time limits and `ERR busy`, running out of memory, that a start with too little is refused and loses nothing, clients that act at once, and that what was confirmed survives a crash, a power loss or a full disk. src/model.tests compares random histories with a slow model, test/run.stet takes the most clients and the largest reports through the built server, test/stops.stet stops and approves a full report there, test/withdrawals.stet withdraws one, test/memory.stet runs it out of memory, and test/starting.stet starts it with too little and with just enough.

## Size
The books are kept in memory as well as on disk, and nothing expires. Half a million lines take from about 65 MB to 1 GB, depending mostly on their names. A thousand short ids take 65 MB, or 135 MB once their lines have been through batches. If each line has a name of its own, they take about 540 MB with names of 100 bytes, and 1 GB with the longest. Names that begin alike take less.

A report is saved as one change, which other changes wait for. A full one takes one to three seconds, or about ten if it renames every line with the longest names. Stopping or approving a report rewrites all of its rows, which takes about a second for a full one. While it's saved it needs about 200 MB more, or 650 MB in that worst case. Withdrawing a full report takes up to about four seconds, and about as much memory as saving it did. The server uses up to three quarters of `STET_MEMORY`, or of the machine's memory, and refuses a change that doesn't fit. Give it at least 128 MB, or full books may leave no room for a long reply.

If the books take over seven eighths of the memory, or leave too little for a first request, the server doesn't start. It names `STET_MEMORY` on standard error and exits with 1, without saying that it's listening, and nothing is lost. Give it about twice what the books take. With only just enough to start, it refuses changes, and may close a connection in place of a long reply. Books that have filled the memory reopen in the same amount, unless that's under 32 MB, where the program's own code may crowd them out.

Books from before there were limits open as they are. Once a limit has been set, the older program may refuse to open them, since it would lose the limits and the stops. Books from before withdrawals were remembered open as they are too, and the program from then may refuse them after a WITHDRAW.

## The code
- **main.stet** opens the store, checks that there's memory to answer, and listens. **talk.stet** handles a connection, with **protocol.stet** and **replies.stet** for the text.
- **intake.stet**, **catalog.stet**, **accounting.stet**, **held.stet**, **totals.stet**, **stops.stet**, **preview.stet** and **withdrawals.stet** carry out the commands.
- **state.stet** has the stored tables, and the rules that every change has to follow. **invariants.stet** says what's true of the books at all times, and **balance.stet** and **sums.stet** help to prove what follows from that. None of those three runs.
- **reports.stet**, **positions.stet** and **batches.stet** have the main types. Start with positions.stet, which follows one figure from its report to the accountants.
