# Find the Lossy Link
This server is for a network team that knows that some office connections drop packets, but can't measure the links in the middle. It works out which links could explain the losses, from probes that are sent from end to end.

- *Agents* send probes between sites, and report over UDP how many arrived. You supply the agents, since the server sends no probes itself.
- The *team* tells the server each pair's route, over TCP. A *pair* is two sites in order, so A to B says nothing about B to A. A *route* is the list of links that its probes cross.
- *Readers*, and the team, ask for a diagnosis over TCP.

The server clears the links on healthy paths. Among the rest, it keeps choosing the suspect that explains the most lossy paths that are left. It says when the evidence is too thin or too old, when suspects can't be told apart, whether their loss has ended, and which pair of sites to measure next.

## Try it
Build it with `stet build`. Then run this in bash on Linux. It starts the server, gives it three routes and two reports, and asks for a diagnosis.

```bash
export REPORT_KEY=$(openssl rand -hex 16) TOKEN=$(openssl rand -hex 16)
TEAM_TOKENS=ann:$TOKEN tmp/main --listen 127.0.0.1:7400 --reports 127.0.0.1:7401 &
sleep 1

ask() {
  echo "$*" >&3
  read -r status count <&3 && echo $status $count
  if [ "$status" = OK ]; then head -n "${count:-0}" <&3; fi
}

# Reports on the last minute: report FROM TO SENT RECEIVED
report() {
  message="REPORT $1 $2 $(date -ud '1 minute ago' +%FT%TZ) $(date -u +%FT%TZ) $3 $4"
  signature=$(printf %s "$message" | openssl dgst -sha256 -hmac "$REPORT_KEY" -r | cut -c1-64)
  echo "$message $signature" >&4 && head -n 1 <&4
}

exec 3<> /dev/tcp/127.0.0.1/7400 4<> /dev/udp/127.0.0.1/7401
ask AUTH "$TOKEN"
ask ROUTE nyc bos 2025-01-01T00:00:00Z nyc-up bos-up
ask ROUTE nyc lon 2025-01-01T00:00:00Z nyc-up atlantic lon-up
ask ROUTE par lon 2025-01-01T00:00:00Z par-up lon-up
report nyc bos 500 500
report nyc lon 500 440
ask DIAGNOSE
kill $!
```

The diagnosis is:

    OK 6
    suspect atlantic,lon-up paths=1 indistinguishable
    trend atlantic,lon-up lost=60/500 ongoing
    lossy nyc lon lost=60/500 nyc-up,atlantic,lon-up
    healthy bos-up,nyc-up
    unknown par-up
    measure par lon separate

`OK 6` says that six lines follow, and this is how to read them:
- All 500 probes from nyc to bos arrived, so both links of that route are `healthy`.
- The path from nyc to lon lost 60 of 500, so it's `lossy`.
- That path's `nyc-up` has been cleared, which leaves `atlantic` and `lon-up` as the `suspect`. They're `indistinguishable`, since no probe crossed one without the other.
- The `trend` is `ongoing`, since those probes were lost in the last five minutes.
- No probe crossed `par-up`, so it's `unknown`.
- The pair to `measure` next is par to lon. Its route has `lon-up` but not `atlantic`, so it would `separate` the two.

## Settings
| Setting | Meaning |
|-|-|
| `--listen HOST:PORT` | Where the team and readers connect, over TCP |
| `--reports HOST:PORT` | Where agents send reports, over UDP |
| `--data DIR` | The folder for routes and reports, which is `data` by default |
| `--tolerance PERCENT` | The rate of loss that probes are [weighed against](#how-a-path-is-judged), which is 1 by default, and can have two decimals. A healthy path has to be under it by the margin |
| `--margin N` | How firm the evidence has to be, as a whole number from 0 to 5, which is 2 by default |
| `--recent MINUTES` | For how long a report is recent, in whole minutes from 1 to 60, which is 5 by default |
| `REPORT_KEY` | The key that all agents sign with, of at least 16 bytes |
| `TEAM_TOKENS` | `name:token,…` for those who may change routes. A token can't have spaces, and should have at least 16 random bytes |
| `READER_TOKENS` | The same for those who may only read. It's optional |

The last three are environment variables. Nothing is encrypted, so keep `--listen` on a trusted network or behind a tunnel.

The server exits with 2 for a bad setting, 3 if another server is using its data folder, 4 if the data is damaged, and 1 for any other failure that it reports.

## The protocol
Times are in RFC 3339. The name of a site or a link has up to 64 letters, digits and `-_.:/`. A reply begins with `OK`, or with `ERR` and [a reason](#errors). A write is confirmed only once it's on disk. After `ERR try_again` or no reply, send it again.

### Reports, over UDP
    REPORT from to start end sent received signature

The probes, of which there has to be at least one, were sent from `start` up to but not including `end`. The signature is the HMAC-SHA-256 of all that comes before its space, in hex. The reply is `OK from to start`, or `ERR reason`, which also ends with `from to start` if the report could be read.

If you're writing an agent, take care over two things:
- **The reply rewrites `start`.** It's given in UTC, with three decimals, or six if it has microseconds. So `2030-01-01T12:59:00+01:00` comes back as `2030-01-01T11:59:00.000Z`. Match a reply to its report by the time, to the microsecond, and not by the text.
- **A `REPORT_KEY` that begins with `hex:` or `base64:` is decoded.** Sign with the bytes that the rest encodes, of which there have to be at least 16. So `base64:MDEyMzQ1Njc4OWFiY2RlZg==` is the key `0123456789abcdef`. A key with no such prefix is used as it's written, as in the example above.

Sending a report again is harmless, but a different one that overlaps it for the same pair is refused. A span may last up to an hour. It has to end within the last hour, or at most a minute ahead of the server's clock.

### Commands, over TCP
Each is one line of up to 4,096 bytes, which ends with LF or CRLF. Extra spaces are ignored. A failed `AUTH`, an unknown command, a line that's too long or five idle minutes close the connection.

| Command | Meaning |
|-|-|
| `AUTH token` | Signs in, and has to come first |
| `ROUTE from to since link…` | The pair uses these links from `since` on, which is `now` or any past or future time. It replaces any change that has the same `since`, and applies to reports that have already arrived too |
| `WITHDRAW from to since` | The pair has no known route from `since` on |
| `CANCEL from to since` | Calls off the pair's route or withdrawal that has exactly that `since`, as if it had never been given, and frees its room under both limits on routes. It's for the team only, and its words are checked as for `WITHDRAW`. Then a `since` that isn't ahead of the server's clock gets `ERR too_late`, or else one with no change gets `ERR no_such_change`, as it does if you send again a `CANCEL` that was saved |
| `ROUTES from to` | Replies `OK n`, and n lines with the pair's routes. A route or a withdrawal is forgotten two hours after the next one takes effect |
| `DIAGNOSE [minutes]` | Replies `OK n`, and n of the lines below. Its *window* is the last 15 minutes' reports, or 1 to 60 if you say so |
| `SITE name [minutes]` | The same, cut down to [what concerns one site](#one-site). Anyone who may use `DIAGNOSE` may use it, on the same terms |

Correcting a route doesn't reach past a repeat of it. If you gave a wrong route from 11:00, and again from 11:30, you have to replace both.

### Errors
| Reason | What it means |
|-|-|
| `sign_in_first` | The connection's first line wasn't `AUTH token` |
| `bad_token` | The token is neither the team's nor a reader's |
| `forbidden` | A reader sent `ROUTE`, `WITHDRAW` or `CANCEL` |
| `unknown_command` | The line isn't a command. Commands are in capitals |
| `line_too_long` | The line has more than 4,096 bytes |
| `bad_arguments` | A command or a report has too many words or too few, or a report isn't UTF-8 |
| `bad_name` | A name is too long, or has a character that isn't allowed |
| `same_site` | The two sites of a pair are the same |
| `bad_time` | A time isn't in RFC 3339 |
| `bad_window` | The window isn't a whole number of minutes from 1 to 60 |
| `route_too_long` | The route has more than 32 links |
| `too_many_pairs` | 20,000 other pairs already have routes |
| `too_many_changes` | The pair already has 256 changes |
| `too_late` | The `since` of a `CANCEL` isn't ahead of the server's clock |
| `no_such_change` | The pair has no change with the `since` of a `CANCEL` |
| `bad_signature` | The report's signature is missing or wrong |
| `bad_span` | The report's `end` isn't after its `start` |
| `bad_counts` | `sent` isn't a whole number from 1 to 4,294,967,295, or `received` isn't one from 0 to `sent` |
| `span_too_long` | The report spans more than an hour |
| `in_future` | The report ends more than a minute ahead of the server's clock |
| `too_old` | The report ended an hour ago or more |
| `overlap` | A different report for the pair already covers some of that time |
| `too_many_reports` | The server already has 1,500,000 reports, or the pair has 4,000 |
| `try_again` | The server is too busy, couldn't finish a write, or has had too many wrong tokens from your address. A write may or may not have been saved |

A datagram gets no reply at all unless it begins with `REPORT` and a space, and has 64 to 512 bytes.

## Reading a diagnosis

### How a path is judged
Let A be the tolerance's share of the probes sent, and D the margin times the square root of A. Probes are *bad* if more than A + D were lost, or all were. They're *good* if at most A − D were lost, and otherwise they're neither. So by default, 900 probes are good if up to 3 were lost, and bad if 16 or more were.

A report counts whole if it ends inside the window, even if it began before. It's *recent* if it's in the window, and ends less than `--recent` minutes ago. A *path* is a pair of sites on one route, and it's one of these:
- *Lossy,* if its probes in the window are bad, or its recent ones alone are.
- *Healthy,* if it isn't lossy, its probes in the window are good, and it has a recent report.
- *Inconclusive* otherwise. It clears nothing, blames nothing and never splits a group.

With `--margin 0 --recent 60`, the tolerance alone decides, and no path is inconclusive.

This has its limits:
- Clearing a link takes 400 probes on one path by default, and more with a lower tolerance or a higher margin.
- A tolerance of 0 has no margin, so one lost probe is bad, and one that arrived is good.
- Agents must report more often than `--recent`, or their paths go stale between reports.
- Any recent report, even one of a single probe or one that's an hour long, lets the window's older probes clear a link.
- A pair with no route goes by the window's totals alone. So if it has just gone down after many good probes, it can be `unjudged`, and not listed as a loss.
- A brand-new fault can still be missed, until it has lost enough probes to outweigh the recent ones from before it.
- Probes sent after a loss has stopped still clear a link, even the one that failed. `measure` doesn't ask for them across part of a quiet suspect, but an agent may send them anyway.
- A mended suspect can stay `ongoing` if its paths cross another that's still losing.

### The lines of a diagnosis

| Line | Meaning |
|-|-|
| `full` | The server has all 1,500,000 reports that it has room for, so every new one is refused, and the other lines may be out of date |
| `full FROM TO` | The same for one pair, which has 4,000. These are in order of name. Both kinds count every report that takes up room, whatever the window, and neither changes a verdict |
| `suspect LINKS paths=N` | These links are on the same N lossy paths, and on no healthy one. If there are several, the line ends with `indistinguishable`, and any of them could be at fault. The one that explains the most comes first |
| `possible LINKS paths=N` | The same, but the suspects are enough to explain the losses without these. They may still be at fault |
| `trend LINKS lost=N/M STATE` | One for each suspect, in their order, with the recent probes on its lossy paths. Its loss is `ongoing` if they're bad, `ended` if they're good and none of those paths has bad recent probes, and otherwise `unclear`, as it is if there are none |
| `lossy FROM TO lost=N/M LINKS` | A lossy path, its totals for the window, and its route. If only its recent probes are bad, the line ends with `recent=N/M` |
| `unexplained FROM TO lost=N/M WHY` | Losses that can't be laid on any link. `links_cleared` means that all of the path's links are on healthy paths, `no_route` that no route was in force, and `route_changed` that it changed during the report. Those two go by the plain tolerance, with no margin |
| `unjudged FROM TO lost=N/M WHY` | Reports within the tolerance that cleared nothing, because of `no_route` or `route_changed` |
| `inconclusive FROM TO lost=N/M WHY` | An inconclusive path that has no recent report (`stale`), or else lost more than the tolerance (`too_close`). Other inconclusive paths have no line |
| `healthy LINKS` | These are on a healthy path |
| `uncleared LINKS` | These are only on inconclusive paths |
| `unknown LINKS` | No probe is known to have crossed these |
| `measure FROM TO PURPOSE` | The most useful pair whose present route is unmeasured or inconclusive, if any would help. Best first, it would `separate` a group of suspects, `rule_out` possible links, `explore` unknown or uncleared ones or `confirm` a suspect. It's never one whose present route has some, but not all, of a quiet suspect's links |

A suspect is *quiet* if its trend has no probes, or lost no more than the plain tolerance. It may have been mended, and then measuring part of it would clear that part and leave the blame on the rest, whichever link had failed.

### One site
A site's *pairs* are those that have it at either end. Its *links* are those on any route that `ROUTES` would list for those pairs, whether past, present or future. Names match exactly, including their case. `SITE` replies with these lines of the diagnosis, in the same order:
- The `full` line, and the `full FROM TO` lines of the site's pairs.
- The `suspect`, `possible` and `trend` lines that have any of the site's links. Each names its whole group, even links that aren't the site's, since any of them could be at fault.
- The `lossy`, `unexplained`, `unjudged` and `inconclusive` lines of the site's pairs.
- The `healthy`, `uncleared` and `unknown` lines, with just the site's links, if there are any.
- A `measure` line for the most useful of the site's own pairs, if any would help.

The evidence is still the whole network's, so `paths=N` and a trend's totals show whether other sites share the trouble. In the example above, `SITE par` gives:

    OK 4
    suspect atlantic,lon-up paths=1 indistinguishable
    trend atlantic,lon-up lost=60/500 ongoing
    unknown par-up
    measure par lon separate

`SITE` doesn't show other sites' unexplained losses on the site's links. So it can call a link healthy with no sign that another pair is losing probes across it, which `DIAGNOSE` would list.

A site with no routes, and no reports in the window, gets `OK 0`, unless there's a `full` line for it. Too few or too many words get `ERR bad_arguments`, or else a bad name gets `ERR bad_name`, or else a bad window gets `ERR bad_window`.

## Size and speed
There's room for 20,000 pairs with routes, 32 links in a route and 256 changes for each pair. A withdrawn pair gives up its room once its routes are forgotten, and so does one whose only routes are canceled. There's room for 1,500,000 reports, of which one pair may have 4,000. Beyond that a new report gets `ERR too_many_reports`, and readers get a `full` line, until an old one has expired and been removed. That line goes by those two limits alone, so readers aren't told of a full disk or short memory.

slow/full.sh fills the server with all those pairs, links and reports, with the longest names and one route for each pair. Its runs have taken in about 15,000 to 50,000 reports a second, with a diagnosis in 1.4 to 4 s. The server peaked at 1.3 GB with four readers at once.

That isn't the worst case, since a diagnosis grows with each route that was measured. When every pair had lost probes on ten different routes, one took about 20 s and 7 GB, and its reply had 1.3 GB. If there isn't the memory for a diagnosis, the reader's connection is reset.

`SITE` works out the whole diagnosis first, so it takes about as long, however short its reply is. In that worst case, a site that was in every pair took about 25 s and 8 GB. Only two diagnoses are worked out at a time, so many `SITE` commands at once on the largest network can get `ERR try_again`.

Old data is removed a batch at a time, which takes a few megabytes however much has expired. So a server that had ample memory for its data survives that data's expiry, running or stopped. slow/expiry.sh lets 1,274,400 reports expire together.

## What's proved
A test tries some cases. A proof covers every possible set of routes and reports, and `stet prove` checks it against the code. In short, the proofs say that a link is never called healthy unless probes crossed it and arrived, and never blamed unless a probe that was sent over it was lost. Suspects that the measurements can't tell apart are always named together. A report counts only toward the route that was in force when its probes were sent, and a path that lost more than the tolerance is never left out of the diagnosis.

They don't say that a suspect is the link that's really at fault, or that the routes and counts that you gave are true. Reading messages, choosing among suspects, picking the pair to measure and surviving a crash are [only tested](#whats-only-tested). The proofs also trust Stet's store, and its checks of signatures and tokens. They don't rule out a *panic*, which is an internal error that ends a request with no answer, or stops the server.

The rest of this part lists exactly what's proved.

**Of every change to the saved data,** including any that's added later (src/state.stet and src/state/):
- A pair's reports never come to overlap, so one that's sent again isn't saved twice.
- A report isn't altered or removed until an hour after its span ends, by the server's clock.
- A route or a withdrawal that has taken effect isn't forgotten until two hours after a later one did, by the same clock. So forgetting it never changes the route of a report that still counts. The code that removes what's old never drops a planned one.

**Of a report or a route that has been parsed:** it's added as it came, and nothing else is. A report is refused only for its times, an overlap with a different one or a lack of room, and a route only for a lack of room. Writing it to disk can still fail.

**Of a `CANCEL` that has been parsed:** it removes the change that it names and no other, and it succeeds exactly when that's saved and is still ahead. It's `too_late` exactly when `since` isn't ahead, and it never alters the route at any time up to the present.

**From the saved data to the diagnosis** (src/survey.stet, src/weighing.stet and src/diagnosis.stet):
- The server is called full exactly when it has 1,500,000 reports or more, and a pair exactly when it has 4,000 or more. Whenever a report is refused with `too_many_reports`, one of those is so.
- Each report that ends after the window begins is counted once, and no other is.
- A report counts toward a route only if that was in force for all of its span, and is set aside only if there was no route, or the route changed. Telling whether a change of route falls inside the span is only tested.
- Probes are weighed exactly as above, with no rounding or overflow. Bad ones always lost more than the tolerance, good ones never did, and with a margin of 0 they're always one or the other.
- A path's recent probes are those of its own recent reports, and it's lossy, healthy or inconclusive exactly as above. One that lost more than the tolerance is lossy, `stale` or `too_close`.
- Each group of suspect or possible links has all the links that are on exactly the same lossy paths and on no healthy one, and no others.
- A link is healthy exactly when it's on a healthy path, and so only if a path across it has good probes and a recent report, and isn't lossy.
- A link of any saved route, past or future, is exactly one of suspect, possible, healthy, uncleared and unknown. It's uncleared exactly when it's only on inconclusive paths, and unknown exactly when it's on no path.
- The suspect and possible links are exactly those that are on a lossy path and on no healthy one, so each was on the route of a probe that was lost.
- Every lossy path crosses a suspect or is unexplained, and it's unexplained only if all of its links were cleared.
- Each suspect has a trend, which adds up the recent probes on its paths, and is `ongoing` exactly when they're bad. It's `ended` exactly when they're good and none of its paths has bad recent probes, and so never while any path across it has.

**From the whole diagnosis to one site's** (src/excerpt.stet):
- It says that the server is full if the whole diagnosis does, and has just the site's full pairs.
- Each of the site's links has the same verdict in both.
- The paths and losses of the site's pairs are all kept, unchanged, and no others are. Each of its lossy paths crosses a suspect that's shown, or is unexplained.
- A group of suspect or possible links is kept whole if it has any of the site's links, and is left out otherwise. Each suspect keeps its trend.
- A link that isn't the site's gets a verdict only as part of such a group.

**From either diagnosis to the reply** (src/replies.stet):
- A full server has a `full` line, and so does each full pair.
- Each group has a line that names just its links, and ends with `indistinguishable` if there are several. No `suspect` or `possible` line says anything else.
- The uncleared and unknown links are listed, and a `healthy` line has just the healthy ones.
- Each lossy, `stale` or `too_close` path has a line, and so does each unexplained loss.

**Of who may write:**
- A client counts as one of the team only by giving one of its tokens, and a reader's command saves nothing.
- A report is saved only if it was parsed from a message whose signature was accepted.
- The only other code that changes the saved data is the code that removes what's old. That it adds nothing isn't proved.
- The code that saves a report, a route or a `CANCEL` returns `OK` only if the store has confirmed a change. Sending that reply, and the errors in its place, is only tested.

## What's checked at run time
The proofs about finding a pair's reports need the store to begin a search at the right row. That's checked on every search, which panics if it's wrong. Nothing checks the data for overlaps as it's loaded, so that proof only covers data that had none before.

## What's only tested
`stet test --scripts` runs the tests. No proof covers the following:
- Parsing, and passing the right report, route, client, key, time, site, window and options to the proved code.
- That a report is refused if it's too old, too long or too far ahead, and that the limits on room are kept. That includes counting the pairs that have routes, and the room that `CANCEL` frees.
- The details of a line: its numbers and its pair, and the route and `recent=` in a `lossy` line.
- The order of the lines, the `trend` and `unjudged` lines, that the `healthy` line is there, and the reply to `ROUTES`.
- That a reply has no extra `full`, `lossy`, `unexplained`, `inconclusive`, `uncleared` or `unknown` line.
- That the choice of suspects is the greedy one, and how ties go. Greedy doesn't always find the fewest suspects, or the true ones.
- The pair to measure, and which suspects are quiet.
- That confirmed writes survive crashes and disk faults, and that old data is removed, in little memory.
- The limits on guessing tokens, and on the diagnoses that one client can hold.
- That what a reader or a stranger is told doesn't depend on the team's tokens or the agents' key.

src/survey.tests also compares the replies to `DIAGNOSE` and `SITE`, apart from `measure`, with a plain version of the server, after random routes, cancellations, reports and expiry, and with various windows, margins and `--recent`. It checks that `measure` splits no suspect that the plain version finds quiet.
