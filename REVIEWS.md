# Reviews

## 2027-01-08, at d82308b
**No bug was found.**

### What was tried
All of it was on the built server, over TCP and UDP.
- **Answers.** 12,036 replies to `DIAGNOSE` and `SITE` matched a model written for this review, line for line and including `measure`. They came from 600 random networks, with ties, odd names, repeated and overlapping reports, backdated, future and withdrawn routes, and various options. README.md's "Try it" runs as written.
- **Odd input.** The years 0 and 9999, offsets, a leap second, the largest counts, bad windows, names and settings, lines that were too long or cut short, cut signatures, a stranger, and a reader who writes.
- **Saved data.** Ten stops and kills under eight writers lost nothing that was confirmed, and counted no report twice. With any one file cut short or removed, the server either had everything or refused to start. It refused writes when its folder was replaced, a second server couldn't share the folder, and a link to it worked.
- **Size.** With 20,000 pairs and 1,500,000 reports, `SITE` took 2 s and a restart 4 s. With 60 offices whose 3,540 routes were each given 125 times, a diagnosis took under a second. Both gave the same diagnosis after a kill. One sender got in about 13,000 reports a second, where README.md says 50,000, but the sender or the machine may have been the limit.

### For the owner to decide
Each of these was seen, and follows README.md or NOTES.md, but could hurt a user. The worst come first. The options are the defaults, and counts are lost/sent. A report spans a minute. A *new* one ends now, and an *old* one ended ten minutes ago.

1. **An office that's still losing everything can be told that the loss has `ended`.** `a hq` goes by `a-up core`, with a new 60/60. `b hq` goes by `b-up core`, with an old 3000/10000 and a new 0/10000. `SITE a` gives `trend core lost=60/10060 ended`, and nothing in its `lossy` line shows that the loss is recent. Should `ended` need every one of the suspect's paths to have stopped being bad?
2. **Following `measure` after a fault is mended can blame the wrong link.** `a b` goes by `x y`, and `c d` by `x`. Say that `x` failed and was mended, so `a b` has an old 100/600 and a new 0/400. The trend is `ended`, but the advice is still `measure c d separate`. Once `c d` reports 0/400, the reply has `suspect y paths=1` and `healthy x`, and no longer admits that it could have been either. Should probes from after a loss has ended tell its suspects apart?
3. **A pair with no route can be down without being listed as a loss.** With an old 0/9000 and a new 60/60, its only line is `unjudged a b lost=60/9060 no_route`. If it has a route, it's `lossy`, with `recent=60/60`. The plain tolerance is a settled decision, but should it apply to the recent probes alone too?
4. **Correcting a route doesn't reach past a repeat of it.** Give `a b` the route `wrong` from an hour ago, and again from 30 minutes ago, and then correct the first to `right`. A new 0/1000 gives `healthy wrong` and `unknown right`. For the same reason, a planned change can't be canceled: replacing it with today's route leaves a change that undoes any route given in the meantime. Should there be a command that removes a change?
5. **`SITE` can call a link healthy with no sign that it's in dispute.** `a b`, `c d` and `e f` all go by `x`. The first has a new 0/1000, and the second a new 500/1000. `SITE e` gives just `healthy x`, while `DIAGNOSE` also lists the unexplained loss across it. Should a site see such losses on its links?
6. **A long report is recent as a whole.** A 0/400 on the route `x`, spanning the hour that ended four minutes ago, clears `x`. So a new 500/500 on `x y` is laid on `y` alone, though only about seven of the 400 probes would have been sent in the last five minutes. Should a span be limited to less than an hour?
7. **A help desk can't ask about many sites at once on the largest network.** Of 60 `SITE` commands sent together with one token, 39 got `ERR try_again`, though each reply has just four lines. Should they share one diagnosis?

NOTES.md's open question was tried too. If `x` and `y` are on just the same healthy path, a site that has only `y` gets `healthy y`. That seems to hurt nobody.

## 2027-01-08, a second review, at ba6490d
**One bug was found.**

### Bug: after downtime, a server that had plenty of memory can't start again
**Input.**
1. Start the server with `STET_MEMORY=128M`, which stands in for a small container's limit, and the default options.
2. Take 60 offices, from `office-00.branch.example.com` to `office-59.branch.example.com`. Give each of the 3,540 pairs `A B` the route `A-up core B-up`, from two hours ago.
3. For each pair, report 10 probes sent and 10 received for every 10 s of the last hour, oldest first. All 1,274,400 reports get `OK`. `DIAGNOSE 60` answers, and the server peaks at 63 MB, which is half of its limit.
4. Stop it with SIGTERM, wait 25 minutes, and start it with the same settings.

**The right answer.** It starts, with its routes and the reports that still count. The data is within README.md's limits, and it fitted before the stop, when more of it was needed. NOTES.md says that what was confirmed survives, and that old data is removed before the server starts to listen.

**What it did.** It never listened, and exited with 101, three times in three:

    task stopped: Memory (the process's limit is 128 MB, with 112 MB in use, and this task is using 62967 KB and asked for 12 KB more)

Copies of the same folder did start after 0, 5, 10, 15 and 20 minutes, peaking at 57, 81, 106, 131 and 156 MB. Nothing was lost: one start with no limit worked, and after that so did a start with 128 MB.

Two more runs had as many reports, with their times squeezed so that they all expired together:
- Waiting doesn't help, since it also fails once every report has expired. With no limit, that start peaked at 351 MB.
- With names of 64 letters, a server that had peaked at 79 MB couldn't start with 256 MB. With no limit, it peaked at 530 MB.
- In both, a server that was left running while they expired exited with 101 too.

### What else was tried
All of it was on the built server, and behaved.
- **An upgrade.** A folder that a0a1fa8's server wrote, and was killed on, gave the same 4,477 lines with `--margin 0 --recent 60`, apart from `trend`. Its withdrawn pairs took no room.
- **Known answers.** In 150 random networks with one bad link, following `measure` to its end always left just that link's group as the suspect.
- **A failing disk.** When its files couldn't grow, the server refused writes and still answered readers. It recovered by itself once they could, and a kill then lost nothing that was confirmed.
- **Short memory, in use.** It recovered from a memory full of routes once they expired. While 323 diagnoses ran out of memory, every report was still taken.
- **Time passing.** Reports stopped being recent, and left the windows of 15 and 60 minutes, on time. An idle client was cut off at five minutes. 420 pairs reported every second into a nearly full store, through three removals of old data, and two busy readers always got the right reply.
- **Size.** With 20,000 pairs whose routes were each given 120 times, a diagnosis took 3 s and a restart 5 s, in 1.3 GB.
- **Clients and settings.** 19,999 routes piped down one half-closed connection, CRLF, blank lines, 900 silent strangers, IPv6, a second server on the same UDP port, times in nanoseconds, and odd keys, tokens and tolerances.

### For the owner to decide
These are besides the seven above, and on the same terms.

1. **When there's no room for reports, the newest are refused, and only the agent is told.** `a b` goes by `x`, and has reported twice a second for 33 minutes, which makes 4,000 clean reports. Its next, 100/100, gets `ERR too_many_reports`. `DIAGNOSE` gives just `healthy x`, and nothing is logged. There's no room until the first report is an hour old. At one report every 5 s, 60 offices would reach the limit of 1,500,000 in 35 minutes. Should the oldest reports make way, or should readers be warned?
2. **One lucky probe makes old evidence count again.** `a b` goes by `x`, with an old 0/1000 and a new 0/1. `c d` goes by `x y`, with a new 300/1000. The reply has `healthy x` and `suspect y paths=1`, though only that one probe tells them apart now. Should clearing take more than one recent probe?
3. **Planned changes can leave no room for a real one.** Give a pair a route, and then 255 changes, one every 12 hours from now on. `ROUTE … now` and `WITHDRAW … now` get `ERR too_many_changes`, and withdrawing a planned change frees nothing. That's another reason for the command in case 4 above.
4. **README.md leaves out two things that an agent's author needs.** The reply rewrites `start`, so `05:34:12Z` comes back as `05:34:12.000Z`, and an agent that compares them as text never sees its `OK`. And a `REPORT_KEY` that begins with `hex:` or `base64:` isn't used as it's written, so signing as in "Try it" gets `ERR bad_signature`.
