# Reviews

## 2027-01-08, at d82308b
**No bug was found.**

### What was tried
All of it was on the built server, over TCP and UDP.
- **Answers.** 12,036 replies to `DIAGNOSE` and `SITE` matched a model written for this review, line for line and including `measure`. They came from 600 random networks, with ties, odd names, repeated and overlapping reports, backdated, future and withdrawn routes, and various options. README.md's "Try it" runs as written.
- **Odd input.** The years 0 and 9999, offsets, a leap second, the largest counts, bad windows, names and settings, lines that were too long or cut short, cut signatures, a stranger, and a reader who writes.
- **Saved data.** Ten stops and kills under eight writers lost nothing that was confirmed, and counted no report twice. With any one file cut short or removed, the server either had everything or refused to start. It refused writes when its folder was replaced, a second server couldn't share the folder, and a link to it worked.
- **Size.** With 20,000 pairs and 1,500,000 reports, `SITE` took 2 s and a restart 4 s. With 60 offices whose 3,540 routes were each given 125 times, a diagnosis took under a second. Both gave the same diagnosis after a kill. One sender got in about 13,000 reports a second, where README.md says 50,000, but the sender or the machine may have been the limit.

### For the owner to decide
Each of these was seen, and follows README.md or NOTES.md, but could hurt a user. The worst come first. The options are the defaults, and counts are lost/sent. A report spans a minute. A *new* one ends now, and an *old* one ended ten minutes ago.

1. **An office that's still losing everything can be told that the loss has `ended`.** `a hq` goes by `a-up core`, with a new 60/60. `b hq` goes by `b-up core`, with an old 3000/10000 and a new 0/10000. `SITE a` gives `trend core lost=60/10060 ended`, and nothing in its `lossy` line shows that the loss is recent. Should `ended` need every one of the suspect's paths to have stopped being bad?
2. **Following `measure` after a fault is mended can blame the wrong link.** `a b` goes by `x y`, and `c d` by `x`. Say that `x` failed and was mended, so `a b` has an old 100/600 and a new 0/400. The trend is `ended`, but the advice is still `measure c d separate`. Once `c d` reports 0/400, the reply has `suspect y paths=1` and `healthy x`, and no longer admits that it could have been either. Should probes from after a loss has ended tell its suspects apart?
3. **A pair with no route can be down without being listed as a loss.** With an old 0/9000 and a new 60/60, its only line is `unjudged a b lost=60/9060 no_route`. If it has a route, it's `lossy`, with `recent=60/60`. The plain tolerance is a settled decision, but should it apply to the recent probes alone too?
4. **Correcting a route doesn't reach past a repeat of it.** Give `a b` the route `wrong` from an hour ago, and again from 30 minutes ago, and then correct the first to `right`. A new 0/1000 gives `healthy wrong` and `unknown right`. For the same reason, a planned change can't be canceled: replacing it with today's route leaves a change that undoes any route given in the meantime. Should there be a command that removes a change?
5. **`SITE` can call a link healthy with no sign that it's in dispute.** `a b`, `c d` and `e f` all go by `x`. The first has a new 0/1000, and the second a new 500/1000. `SITE e` gives just `healthy x`, while `DIAGNOSE` also lists the unexplained loss across it. Should a site see such losses on its links?
6. **A long report is recent as a whole.** A 0/400 on the route `x`, spanning the hour that ended four minutes ago, clears `x`. So a new 500/500 on `x y` is laid on `y` alone, though only about seven of the 400 probes would have been sent in the last five minutes. Should a span be limited to less than an hour?
7. **A help desk can't ask about many sites at once on the largest network.** Of 60 `SITE` commands sent together with one token, 39 got `ERR try_again`, though each reply has just four lines. Should they share one diagnosis?

NOTES.md's open question was tried too. If `x` and `y` are on just the same healthy path, a site that has only `y` gets `healthy y`. That seems to hurt nobody.
