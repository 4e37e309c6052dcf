# Notes

## Open questions
- **Should `full` also cover a full disk, or short memory?** Rule 11 says "no room", but its ticket defines the lines by the two limits on reports alone, so that's what they go by. A report that the store can't save gets `ERR try_again` and is logged, but readers aren't told.

### Decisions
The owner has settled the questions that SPEC.md left open, as follows.
- **Unhealthy loss** is more than 1% of a path's probes, unless `--tolerance` says otherwise.
- **Clearing or blaming a link takes firm evidence.** The loss has to be under or over the tolerance by `--margin`, so by default it takes 400 probes to clear a link. Clearing also takes a report from the last `--recent` minutes, and the recent probes alone are enough to blame one.
- **Evidence counts for 15 minutes,** or for 1 to 60 if the reader asks.
- **A report that spans a change of route is set aside.** Nobody can tell which probes took which route, so it clears nothing and blames nothing. It goes by the plain tolerance, and is never a path's recent evidence. The same goes for a report with no route.
- **A route has a direction:** A to B says nothing about B to A. A link is just a name, so a team that wants to tell a cable's two directions apart gives it two names. If probes are echoed, the route should list the links of both legs.
- **A repeated route counts toward the pair's 256 changes** for two hours, if it has a new `since`, since it would end a route that's later backdated to before it. So sending routes more often than every 30 s ends in `ERR too_many_changes`, even for a real change.
- **A pair's last withdrawal is kept for ever,** since it ends any route that's later backdated to before it. There's no limit on the number of such pairs.
- **A diagnosis isn't capped,** however many lines it has.
- **All agents share one key, and nothing is encrypted.** Any agent can report for any pair.
- **Reports that are left ahead by a clock that's set back still count,** in every window and as recent, until the clock has passed them.
- **In `SITE`, a `suspect`, `possible` or `trend` line names the whole group,** even if the site has only part of it. `healthy`, `uncleared` and `unknown` name only the site's links, even if another link is on just the same paths.

## Rules that must always hold
1. Links that are used by exactly the same measured paths are always reported together. An inconclusive path never splits a group.
2. A link that no probe crossed is unknown, and never healthy. A link is healthy only if a path across it has good probes and a recent report, and isn't lossy.
3. Each report is judged against the route that was in force when its probes were sent.
4. No loss is hidden: a path that lost more than the tolerance is listed as lossy or inconclusive, and every lossy path crosses a suspect or is listed as unexplained.
5. A link on a healthy path is never blamed, and nor is one that's on no lossy path.
6. A route or a report that was confirmed survives a crash, and a report counts once however often it arrives.
7. Only the team can change a route, and only an agent can add a report.
8. Every link of a saved route is exactly one of suspect, possible, healthy, uncleared and unknown.
9. `SITE` gives each of the site's links the same verdict as `DIAGNOSE`.
10. Every loss that `DIAGNOSE` lists for one of a site's pairs is listed by `SITE` too.
11. Whenever there's no room for a pair's next report, `DIAGNOSE` says so, and so does `SITE` for either end.
12. `CANCEL` removes only the change that it names, and never one that has taken effect.
13. A loss is never called `ended` while one of the suspect's paths has bad recent probes.

## Other rules
- Giving a pair the route that it already has doesn't set any report aside. The same links in another order are a different route.
- Canceling a change doesn't bring back one that it had replaced, with the same `since`.
- Whether a change has taken effect goes by the server's clock. If that's set back to before a change, the change is planned again, and can be canceled.
- If a route changes and later changes back, the probes from both periods are added up as one path.
- A report counts whole if its span ends inside the window, even if it began before. The same goes for being recent.
- Agents' clocks are taken at their word. One that's wrong can put probes on the wrong side of a route change.
- When groups tie, the suspect is the one that comes first, going through the lossy paths by their pairs' names and along each route. When suggestions tie, it's the first pair by name.
- An `unexplained` line has the window's totals, even if only the path's recent probes are bad.
- The unknown links are taken from all the routes that `ROUTES` would list, including past and future ones.
- Two diagnoses are worked out at a time, and each name in the tokens can have two that are being worked out or read. `SITE` counts as a diagnosis. Another waits up to 30 s for each of those, and then gets `ERR try_again`. A client that reads nothing of a reply for a minute is cut off.
- A public address may give 30 wrong tokens, and then one every 2 seconds. Beyond that its `AUTH` gets `ERR try_again`. Tokens of 16 bytes or more aren't limited.
- Old data is removed before the server starts to listen, and then once a minute. Until then it takes up room. That goes by the server's clock, and setting the clock back doesn't bring it back.
