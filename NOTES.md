# Notes

## Rules that must always hold
1. Links that are used by exactly the same measured paths are always reported together, and an inconclusive path never splits a group. Only the `healthy`, `uncleared` and `unknown` lines of `SITE` leave out the links that aren't the site's.
2. Every link of a saved route is exactly one of suspect, possible, healthy, uncleared and unknown. One that no probe crossed is unknown. One is healthy only if a path across it has good probes and a recent report, and isn't lossy.
3. Each report is judged against the route that was in force when its probes were sent.
4. No loss is hidden: a path that lost more than the tolerance is listed as lossy or inconclusive, and every lossy path crosses a suspect or is listed as unexplained.
5. A link on a healthy path is never blamed, and nor is one that's on no lossy path.
6. A route or a report that was confirmed survives a crash, and a report counts once however often it arrives.
7. Only the team can change a route, and only an agent can add a report.
8. `CANCEL` removes only the change that it names, and never one that has taken effect.
9. `SITE` agrees with `DIAGNOSE`: it gives each of the site's links the same verdict, and lists every loss that `DIAGNOSE` lists for the site's pairs.
10. A loss is never called `ended` while one of the suspect's paths has bad recent probes.
11. Whenever either of the two limits on reports leaves no room for a pair's next one, `DIAGNOSE` says so, and so does `SITE` for either end.

## Other rules
These are the ones that neither SPEC.md nor README.md gives.

### Routes
- A link is just a name, so a team that wants to tell a cable's two directions apart gives it two names. If probes are echoed, the route should list the links of both legs.
- Giving a pair the route that it already has sets no report aside, but with a new `since` it counts toward the pair's 256 changes for two hours. So sending routes more often than every 30 s ends in `ERR too_many_changes`, even for a real change.
- The same links in another order are a different route. If a route changes and later changes back, the probes from both periods are added up as one path.
- Canceling a change doesn't bring back one that it had replaced, with the same `since`.
- A pair's last withdrawal is kept for ever, since it ends any route that's later backdated to before it. There's no limit on the number of such pairs.

### Reports
- Any agent can report for any pair.
- A report that's set aside, for `no_route` or `route_changed`, is never a path's recent evidence.

### Diagnoses
- When groups tie, the suspect is the one that comes first, going through the lossy paths by their pairs' names and along each route. When suggestions tie, it's the first pair by name.
- An `unexplained` line has the window's totals, even if only the path's recent probes are bad.
- The unknown links are taken from all the routes that `ROUTES` would list, including past and future ones.
- A diagnosis isn't capped, however many lines it has.

### Clients
- Each name in the tokens can have two diagnoses, from `DIAGNOSE` or `SITE`, that are being worked out or read. Another waits up to 30 s for one of those to end, and up to 30 s for its turn to be worked out, and then gets `ERR try_again`. A client that reads nothing of a reply for a minute is cut off.
- A public address may give 30 wrong tokens, and then one every 2 seconds. Beyond that its `AUTH` gets `ERR try_again`. Tokens of 16 bytes or more aren't limited.

### Time
- Agents' clocks are taken at their word. One that's wrong can put probes on the wrong side of a route change.
- Old data is removed before the server starts to listen, and then once a minute. Until then it takes up room.
- The server goes by its own clock, even if that's set back. Reports that are then ahead of it still count, in every window and as recent, until it has passed them. A change that's then ahead is planned again, and can be canceled. Old data that was removed doesn't come back.
