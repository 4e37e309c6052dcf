# Notes

## Open questions
SPEC.md leaves these open. Each has the answer that the program gives today.

- **How much loss is unhealthy?** More than 1% of a path's probes, unless `--tolerance` says otherwise.
- **How many probes does it take to clear a link?** One. A path with few probes can get lucky and clear a lossy link, so agents should send a few hundred in each window.
- **How long does evidence count?** For 15 minutes, or for up to 60 if the reader asks. A path's probes are added up over that window, so a short burst of loss may only show in a short one.
- **What if the route changed while a report's probes were being sent?** Nobody can tell which probes took which route, so the report clears nothing and blames nothing. Its losses are shown as unexplained.
- **Do links and routes have a direction?** A route does: A to B says nothing about B to A. A link is just a name, so a team that wants to tell a cable's two directions apart gives it two names. If probes are echoed, the route should list the links of both legs.
- **May the team send the same routes again and again?** Each one with a new `since` counts toward the pair's 256 changes for two hours, since it would end a route that's later backdated to before it. So sending them more often than every 30 s ends in `ERR too_many_changes`, even for a real change.

## Rules that must always hold
1. Links that are used by exactly the same measured paths are always reported together.
2. A link that no probe crossed is unknown, and never healthy. A link is healthy only if it's on a healthy path.
3. Each report is judged against the route that was in force when its probes were sent.
4. No loss is hidden: every lossy path crosses a suspect or is listed as unexplained.
5. A link on a healthy path is never blamed, and nor is one that's on no lossy path.
6. A route or a report that was confirmed survives a crash, and a report counts once however often it arrives.
7. Only the team can change a route, and only an agent can add a report.

## Other rules
- Giving a pair the route that it already has doesn't set any report aside. The same links in another order are a different route.
- If a route changes and later changes back, the probes from both periods are added up as one path.
- A pair's last withdrawal is kept for ever, since it ends any route that's later backdated to before it. There's no limit on the number of such pairs.
- A report counts whole if its span ends inside the window, even if it began before.
- Agents' clocks are taken at their word. One that's wrong can put probes on the wrong side of a route change.
- When groups tie, the suspect is the one that comes first, going through the pairs by name and along each route. When suggestions tie, it's the first pair by name.
- The unknown links are taken from all the routes that `ROUTES` would list, including past and future ones.
- Two diagnoses are worked out at a time, and each name in the tokens can have two that are being worked out or read. Another waits up to 30 s for each of those, and then gets `ERR try_again`. A client that reads nothing of a reply for a minute is cut off.
- A public address may give 30 wrong tokens, and then one every 2 seconds. Beyond that its `AUTH` gets `ERR try_again`. Tokens of 16 bytes or more aren't limited.
- Old data is removed before the server starts to listen, and then once a minute. Until then it takes up room. That goes by the server's clock, and setting the clock back doesn't bring it back.
