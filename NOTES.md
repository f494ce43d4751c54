# Notes

## Open questions
None.

## Rules that must always hold
1. My route never uses a closed lift or slope, or a slope that's too hard for my group.
2. If we leave at the stated minute, we catch every lift, queues included, by the published times.
3. The stated minute is the latest that works, and we're only called cut off if no way home is left,
   or we haven't been reported today.
4. If we have no way home, I'm told at once, and so are the operators, however many requests we've
   queued.
5. I only get a notice when my own group's route, deadline or trip has changed, or it's overdue.
6. Only an operator can close or open anything, and a confirmed closure, wait, last departure,
   position or `GO` isn't forgotten in a crash. Nor is any later change to a trip.
7. I never hear of another guide's groups, and no other guide can move or end mine.
8. `WHATIF` names exactly the groups that the update would newly cut off.
9. Nothing that an operator has published is lost in a map edit, unless the owner asks for that by
   name.
10. A last departure later than the map's counts only on the day that it was published.
11. However often one guide signs in, they keep at most 8 connections, and their newest works.
12. Until I report or end a group that has set off, it has a trip that works from where its times
    put it, or the operators are told that it's cut off or overdue.
13. On the day that it set off, it's only called cut off if no way home is left from its position.
    README.md gives the one exception, for a way that opened while the server's date was wrong.
14. What it has already boarded never changes, even in a crash. If the clock is set back, the only
    promise is that a trip never goes back before its `GO`, or the last update that changed it.
    Rules 12, 13 and 15 then go by where the server takes the group to be, which may be wrong.
15. When I'm about to stop a lift, no group that's counting on it is missing from my `WHO` list.
16. Each line of that list agrees with that group's current notice.
17. Asking `WHO` changes nothing, and causes no notice.
18. The server never serves with a token under 16 bytes.
19. My `WHO` list is either complete or refused.

## Other rules
- Slopes have a last departure and may have a wait, as lifts do. Any group may ride any lift.
- A group has to be through the queue by the last departure. Boarding in that minute itself counts.
- Operators get both `WHATIF` before a closure and `CUTOFF` after it, and any of them may publish
  about any lift or slope.
- A last departure that was saved without its date counts as from another day. A late one
  that has lapsed is still published, so it too can stop a start on an edited map.
- A new route is the quickest of those with the latest start. The group keeps it while it works
  from the latest start, even if a quicker one opens. `GROUP` always plans afresh.
- A group that hasn't set off is taken to be where it was last reported, and is cut off when its
  last minute ends.
- A route is for the day of the group's last report, and on any other day the group is cut off.
  So midnight doesn't clear a stranded group, but a report on the new day gets that day's route.
  A group that was reported while the server's date was wrong is likewise cut off once that's put
  right, until it's reported again or that date really comes.
- Rides and queues take real minutes, even when the clocks change. In an hour that's repeated, a
  deadline doesn't say which of the two it's in, and leaving in the first is always safe.
- A last departure in an hour that the clocks repeat or skip takes the earlier reading: the first
  time that the clocks show it, or the minute before they skip it.
- A subscription outlasts its connection and a restart. Only `DONE` and `DISMISS` end it.
- A restart plans afresh for groups that haven't set off, on the map as it then is. A group whose
  position or village is no longer on the map is cut off, unless it has boarded its trip's last leg.
- On an edited map, a trip keeps its way only if each leg ahead has the same name, start and end.
  Those legs take the new map's minutes.
- A group is in a queue from the very minute in which it gets there, or sets off. So a longer `WAIT`
  in that minute doesn't delay it.
- A group that's cut off loses its place in the queue, even if the lift reopens a minute later.
- A trip that ends after midnight gives the next day's times, and is overdue from midnight.
- `WHO` puts boardings in the order in which they happen, so in an hour that the clocks repeat,
  02:50 may come before 02:10.
- A refused start lists all that matches nothing, including what `--forget` named, since none of it
  was dropped. `--forget` does nothing for a name that has nothing to drop.
- A change takes effect once it's saved. A closure that can't be saved is refused, and guides aren't
  told of it. The server doesn't start on a full disk.
- A notice or a reply waits for at most one of its connection's requests, and never for those that
  are queued behind that one.
- A client that reads slowly skips to each group's latest notice. One that leaves a line unfinished
  for a minute gets `BYE idle`.
- A guide's oldest connection is the one that signed in first. When it's replaced, it gets the reply
  to each request that was run, and then `BYE replaced`. One that's being saved is finished but not
  answered, and later ones aren't run.
- A replaced connection that's behind with its reading stays open just to deliver those lines. It's
  closed without them, perhaps in mid-line, once its system has taken nothing for a second. For
  rule 11's sake, it isn't waited for at all if 8 more of that guide's are still being closed.
- A name is one word of up to 64 bytes, and is compared exactly. Each guide names their own groups.
- A guide may have 100 groups, and the server 10,000.
