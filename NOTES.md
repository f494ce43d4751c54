# Notes

## Open questions
None.

## Rules that must always hold
1. My route never uses a closed lift or slope, or a slope that's too hard for my group.
2. The stated minute is the latest at which we can leave and catch every lift, queues included, by
   the published times.
3. We're only called cut off if no way home is left from our position, or if today isn't the day of
   our report or our `GO`. README.md gives the one exception, for a way that opened while the
   server's date was wrong.
4. If we have no way home, I'm told at once, and so are the operators. However many requests we've
   queued, a notice or a reply waits for at most one of them.
5. I only get a notice when my own group's route, deadline or trip has changed, or it's overdue.
   Asking `WHO` changes nothing, and causes no notice.
6. Only an operator can close or open anything, and the server never serves with a token under
   16 bytes.
7. A confirmed closure, wait, last departure, position or `GO` isn't forgotten in a crash, and nor
   is any later change to a trip. Nothing that an operator has published is lost in a map edit,
   unless the owner asks for that by name.
8. I never hear of another guide's groups, and no other guide can move or end mine.
9. `WHATIF` names exactly the groups that the update would newly cut off.
10. A last departure later than the map's counts only on the day that it was published.
11. However often one guide signs in, they keep at most 8 connections, and their newest works.
12. Until I report or end a group that has set off, it has a trip that works from where its times
    put it, or the operators are told that it's cut off or overdue.
13. When I'm about to stop a lift, my `WHO` list is either refused or has every group that's
    counting on it, and each line agrees with that group's current notice.
14. What a group has already boarded never changes, even in a crash. If the clock is set back, the
    only promise is that a trip never goes back before its `GO`, or the last update that changed it.
    Rules 3, 12 and 13 then go by where the server takes the group to be, which may be wrong.

## Other rules
- Any group may ride any lift, and any operator may publish about any lift or slope.
- A group may board in the very minute of the last departure.
- A last departure that was saved without its date counts as from another day. A late one
  that has lapsed is still published, so it too can stop a start on an edited map.
- A group keeps its route even if a quicker one opens, but `GROUP` always plans afresh. So does a
  restart, on the map as it then is, for groups that haven't set off.
- A group that hasn't set off is taken to be where it was last reported. Midnight doesn't clear one
  that's cut off, but a report on the new day gets that day's route. One that was reported while the
  server's date was wrong is cut off once that's put right, until it's reported again or that date
  really comes.
- Rides and queues take real minutes, even when the clocks change. In an hour that's repeated, a
  deadline doesn't say which of the two it's in, and leaving in the first is always safe. `WHO` puts
  boardings in the order in which they happen, so 02:50 may then come before 02:10.
- A last departure in an hour that the clocks repeat or skip takes the earlier reading: the first
  time that the clocks show it, or the minute before they skip it.
- A trip that ends after midnight gives the next day's times.
- A subscription outlasts its connection and a restart. Only `DONE` and `DISMISS` end it.
- On an edited map, a trip keeps its way only if each leg ahead has the same name, start and end,
  and those legs take the new map's minutes. A group on a trip whose position or village is no
  longer on the map is cut off, unless it has boarded its last leg.
- A refused start lists all that matches nothing, including what `--forget` named, since none of it
  was dropped. `--forget` does nothing for a name that has nothing to drop.
- A change takes effect once it's saved. A closure that can't be saved is refused, and guides aren't
  told of it. The server doesn't start on a full disk.
- A client that reads slowly skips to each group's latest notice. One that leaves a line unfinished
  for a minute gets `BYE idle`.
- A guide's oldest connection is the one that signed in first. When it's replaced, a request that's
  being saved is finished, and later ones aren't run.
- A replaced connection that's behind with its reading stays open just to deliver its last lines.
  It's closed without them, perhaps in mid-line, once its client has taken nothing for a second.
  At most 8 of a guide's are waited for at once, for rule 11's sake. Any more are just closed.
- A name is one word of up to 64 bytes, and is compared exactly. Each guide names their own groups.
- A guide may have 100 groups, and the server 10,000.
