# Last Lift Home

A ski resort broker that turns lift and slope closures into notices for the groups whose way home,
or time to leave, has changed. Operators publish closures, queues and last departures over TCP.
Guides say where their groups are, and are told the latest minute to leave and the way to go.
A group that sets off is followed on its way home. Operators are told who is cut off or overdue, and
can ask who is still coming to a lift, and who would be cut off, before they close it.

## Running it

    stet build
    export GUIDES=anna:the-token-of-anna OPERATORS=olga:the-token-of-olga
    tmp/main --listen 127.0.0.1:9000 --map example.map

`GUIDES` and `OPERATORS` hold `name:token` pairs, separated by commas. With a token under 16 bytes,
the server names the setting, changes nothing and exits with 2. Make real tokens from 16 random
bytes, and put a TLS proxy in front if clients come over an open network.
[example.map](example.map) shows how to describe a resort. A lift that runs both ways, or a slope
with several sections, has a line for each such *leg*, all with one name. A lift and a slope
can't share a name. What clients send is saved in the folder `data`, or the one that `--data` names.

**A start with no data has every lift open,** and no groups, and only logs a warning. That happens
if it's run from the wrong folder, or a disk isn't mounted. So after the first start, set
`DATA_THERE=1`, and the server exits with 2 if its data is missing.

To edit the map, restart the server. What operators have published goes by the name of a lift or a
slope, and for a time also by the leg's start. If a closure, a wait above zero or a published last
departure matches nothing on the new map, the server lists each one, changes nothing and exits
with 2. Either mend the map, or start once with `--forget NAME` for each name that's listed.
That drops for good what was published under that name and matches nothing, and keeps the rest.
**A renamed lift is then open until it's closed again,** and has the map's times. The server can't
notice a rename that leaves the old name on the map. If only one leg of a closed lift is renamed, or
two lifts swap names, it starts as usual, and the renamed leg is open.

The timetable has two limits. Lifts don't run past midnight, so a last departure of 00:30 means that
morning. And they have no opening times, so one that isn't running yet has to be closed.

Connect with `nc 127.0.0.1 9000`. Here is a guide on the left and an operator on the right, before
14:00 in the resort. `>` marks what they type.

    > LOGIN guide the-token-of-anna                         > LOGIN operator the-token-of-olga
    OK anna                                                 OK olga
    > GROUP reds eastdorf westdorf red
    ROUTE reds 16:00 east-chair saddle home-run westdorf
    OK
                                                            > CLOSE east-chair
    ROUTE reds 14:00 gondola westdorf                       OK
                                                            > WHATIF CLOSE gondola
                                                            WOULD_CUTOFF anna reds eastdorf westdorf red
                                                            OK
                                                            > CLOSE gondola
    CUTOFF reds                                             CUTOFF anna reds eastdorf westdorf red
                                                            OK

## The protocol

A request is a line of words, up to 1,024 bytes. Its reply ends with `OK` or `ERR word explanation`,
and any notices that are due come before that. A client may send many requests without waiting, and
they don't hold back its notices or its earlier replies. Times are `HH:MM` in the map's zone.

| Who | Request | What it does |
|-|-|-|
| anyone | `LOGIN guide TOKEN`, `LOGIN operator TOKEN` | Has to come first. Sends the current notices. |
| both | `PING` | Checks the connection. |
| both | `STATUS name` | Sends `LEG name from to open\|closed wait N last HH:MM` for each leg. |
| both | `WHO name` | Sends `COMING guide group from HH:MM trip\|route` for each boarding that's still ahead on a leg of that name. A guide gets only their own groups. Changes nothing. |
| guide | `GROUP group position home level` | Subscribes a group, or moves it and ends its trip, and sends its notice. The level is `green`, `blue`, `red` or `black`. |
| guide | `GO group` | Sets a group off now, by a way that gets home soonest, and sends its notice. If it has set off already, only sends the notice. Otherwise it needs a `ROUTE`, or gets `ERR no_route`. |
| guide | `DONE group` | Ends a subscription. |
| operator | `CLOSE name`, `OPEN name` | Closes or opens all of a lift or a slope. |
| operator | `WAIT name minutes [from]` | Sets the queue, on every leg or on the one that leaves `from`. |
| operator | `LAST name HH:MM [from]` | Sets the last departure, likewise. It applies as given today. On any other day, the earlier of it and the map's time applies. |
| operator | `WHATIF` and one of those four | Sends `WOULD_CUTOFF guide group position home level` for each group that it would newly cut off. Changes nothing. |
| operator | `DISMISS guide group` | Ends a subscription, as after a rescue. |

| To | Notice | What it means |
|-|-|-|
| guide | `ROUTE group HH:MM leg place …` | Leave by that minute, and take each leg to the place after it. |
| guide | `TRIP group place HH:MM leg place HH:MM …` | Where and when the group set off, and then each leg, its end and when it gets there. |
| guide | `OVERDUE group` | The group should be home by now, and hasn't been reported. |
| guide | `CUTOFF group` | There's no way home, or it's now too late for it. |
| guide | `HOME group`, `GONE group` | The group is in its village, or its subscription has ended. |
| operator | `CUTOFF guide group position home level` | That group has no way home. |
| operator | `OVERDUE guide group place HH:MM leg place HH:MM …` | That group is overdue from that trip. |
| operator | `CLEAR guide group`, `GONE guide group` | A cut-off or overdue group has a route or a trip or is home, or its subscription has ended. |

Closures and waits stand until they're changed. Only a new `LAST` renews a leg's late time, and
`WHATIF LAST` previews one that's published today. **A `LAST` can be replaced but not withdrawn.**
It still applies if the map's time for that leg gets later, so publish the new time too.

In a `COMING` line, `from` is the leg's start, and the time is the minute of boarding, after the
queue. A group with a `TRIP` is listed by its times, until that minute has ended. One with a `ROUTE`
is listed as if it left at the stated minute, and one that's home, cut off or overdue isn't listed.
The earliest comes first, and ties go by the guide's name and then the group's, in byte order.
A list of over 200,000 lines gets `ERR too_many_lines` and no `COMING` line, and the connection
stays open. Only the lines that the asker would get count.

After `ERR not_saved` or `ERR unsure`, send the request again. A change may also fail for its size,
or for lack of memory, when the connection may be reset with no reply. The server hangs up after a
failed `LOGIN`, after a line that isn't a command, and after `BYE reason`.

A guide may have 8 signed-in connections. A ninth signs in as usual, and that guide's oldest is
closed. If it's reading, it first gets the reply to each request that was run, and `BYE replaced`.
Only a request that was then being saved may go unanswered. Subscriptions are untouched, and
operators have no such limit. [NOTES.md](NOTES.md) has the finer rules.

## On the way home

After `GO`, a group is taken to keep to its times. **One that falls behind has to be reported
again,** with `GROUP`, and can then `GO` again. It joins each queue in the minute that it gets
there, and has boarded once its boarding minute has ended. It finishes a leg that it has boarded,
even if that then closes. Its position, which operators are given, is the end of the leg that it's
riding, or else where it's standing.

After each update or restart:

- It keeps its way while that still gets it home, and later times follow any new waits. A `WAIT`
  can bring a queuing group's boarding forward, to that of one that joins now, but never delays it.
- Otherwise it gets the quickest way from its position, for which it may stay in its queue or leave.
- If there's none, it's cut off, and waits at its position, in no queue, until a way opens.

`TRIP` always lists the whole trip, and is sent when that line changes. Only a report makes a group
home. More than 10 minutes after its time home it's overdue, and updates no longer affect it. On any
other day than that of its `GO`, a group stays cut off if it was, and is otherwise overdue.

**After the server's clock is set back, `WHO` and the alarms can be wrong for a group on its way,
until it's reported again.** The server can't know which time was right. A trip never goes back
before its `GO`, or the last update that changed it, but a later boarding may be undone.

If the server's clock goes back into a trip, the updates that it missed aren't applied at once. A
group whose trip they would have changed stays overdue, and one for which they opened a way stays
cut off, until the next update, restart or report.

## What's proved

The claims use the terms in src/skiing.stet, src/trip_terms.stet, src/boarding_terms.stet and
src/state/terms.stet.

**Plans** (src/planner.stet), on any day, including one on which the clocks change:

- A route never uses anything closed, or a slope above the group's level.
- Leaving at the stated minute, or earlier, gets the group through every queue by that leg's last
  departure, and ends in its village.
- No way home starts later, and the planner finds no route only if there's none at any minute of
  the day.
- A group's earlier route is kept if it still works from the latest start.

**Trips** (src/trips.stet and src/state.stet):

- `GO` begins a trip at the group's reported position, in that minute, and never a cut-off one.
  A second `GO` leaves it as it is, and a report or an ending removes it.
- At any time, a group that has set off is cut off, is overdue, or has a trip that works: each leg
  that it has yet to board is open and easy enough, its times agree with the published waits and
  last departures, and the last ends at home. An update or a restart lets it jump no queue.
- On the day of its `GO`, it's cut off only if no way home is left from its position, even by
  staying in its queue. But a way that opened while the server's date was wrong isn't noticed until
  the next update.
- No update or restart changes where and when it set off, or what it has already boarded. That goes
  by the clock, but never by a minute before its `GO` or the last update that changed its trip.
- A group that isn't cut off is overdue once it's more than 10 minutes past its time home, and on
  any other day than that of its `GO`. No update or restart changes its trip then.
- It's overdue at no other time, unless it missed an update or a restart while it was overdue, and
  the clock was then set back.

**What's stored** (src/state.stet):

- An update changes just what it names, on just the legs that it names, and the planner is given
  the map's legs with exactly what has been published, as it applies on the day of the report.
- A last departure that's later than the map's applies only on the day that it was published. One
  that's earlier applies on every day, and no other update renews either.
- A start succeeds only if every closure, wait above zero and published last departure then matches
  the map. It only drops what matches nothing and was named with `--forget`. This check refuses a
  start only if something else matches nothing, and then nothing is changed.
- A report is planned from its own position, village and level. Reporting, setting off or ending a
  group changes no other group, and nothing that's published.
- After startup and after every change, each group that hasn't set off has a plan that's safe, in
  time and as late as possible, by what's then published. An update leaves alone each plan for which
  that's still true.
- A valid change is accepted. An update is refused only if it names no leg, a report only if it's
  off the map or over a quota, `DONE` or `DISMISS` only if there's no such group, and `GO` only if
  there's no such group with a route or a trip. Saving it may still fail, for lack of disk or
  memory, or because it's too large (see Size, below). That goes for a closure too.
- A group's report and its plan come and go together, a new group never exceeds a quota, and no
  change both publishes and alters a subscription. These are also checked as each change is saved.

**Who is told what** (src/notices.stet and src/state.stet):

- A route is advised on the day of its report, up to and including its last minute. It works if the
  group sets off in any minute in which it's advised.
- A group that isn't home and hasn't set off is called cut off, to its guide and to operators, just
  when it has no way home left or its report isn't dated today. So is one whose position or village
  is off the map.
- Operators have a notice about a group that has set off just when it's cut off or overdue.
- `WHATIF` names exactly the groups that aren't cut off now, and would be after that update, each
  with its position.
- Each time that a connection looks for news, it gets a notice about each group whose line has
  changed, and about no other.
- A guide's notices are about their own groups alone. The reason for refusing a `GROUP`, a `GO`
  or a `DONE` says nothing of other guides' groups, except that the server is full.

**Who is coming** (src/boardings.stet, src/state.stet and src/talk.stet):

- A list is refused just when it would have over 200,000 of the asker's boardings.
- Otherwise, an operator's has every boarding of that name that's still ahead on a group's trip or
  route, with its place and minute, and no other. A guide's has just those of their own groups.
  They're in order of time, guide and group. That the reply has exactly one line for each, in that
  order, or else just the `ERR`, is only tested.
- A group with a `TRIP` or a `ROUTE` that isn't on an operator's list would still get home by it, at
  the same times, if that lift or slope were closed in that minute.
- The list is for the same state and minute as the notices that are sent before it.
- Either role may ask about any name on the map. Asking saves nothing, and has no notice sent again.

**Who may do what** (src/talk.stet and src/main.stet):

- Only an operator can publish, ask `WHATIF`, or end someone else's group. A guide reports and sets
  off only their own groups. A connection's requests and notices are those of the user who signed
  in on it.
- A guide's `GROUP`, `GO` and `DONE`, and an operator's updates, `WHATIF` and `DISMISS`, are never
  refused because of who is asking.
- A request succeeds only after the change that it asks for has been saved, and no other code can
  ask for a change.

**Connections** (src/seats.stet and src/talk.stet):

- Whatever has been sent on a connection is handed to the network before its next request is run.
- The list of a guide's connections never has more than 8. A sign-in adds the newest, and takes off
  just that guide's oldest, and only if there were 8. An ending takes off only that connection.
  The list of a guide's replaced connections that may finish sending never has more than 8 either.
  Keeping the real connections in step with the lists is only tested.

### Where the proofs stop

- They cover calls that return, and trust the store's tables, index and log.
- They begin at a request that has been parsed and a map that has been read. That the map's index
  of names matches its places, that each leg starts at one, and that no lift shares a name with a
  slope, is checked on loading.
- They take the day, the minute and the day's clock change as src/minutes.stet gives them.
- They don't cover what a line says. Its names and times are only tested, and so is whether the
  guide of a group that has set off is sent `TRIP`, `CUTOFF` or `OVERDUE`.
- They take a group to be where its times put it. After the clock is set back, it may really be
  further on or further behind (see On the way home).
- They don't follow the few lines that join the parts: that `main` checks the map and plans before
  it serves, that `save` hands its change to `State.apply`, that all of them get the same map and
  the current time, and that a connection wakes up and sends its notices and its reply.

## What's only tested

- Parsing, wording and the joins between the parts. src/scenes/random_days.tests runs the whole server on
  random maps, with two guides, updates, previews, `WHO`, moving groups, trips, new days, clock
  changes, clocks set back, power failures, map edits and `--forget`. It compares what each client
  gets, and what a refused start lists, with a model that shares no code with the program.
- That a trip keeps its way while that works, that a new way is the quickest, and that a longer wait
  doesn't delay a queuing group that still has its way. All are compared with that model.
- That a replaced connection is sent its replies and `BYE replaced`, even when it's behind with its
  reading or sign-ins race, that it's closed even if it has stopped reading, and that one that has
  ended doesn't count. In test/sign_ins.stet, a guide signs in 400 times with room for 160
  connections, and an operator can still close a lift.
- That the planner always finishes with an answer, and that a new route is the quickest from its
  start. Both are compared with models that try every way.
- That notices go at once, even when requests race or are queued, or another client stops reading,
  and that `GROUP` and `GO` have their group's notice sent again.
- That a guide is sent the very same bytes whether or not another guide has groups.
- That the clock arithmetic agrees with the time zone, for each minute of days with a change in six
  zones.
- That the server starts only if every token has 16 bytes.
- Signing in, and that a confirmed closure, wait, last departure, position, `GO` or change to a trip
  survives a crash, a power failure and a bad disk.
- Size. test/run.stet puts 10,000 groups on a map of 3,000 legs. On a four-core machine, an update
  that changed nobody's plan took about 60 ms, one that rerouted 9,500 groups took about 0.4 s, and
  the server used about 50 MB. With all of them on their way, giving 9,500 a new trip took about
  0.9 s, and it used about 75 MB. The store refuses a change of over 64 MiB, and an update saves
  every trip that it changes, which came to about 4 MB there. A `WHO` of 95,000 lines took about
  0.1 s. test/long_lists.stet asks for 200,000 lines and for one more, and checks that refusing ten
  million takes no longer than answering with 200,000.

A `WHO` reply is built whole, while other requests wait. Tried by hand with 64-byte names, the
longest held them up for about 0.2 s and took 80 MB, and refusing ten million lines took 0.03 s.

The limit on wrong tokens is the library's, and isn't tested here. It doesn't apply to guesses of
16 bytes or more, or to local or private addresses such as a proxy's. So only the tokens' randomness
stops guessing.
