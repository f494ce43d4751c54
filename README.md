# Last Lift Home

Wind can close a lift and strand skiers in the wrong valley. Last Lift Home is a server that tells
each ski guide the latest minute at which their group can leave for home, and which way to go.

Lift operators publish closures, queues and last departures over TCP, and guides report where their
groups are. A guide hears at once when a group's way or deadline changes, even after it has set off.
Operators are told who is cut off or overdue. Before they close a lift, they can ask who is still
coming to it, and who would be cut off.

## Try it

These commands start the server with no data, on a copy of [example.map](example.map). Its lifts
stop in the afternoon, so the copy is given a time zone in which it's now between 10:00 and 11:00.

    stet build
    offset=$(printf %+d $(( ($(date -u +%k) + 2) % 24 - 12 )))
    sed "s|Europe/Zurich|Etc/GMT$offset|" example.map > tmp/demo.map
    export GUIDES=anna:the-token-of-anna OPERATORS=olga:the-token-of-olga
    tmp/main --listen 127.0.0.1:9000 --map tmp/demo.map --data "$(mktemp -d)"

Run `nc 127.0.0.1 9000` in two more terminals. The guide anna is on the left, the operator olga is
on the right, and `>` marks what they type.

    > LOGIN guide the-token-of-anna                       > LOGIN operator the-token-of-olga
    OK anna                                               OK olga
    > GROUP reds eastdorf westdorf red
    ROUTE reds 16:00 east-chair saddle home-run westdorf
    OK
                                                          > WHO east-chair
                                                          COMING anna reds eastdorf 16:00 route
                                                          OK
                                                          > CLOSE east-chair
    ROUTE reds 14:00 gondola westdorf                     OK
                                                          > WHATIF CLOSE gondola
                                                          WOULD_CUTOFF anna reds eastdorf westdorf red
                                                          OK
    > GO reds
    TRIP reds eastdorf 10:20 gondola westdorf 10:45
    OK

Anna's group, reds, is in eastdorf, lives in westdorf and can ski red slopes. It has to leave by
16:00, on the chair to the saddle and then down the home run. Olga sees that it's counting on the
chair. When she closes that, anna is told to take the gondola by 14:00 instead, and olga learns that
closing the gondola too would strand the group. Then it sets off. The two times in `TRIP` are when
it left and when it will be home, so those alone will follow your clock.

## What's proved, and what's only tested

The compiler proves these for every map and every day, including one on which the clocks change.
[Where the proofs stop](#where-the-proofs-stop) gives their limits.

- A route never uses anything that's closed or too hard for the group. Leaving at the stated minute,
  or earlier, catches every lift by the published times, and no way home starts later. An update
  leaves a route alone if it still works from the latest start.
- A group that isn't home and hasn't set off is called cut off just when it has no way home left,
  wasn't reported today, or has a position or a village that's off the map.
- A group that has set off has a trip that works, or else operators have a notice that it's cut off
  or overdue. On the day of its `GO`, it's cut off only if no way home is left. No update or restart
  lets it jump a queue, or changes what it has already boarded.
- Each time that a connection looks for news, it gets a notice about just the groups whose line has
  changed. Whatever it's sent is handed to the network before its next request is run.
- `WHATIF` names exactly the groups that an update would newly cut off. A `WHO` list has exactly the
  boardings that are still ahead, in order, unless there are over 200,000. Closing that lift then
  wouldn't spoil the route or the trip of any group that's missing from an operator's list.
- Only an operator can publish, ask `WHATIF` or end someone else's group. A guide reports, sets
  off and hears of only their own groups, though a refusal may show that the server is full.
- A valid change is accepted, and is confirmed only once it's saved. An update changes just what it
  names, and a late last departure counts only on its own day. Nothing that's published is lost in
  a map edit without `--forget`.
- The server's list of a guide's connections never has more than 8, and a ninth takes off just the
  oldest. Nor does it list more than 8 replaced ones that may finish sending.

These are only tested, mostly by running the whole server on a simulated network, disk and clock.
src/scenes/random_days.tests also compares it with a model that shares no code with the program.

- Requests are parsed and lines are worded correctly. That includes every name and time, a `WHO`
  reply's one line for each boarding, and whether a guide is sent `TRIP`, `CUTOFF` or `OVERDUE`.
- Notices go out at once, even when requests race or are queued, or another client stops reading.
  `GROUP` and `GO` have their group's notice sent again.
- The planner always finishes with an answer, and a new route is the quickest from its start. A trip
  keeps its way while that works, a new way is the quickest, and a longer wait doesn't delay a
  queuing group that still has its way.
- The real connections keep in step with the list. A replaced one gets its replies and
  `BYE replaced`, and is closed even if it has stopped reading.
- Signing in needs the right token, and the server starts only if every token has 16 bytes.
- A guide is sent the very same bytes whether or not another guide has groups.
- The clock arithmetic agrees with the time zone.
- A confirmed closure, wait, last departure, position, `GO` or change to a trip survives a crash, a
  power failure and a bad disk.

## Running it for a resort

    tmp/main --listen HOST:PORT --map FILE [--data DIR] [--forget NAME]...

`GUIDES` and `OPERATORS` hold `name:token` pairs, separated by commas. With a token under 16 bytes,
the server names the setting, changes nothing and exits with 2. Make real tokens from 16 random
bytes, and put a TLS proxy in front if clients come over an open network. The limit on wrong tokens
is the library's, and isn't tested here. It doesn't apply to guesses of 16 bytes or more, or to
local or private addresses such as a proxy's. So only the tokens' randomness stops guessing.

What clients send is saved in the folder `data`, or the one that `--data` names. **A start with no
data has every lift open,** and no groups, and only logs a warning. That happens if it's run from
the wrong folder, or a disk isn't mounted. So after the first start, set `DATA_THERE=1`, and the
server exits with 2 if its data is missing.

### The map

A map is a text file with one item on each line, and `#` begins a comment.

    zone Europe/Zurich
    village westdorf
    place saddle
    #     name        from      to        minutes  last   level
    lift  west-chair  westdorf  saddle    10       16:30
    slope home-run    saddle    westdorf  20       16:45  blue

It has one time zone. A village is a place that can be a group's home, and each place has to be
listed before it's used. Each lift or slope takes 1 to 1439 minutes and has a last departure, and a
slope is `green`, `blue`, `red` or `black`. A lift that runs both ways, or a slope with several
sections, has a line for each such *leg*, all with one name and each with its own start. A lift and
a slope can't share a name.

The timetable has two limits. Lifts don't run past midnight, so a last departure of 00:30 means that
morning. And they have no opening times, so one that isn't running yet has to be closed.

To edit the map, restart the server. What operators have published goes by the name of a lift or a
slope, and for a time also by the leg's start. If a closure, a wait above zero or a published last
departure matches nothing on the new map, the server lists each one, changes nothing and exits
with 2. Either mend the map, or start once with `--forget NAME` for each name that's listed.
That drops for good what was published under that name and matches nothing, and keeps the rest.
**A renamed lift is then open until it's closed again,** and has the map's times. The server can't
notice a rename that leaves the old name on the map. If only one leg of a closed lift is renamed, or
two lifts swap names, it starts as usual, and the renamed leg is open.

## The protocol

A request is a line of words, up to 1,024 bytes. Its reply ends with `OK` or `ERR word explanation`,
and any notices that are due come before that. A client may send many requests without waiting, and
they don't hold back its notices or its earlier replies. Times are `HH:MM` in the map's zone.

| Who | Request | What it does |
|-|-|-|
| anyone | `LOGIN guide TOKEN`, `LOGIN operator TOKEN` | Has to come first. Sends the current notices. |
| both | `PING` | Checks the connection. |
| both | `STATUS name` | Sends `LEG name from to open\|closed wait N last HH:MM` for each leg. |
| both | `WHO name` | Sends `COMING guide group from HH:MM trip\|route` for each boarding that's still ahead on a leg of that name. A guide gets only their own groups. Changes nothing. |
| guide | `GROUP group position home level` | Subscribes a group, or moves it and ends its trip, and sends its notice. The level is `green`, `blue`, `red` or `black`. |
| guide | `GO group` | Sets a group off now, by a way that gets home soonest, and sends its notice. If it has set off already, only sends the notice. Otherwise it needs a `ROUTE`, or gets `ERR no_route`. |
| guide | `DONE group` | Ends a subscription. |
| operator | `CLOSE name`, `OPEN name` | Closes or opens all of a lift or a slope. |
| operator | `WAIT name minutes [from]` | Sets the queue, on every leg or on the one that leaves `from`. |
| operator | `LAST name HH:MM [from]` | Sets the last departure, likewise. It applies as given today. On any other day, the earlier of it and the map's time applies. |
| operator | `WHATIF` and one of those four | Sends `WOULD_CUTOFF guide group position home level` for each group that it would newly cut off. Changes nothing. |
| operator | `DISMISS guide group` | Ends a subscription, as after a rescue. |

| To | Notice | What it means |
|-|-|-|
| guide | `ROUTE group HH:MM leg place …` | Leave by that minute, and take each leg to the place after it. |
| guide | `TRIP group place HH:MM leg place HH:MM …` | Where and when the group set off, and then each leg, its end and when it gets there. |
| guide | `OVERDUE group` | The group should be home by now, and hasn't been reported. |
| guide | `CUTOFF group` | There's no way home, or the route's last minute has ended. |
| guide | `HOME group`, `GONE group` | The group is in its village, or its subscription has ended. |
| operator | `CUTOFF guide group position home level` | That group has no way home. |
| operator | `OVERDUE guide group place HH:MM leg place HH:MM …` | That group is overdue from that trip. |
| operator | `CLEAR guide group`, `GONE guide group` | A cut-off or overdue group has a route or a trip or is home, or its subscription has ended. |

Closures and waits stand until they're changed. Only a new `LAST` renews a leg's late time, and
`WHATIF LAST` previews one that's published today. **A `LAST` can be replaced but not withdrawn.**
It still applies if the map's time for that leg gets later, so publish the new time too.

In a `COMING` line, `from` is the leg's start, and the time is the minute of boarding, after the
queue. A group with a `TRIP` is listed by its times, until that minute has ended. One with a `ROUTE`
is listed as if it left at the stated minute, and one that's home, cut off or overdue isn't listed.
The earliest comes first, and ties go by the guide's name and then the group's, in byte order.
A list of over 200,000 lines gets `ERR too_many_lines` and no `COMING` line, and the connection
stays open. Only the lines that the asker would get count.

After `ERR not_saved` or `ERR unsure`, send the request again. A change may also fail for its size,
or for lack of memory, when the connection may be reset with no reply. The server hangs up after a
failed `LOGIN`, after a line that isn't a command, and after `BYE reason`.

A guide may have 8 signed-in connections. A ninth signs in as usual, and that guide's oldest is
closed. If it's reading, it first gets the reply to each request that was run, and `BYE replaced`.
Only a request that was then being saved may go unanswered. Subscriptions are untouched, and
operators have no such limit. [NOTES.md](NOTES.md) has the finer rules.

## On the way home

After `GO`, a group is taken to keep to its times. **One that falls behind has to be reported
again,** with `GROUP`, and can then `GO` again. It joins each queue in the minute that it gets
there, and has boarded once its boarding minute has ended. It finishes a leg that it has boarded,
even if that then closes. Its position, which operators are given, is the end of the leg that it's
riding, or else where it's standing.

After each update or restart:

- It keeps its way while that still gets it home, and later times follow any new waits. A `WAIT`
  can bring a queuing group's boarding forward, to that of one that joins now, but never delays it.
- Otherwise it gets the quickest way from its position, for which it may stay in its queue or leave.
- If there's none, it's cut off, and waits at its position, in no queue, until a way opens.

`TRIP` always lists the whole trip, and is sent when that line changes. Only a report makes a group
home. More than 10 minutes after its time home it's overdue, and updates no longer affect it. On any
other day than that of its `GO`, a group stays cut off if it was, and is otherwise overdue.

**After the server's clock is set back, `WHO` and the alarms can be wrong for a group on its way,
until it's reported again.** The server can't know which time was right. A trip never goes back
before its `GO`, or the last update that changed it, but a later boarding may be undone.

If the server's clock goes back into a trip, the updates that it missed aren't applied at once. A
group whose trip they would have changed stays overdue, and one for which they opened a way stays
cut off, until the next update, restart or report.

## Where the proofs stop

The claims use the terms in src/skiing.stet, src/state/terms.stet and the files src/*_terms.stet.

- They cover calls that return, and trust the store's tables, index and log. Saving a valid change,
  even a closure, may still fail for lack of disk or memory, or because it's too large.
- They begin at a request that has been parsed and a map that has been read, and don't cover what a
  line says. That the map's names and legs are consistent is checked on loading.
- They take the day, the minute and the day's clock change as src/minutes.stet gives them.
- They take a group to be where its times put it, and allow for all that's said above about a clock
  that's set back. In particular, a way that opened while the server's date was wrong isn't noticed
  until the next update.
- They don't follow the few lines that join the parts: that `main` checks the map and plans before
  it serves, that `save` hands its change to `State.apply`, that all of them get the same map and
  the current time, and that a connection wakes up and sends its notices and its reply.

## Size

test/run.stet puts 10,000 groups on a map of 3,000 legs. On a four-core machine, an update that
changed nobody's plan took about 60 ms, one that rerouted 9,500 groups took about 0.4 s, and the
server used about 50 MB. With all of them on their way, giving 9,500 a new trip took about 0.9 s,
and it used about 75 MB. The store refuses a change of over 64 MiB, and an update saves every trip
that it changes, which came to about 4 MB there.

A `WHO` reply is built whole, while other requests wait. One of 95,000 lines took about 0.1 s.
Tried by hand with 64-byte names, the longest held them up for about 0.2 s and took 80 MB, and
refusing ten million lines took 0.03 s.
