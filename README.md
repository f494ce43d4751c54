# Last Lift Home

A ski resort broker that turns lift and slope closures into notices for the groups whose way home,
or time to leave, has changed. Operators publish closures, queues and last departures over TCP.
Guides say where their groups are, and are told the latest minute to leave and the way to go.
Operators are told who is cut off, and can ask who would be before they close something.

## Running it

    stet build
    export GUIDES=anna:the-token-of-anna OPERATORS=olga:the-token-of-olga
    tmp/main --listen 127.0.0.1:9000 --map example.map

`GUIDES` and `OPERATORS` hold `name:token` pairs, separated by commas. Make real tokens from 16
random bytes, and put a TLS proxy in front if clients come over an open network.
[example.map](example.map) shows how to describe a resort. A lift that runs both ways, or a slope
with several sections, has a line for each such *leg*, all with one name. What clients send is
saved in the folder `data`, or the one that `--data` names.

Connect with `nc 127.0.0.1 9000`. Here is a guide on the left and an operator on the right, before
14:00 in the resort. `>` marks what they type.

    > LOGIN guide the-token-of-anna                         > LOGIN operator the-token-of-olga
    OK anna                                                 OK olga
    > GROUP reds eastdorf westdorf red
    ROUTE reds 16:00 east-chair saddle home-run westdorf
    OK
                                                            > CLOSE east-chair
    ROUTE reds 14:00 gondola westdorf                       OK
                                                            > WHATIF CLOSE gondola
                                                            WOULD_CUTOFF anna reds eastdorf westdorf red
                                                            OK
                                                            > CLOSE gondola
    CUTOFF reds                                             CUTOFF anna reds eastdorf westdorf red
                                                            OK

## The protocol

A request is a line of words, up to 1,024 bytes. Its reply ends with `OK` or `ERR word explanation`,
and any notices that are due come before that. Times are `HH:MM` in the map's zone.

| Who | Request | What it does |
|-|-|-|
| anyone | `LOGIN guide TOKEN`, `LOGIN operator TOKEN` | Has to come first. Sends the current notices. |
| both | `PING` | Checks the connection. |
| both | `STATUS name` | Sends `LEG name from to open\|closed wait N last HH:MM` for each leg. |
| guide | `GROUP group position home level` | Subscribes a group, or moves it, and sends its notice. The level is `green`, `blue`, `red` or `black`. |
| guide | `DONE group` | Ends a subscription. |
| operator | `CLOSE name`, `OPEN name` | Closes or opens all of a lift or a slope. |
| operator | `WAIT name minutes [from]` | Sets the queue, on every leg or on the one that leaves `from`. |
| operator | `LAST name HH:MM [from]` | Sets the last departure, likewise. |
| operator | `WHATIF` and one of those four | Sends `WOULD_CUTOFF guide group position home level` for each group that it would newly cut off. Changes nothing. |
| operator | `DISMISS guide group` | Ends a subscription, as after a rescue. |

| To | Notice | What it means |
|-|-|-|
| guide | `ROUTE group HH:MM leg place …` | Leave by that minute, and take each leg to the place after it. |
| guide | `CUTOFF group` | There's no way home, or it's now too late for it. |
| guide | `HOME group`, `GONE group` | The group is in its village, or its subscription has ended. |
| operator | `CUTOFF guide group position home level` | That group has no way home. |
| operator | `CLEAR guide group`, `GONE guide group` | A cut-off group has a route or is home, or its subscription has ended. |

After `ERR not_saved` or `ERR unsure`, send the request again. The server
hangs up after a failed `LOGIN`, after a line that isn't a command, and after `BYE reason`.
[NOTES.md](NOTES.md) has the finer rules, and the questions that the spec leaves open.

## What's proved

These hold for every plan that the planner returns, on the lifts and slopes that it's given
(src/planner.stet, in the terms of src/skiing.stet):

- A route never uses anything closed, or a slope above the group's level.
- Leaving at the stated minute, or earlier, gets the group through every queue by that leg's last
  departure, and ends in its village.
- No way home starts later, and the planner finds no route only if there's none at any minute of
  the day.
- When it's given a group's earlier route, it keeps that route if it works from the latest start.

Three smaller things are proved too. A closure covers every leg of that name. A plan's route is
advised up to and including its last minute, and not after. A request publishes only if its user is
an operator.

## What's only tested

- That the planner always finishes with an answer, and that a new route is the quickest from its
  start. Both are compared with a model that tries every way.
- That the planner is given the published times and the reported positions, that every change
  updates the plans, and that notices spell them out correctly.
- That notices go at once, to the right people, and only when something has changed.
- Signing in, and that a confirmed closure survives a crash, a power failure and a bad disk.
- Size. test/run.stet puts 10,000 groups on a map of 3,000 legs. On a four-core machine, an update
  that changed nobody's plan took 30 ms, one that rerouted 9,500 groups took 0.3 s, and the server
  used under 50 MB.
