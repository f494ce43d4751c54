# Reviews

The bugs and questions in both reviews below are closed. README.md and NOTES.md have today's rules.

## 2027-01-08, after `WHO` was added

One small bug, which needs the server's clock to be set back. I found none with a steady clock.

### What I tried

- **The built server:** strangers, wrong roles, two guides with one group name, repeated `GO`, odd
  names, the edges of waits, times and line length, half a line, and 20,000 requests sent at once.
- **Its data:** restarts after a kill, two servers on one folder, a folder that's linked or replaced
  in use, and files that are cut short, damaged or missing. Also maps that are edited, cut short
  or doubled. No confirmed closure was lost without an error or a warning.
- **Load:** 10,000 groups on 3,000 legs, with 20 villages and with 1,000. Reporting them all again,
  with 9,000 overdue and ten operators listening, took 13 s. A guide who sent 4,000 `WHO`s at once
  didn't hold up an update.
- **Scenes that I didn't commit:** midnight, a closure during a queue, and clocks set back.

### Bug: a clock that's set back undoes a boarding from before an update to that leg

On example.map, anna has sent `GROUP reds eastdorf westdorf red` at 10:00.

1. At 15:00 anna sends `GO reds`. The trip boards home-run at 15:12.
2. At 15:20 olga sends `LAST home-run 16:44`. `WAIT east-chair 5` has the same result.
3. The clock is set back to 15:05. Olga sends `WHO home-run`, and then `CLOSE home-run`.

**Right answer:** just `OK` to both, and the trip stands. NOTES.md says that a trip doesn't go back
before "the last update that touched one of its legs. So `WHO` doesn't list what it had boarded by
then", and rule 14 says that what it has boarded never changes. That's what happens if step 2 is
`CLOSE east-chair` or `WAIT home-run 1`.

**What it did,** in a scene: `COMING anna reds saddle 15:12 trip`, and then
`CUTOFF anna reds saddle westdorf red`. Anna's notice became `CUTOFF reds`.

It errs toward an alarm, so see question 1 before choosing whether the code or the note changes.

### For the owner to decide

README.md or NOTES.md gives or implies each of these. I saw each one, and each could hurt someone.

1. **Should a trip go back when a fast clock is put right?** Take the steps above with
   `CLOSE east-chair` as step 2, where 15:05 is the true time. Reds are still on the chair and need
   home-run. But `WHO home-run` gives just `OK`, `CLOSE home-run` cuts nobody off, and their trip
   still uses it. This isn't the closed question, in which the group at least stays overdue.
2. **May a closure be refused for the size of the trips that it changes?** With 10,000 groups on
   trips of 60 legs, and 64-byte names for legs and places, `CLOSE` on the last leg got
   `ERR not_saved`, and again when it was resent as the reply says. The slope stayed open, and
   `WHATIF` gave no warning. With 30 legs it took 0.4 s. It's the store's limit of 64 MiB, which
   ordinary names and trips are far from.
3. **May one `WHO` stop the server?** With 10,000 groups on a slope of 1,000 sections and 64-byte
   names, another operator's `PING` waited 10 s, the server reached 3.7 GB, and the asker was reset
   with no lines. With 100 sections and short names, it took 1 s.
4. **Should a start without its data be refused?** With no `data` folder, as when it's run from
   another directory, the server starts with every lift open and no groups, and only logs a warning.
   That warning says to set `DATA_THERE=1`, which README.md doesn't mention.
5. **Should renaming one leg of a closed lift reopen it?** With gondola and east-chair closed, I
   renamed the gondola's leg from eastdorf. The server started with no word of it, and reds went
   from `CUTOFF` to `ROUTE reds 14:00 gondola-w westdorf`.
6. **Should a brief closure cost a group its place in the queue?** After `WAIT east-chair 40` and
   `GO reds` at 15:00, they board at 15:40. If the chair is closed at 15:35 and opened at 15:36,
   they stay cut off, as if they had to queue for 40 minutes again.
7. **Should lifts have opening times?** `GO reds` at 03:42 gave a trip on the gondola at 03:42.
8. **Should a guide's `WHO` list other guides' groups?** Beat's `WHO home-run` gave just `OK` while
   six of anna's groups were coming. It's the open question in NOTES.md.

## 2027-01-08, a second look

Two small bugs, which both need a client that sends requests without waiting for each reply. I found
no wrong route, trip or list, and no lost data. The code is as it was for the review above, so that
one's bug and questions still stand.

### What I tried

- **Listeners that never ask:** four guides and two operators made 5,800 rounds of random, racing
  requests. After each, six silent connections had just the notices that a new sign-in got.
- **Connections over minutes:** silence, lines that come in pieces, a half-closed socket, and a
  batch of requests that meets a typo, an endless line, SIGTERM or a ninth sign-in.
- **Upgrades:** data from four earlier versions, going back to each, and a hand-over by
  `STET_TAKE_OVER`. Also a kill after 5,800 rounds, and limits on memory.
- **Settings:** odd tokens, and maps with a byte order mark, CR LF, Latin-1, a loop or no places.
- **Clocks:** every minute of each day with a change in 2027, 2028, 2040 and 2041, in all 598 zones.

### Bug 1: a connection's own queued requests hold back its `CUTOFF`

**An operator, on the built server.** Take the map and the groups of test/run.stet, with the groups
on their way. Add `place hut` and `lift hut-tow hut p0-0 5 16:00` to the map, and replace one group
with `GROUP kids hut p0-0 green`. In one write, olga sends `CLOSE hut-tow` and then 200 lines such
as `WAIT up-p0-0 0`, as a feed of queue times would.

**A guide, in a scene** on example.map, with `set_disk_fault(:slow(200ms))`. Anna has sent
`GROUP reds eastdorf westdorf red`, and the gondola is closed. In one write, she sends 99 lines such
as `GROUP g1 saddle westdorf red`. Olga then sends `CLOSE east-chair`, and gets `OK`.

**Right answer:** `CUTOFF` as soon as the closure is saved, or at worst after the one request that's
then being saved. SPEC.md says that a group with no route is told immediately, rule 4 says so of the
operators too, and README.md says that notices go at once, even when requests race.

**What it did:** olga's `CUTOFF g0 kids hut p0-0 green` came after 8 s, where otto's came after
0.05 s. Anna's `CUTOFF reds` came 20 s after olga's `OK`, though her other connection had it at
once. Both were reading all along. The wait grows with the batch, and is slight on a small map with
a fast disk.

### Bug 2: a replaced connection isn't sent the replies to requests that were already saved

On the built server with example.map, anna signs in 8 times. On her oldest connection, which is
reading, she sends `GROUP a0 peak westdorf red` to `GROUP a99 peak westdorf red` in one write. Once
another of her connections has had ten of those routes, she signs in a ninth time.

**Right answer:** those ten routes, each with its `OK`, and then `BYE replaced`. NOTES.md only lets
off the one request that's being saved, and says that later ones aren't run. So a client with no
replies may take it that at most its first request was run.

**What it did,** in four runs of four: it sent just `BYE replaced`, and 11 groups were subscribed.
Nothing is lost, and her new connection lists them. After SIGTERM, such replies are sent.

### More for the owner to decide

README.md gives or implies each of these, and I saw each one.

9. **Should a short token be refused?** With `OPERATORS=olga:7351`, the server starts, and only logs
   a warning. Counting up from 0000 on the same machine, as through a proxy, signed in as olga in
   0.35 s. That's enough to reopen any lift.
10. **Should there be a way to withdraw a `LAST`?** Olga sent `LAST east-chair 15:00`, and put it
    back with `LAST east-chair 16:00`, the map's time. When the map was then changed to 17:00, the
    chair still ended at 16:00, even with `--forget east-chair`, and the log didn't mention it. So
    each leg that has ever had a `LAST` needs a new one whenever the map's time gets later.
11. **Should a `LAST` just after midnight be refused?** `LAST east-chair 00:30` at 10:00, meant for
    a night's skiing, got `OK`. It took the chair off reds' route, and still applied the next day.
12. **Should a closure that runs out of memory get an `ERR`?** With `STET_MEMORY=64M` and
    test/run.stet's 10,000 trips, `CLOSE crossing` reset the operator's connection with no reply,
    and again when it was resent. The lift stayed open. After a restart with all of them overdue, an
    operator's `LOGIN` was reset too. With 80M, all of that worked.
