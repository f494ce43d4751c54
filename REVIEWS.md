# Reviews

## 2027-01-08, after `WHO` was added

One small bug, which needs the server's clock to be set back. I found none with a steady clock.

### What I tried

- **The built server:** strangers, wrong roles, two guides with one group name, repeated `GO`, odd
  names, the edges of waits, times and line length, half a line, and 20,000 requests sent at once.
- **Its data:** restarts after a kill, two servers on one folder, a folder that's linked or replaced
  in use, and files that are cut short, damaged or missing. Also maps that are edited, cut short
  or doubled. No confirmed closure was lost without an error or a warning.
- **Load:** 10,000 groups on 3,000 legs, with 20 villages and with 1,000. Reporting them all again,
  with 9,000 overdue and ten operators listening, took 13 s. A guide who sent 4,000 `WHO`s at once
  didn't hold up an update.
- **Scenes that I didn't commit:** midnight, a closure during a queue, and clocks set back.

### Bug: a clock that's set back undoes a boarding from before an update to that leg

On example.map, anna has sent `GROUP reds eastdorf westdorf red` at 10:00.

1. At 15:00 anna sends `GO reds`. The trip boards home-run at 15:12.
2. At 15:20 olga sends `LAST home-run 16:44`. `WAIT east-chair 5` has the same result.
3. The clock is set back to 15:05. Olga sends `WHO home-run`, and then `CLOSE home-run`.

**Right answer:** just `OK` to both, and the trip stands. NOTES.md says that a trip doesn't go back
before "the last update that touched one of its legs. So `WHO` doesn't list what it had boarded by
then", and rule 14 says that what it has boarded never changes. That's what happens if step 2 is
`CLOSE east-chair` or `WAIT home-run 1`.

**What it did,** in a scene: `COMING anna reds saddle 15:12 trip`, and then
`CUTOFF anna reds saddle westdorf red`. Anna's notice became `CUTOFF reds`.

It errs toward an alarm, so see question 1 before choosing whether the code or the note changes.

### For the owner to decide

README.md or NOTES.md gives or implies each of these. I saw each one, and each could hurt someone.

1. **Should a trip go back when a fast clock is put right?** Take the steps above with
   `CLOSE east-chair` as step 2, where 15:05 is the true time. Reds are still on the chair and need
   home-run. But `WHO home-run` gives just `OK`, `CLOSE home-run` cuts nobody off, and their trip
   still uses it. This isn't the closed question, in which the group at least stays overdue.
2. **May a closure be refused for the size of the trips that it changes?** With 10,000 groups on
   trips of 60 legs, and 64-byte names for legs and places, `CLOSE` on the last leg got
   `ERR not_saved`, and again when it was resent as the reply says. The slope stayed open, and
   `WHATIF` gave no warning. With 30 legs it took 0.4 s. It's the store's limit of 64 MiB, which
   ordinary names and trips are far from.
3. **May one `WHO` stop the server?** With 10,000 groups on a slope of 1,000 sections and 64-byte
   names, another operator's `PING` waited 10 s, the server reached 3.7 GB, and the asker was reset
   with no lines. With 100 sections and short names, it took 1 s.
4. **Should a start without its data be refused?** With no `data` folder, as when it's run from
   another directory, the server starts with every lift open and no groups, and only logs a warning.
   That warning says to set `DATA_THERE=1`, which README.md doesn't mention.
5. **Should renaming one leg of a closed lift reopen it?** With gondola and east-chair closed, I
   renamed the gondola's leg from eastdorf. The server started with no word of it, and reds went
   from `CUTOFF` to `ROUTE reds 14:00 gondola-w westdorf`.
6. **Should a brief closure cost a group its place in the queue?** After `WAIT east-chair 40` and
   `GO reds` at 15:00, they board at 15:40. If the chair is closed at 15:35 and opened at 15:36,
   they stay cut off, as if they had to queue for 40 minutes again.
7. **Should lifts have opening times?** `GO reds` at 03:42 gave a trip on the gondola at 03:42.
8. **Should a guide's `WHO` list other guides' groups?** Beat's `WHO home-run` gave just `OK` while
   six of anna's groups were coming. It's the open question in NOTES.md.
