# Reviews

## 2027-01-07, at 64d615d, a second look
**Two bugs found, both in a lane's second place.** NOTES.md says: "A second place is shown if it fits better than the places around it, is over 20 km from the best, and has a misfit of at most 1.5 times the best's, plus 2 km." Both inputs use the default options. The misfits of second places are from a separate calculation.

### Bug 1: a second place is shown where there's none, and a wrong reading is suggested from it
    event,station,latitude,longitude,p_time,s_time
    A,S0,-30.94,-70.95,2027-01-05T04:00:44.78Z,2027-01-05T04:01:18.22Z
    A,S1,-30.98,-70.88,2027-01-05T04:00:44.59Z,2027-01-05T04:01:17.95Z
    A,S2,-30.92,-70.89,2027-01-05T04:00:45.47Z,2027-01-05T04:01:19.39Z
    ,VA03,-32.76,-70.55,2027-01-05T04:00:14.50Z,

- **The right answer** is one place, 33.23S 72.41W, and no suggestion. No other place fits better than those around it. From there, VA03 implies a time 13.7 s before the lane's, and the tolerance is 1.5 s.
- **The program** adds "or 33.46S 70.07W", about 220 km away, on the screen, in the bulletin and in the catalog. That place is on a slope: the best misfit on each meridian falls all the way west, from 2.23 km at 70.07W to 1.99 at 70.37W, 1.34 at 71.12W and 0.2 at the first place. VA03 is suggested for A at "-0.08s", `g` takes it, and the bulletin says "Stations: 4, of which 0 outside the tolerance".
- **How often:** 343 of 16,000 earthquakes recorded by stations within about 40 km of each other, which is nearly a tenth of the second places shown for them. With the example's stations it was 7 of 32,000. One of those follows. It gets "or 30.76S 71.26W", though the misfit falls steadily along the straight line from there to the first place, from 8.53 km to 7.65.

      event,station,latitude,longitude,p_time,s_time
      A,CO06,-30.67,-71.63,2027-01-05T04:00:08.47Z,2027-01-05T04:00:14.90Z
      A,CO02,-31.20,-71.00,2027-01-05T04:00:09.25Z,2027-01-05T04:00:16.35Z
      A,CO03,-30.84,-70.69,2027-01-05T04:00:10.88Z,2027-01-05T04:00:18.94Z

### Bug 2: a second place that meets the rule isn't shown, and a reading that agrees with it is a stray
    event,station,latitude,longitude,p_time,s_time
    A,CO06,-30.67,-71.63,2027-01-05T04:00:12.60Z,2027-01-05T04:00:21.95Z
    A,CO03,-30.84,-70.69,2027-01-05T04:00:13.31Z,2027-01-05T04:00:23.12Z
    A,GO04,-30.17,-70.80,2027-01-05T04:00:13.54Z,2027-01-05T04:00:23.87Z
    A,CO02,-31.20,-71.00,2027-01-05T04:00:14.80Z,2027-01-05T04:00:25.91Z
    A,CO05,-29.92,-71.24,2027-01-05T04:00:14.86Z,2027-01-05T04:00:26.11Z
    A,CO01,-29.98,-70.09,2027-01-05T04:00:11.20Z,

- **The right answer** is "30.56S 71.35W or 30.50S 70.47W". The second is 85 km from the first, and its misfit of 27.0 km is under the limit of 37.8. It fits better than every place 2, 5, 10 or 20 km from it. From there, CO01 is within 0.1 s of the lane's time, so there's no stray.
- **The program** gives only 30.56S 71.35W, with a misfit of 23.9 km. It marks CO01 "-10.26s stray", and counts the lane as mixed.
- **How often:** 5 of 32,000 with the example's stations. Each had a misfit of 17 km or more, as an earthquake well below the assumed depth does, so this one matters less.

### What else was tried
All of it was on the built program, through a pseudo-terminal, and showed no other bug.
- The counts above come from 64,000 made-up earthquakes, 5 to 120 km deep, each compared with a search of a whole grid. The first place always fitted within 0.1 km of the grid's best.
- The screen itself, after each of 6,000 random actions on 100 boards. Its totals, times, places, offsets and marks matched a bulletin saved at that moment, the cursor matched the line of details, and undoing everything gave the first bulletin again.
- Leap seconds, offsets, the years 1 and 9999, every ASCII code, extreme coordinates and options, UTF-16, Latin-1 and three kinds of line break. Each was refused with a reason, or saved and reopened byte for byte.
- Function keys, control keys, terminal replies, resizing during a merge, and a hangup while stopped.
- A name of 255 bytes, a limit on file size, a working folder that's deleted, an older bulletin put back during a sitting, and undoing past a save.
- 100,000 readings in four shapes, where keys took at most 0.2 s. A million took 3 s to load or save, under 1 s a key, and 720 MB.

Still not tried: a disk that ignores case, and files that deny permission.

### For the owner to decide
These add to the ten below. Each was seen, and none breaks a written rule.
1. **Should a place with a huge misfit be shown?** Drop the minus sign from CO02's latitude on line 3 of the example, and press `e`. A is exported at -18.28, -71.08, about 1,500 km out, though the station's other rows have it right. The only sign is the misfit of 2569.1 km, which a map may not show.
2. **Should she be told when more than two places fit?** With the example's stations, a third met the rule for about 200 of 32,000 earthquakes, mostly deep ones. Only two are shown, and P-only readings are checked against those alone.
3. **Should a file with no `event` column bring a notice?** Call it `event_id`, and all 28 readings start as leftovers, with nothing said. And a file that has `NA` for no event gets an event called NA.
4. **Should `q` ask when the bulletin that she named was never written?** Open a file from quakesort-unsaved/ with night.txt as the bulletin, and press `q`. It quits at once, with no night.txt. The work is still in quakesort-unsaved/.

## 2027-01-07, at 3fc9148, after the catalog was added
**No bug found.**

### What was tried
All of it was on the built program, through a pseudo-terminal.
- 400 random boards with ties and P-only readings, and 80 random keys on each. No reading was lost or doubled, and no event had a station twice. Each lane's time, and whether it had a location, matched a separate calculation. The catalog matched the bulletin, and the bulletin reopened and saved byte for byte.
- 24,000 made-up earthquakes with known sources: exact, noisy, far off, under a station, and with the stations in a line. In 65, no place shown was within 20 km of the source, as README.md warns. In none of those did a separate search from the source find a place that should have been shown.
- Exporting with 30 odd bulletin names, and onto the readings file, a folder, a pipe and links in both directions. Also `e` while carrying, merging, reading the help and being asked to quit.
- Odd event names and times, the same rows twice, a bulletin twice over, cut short or edited by hand, and readings from a pipe.
- Two analysts on one bulletin, writes that fail, signals, a hangup, a paste, and terminals from 1 by 1 to 300 by 100.
- 100,000 readings in events of 1 to 2,000 stations. Keys, saves and exports took at most 0.4 s, or 2 s with 2,000 stations and an hour's tolerance.

### For the owner to decide
Each of these was seen. None breaks a written rule, but each could hurt. The worst come first.
1. **Should codes at one site count as one station?** Give one event three rows, CO01, C.CO01 and CO01.HHZ, all at -30, -71, with P at 04:00:22.86 and S at 04:00:40.01. The catalog gives -29.99, -72.52, or -30.93, -72.09, with a misfit of 0.0 km. Every place on a circle about 150 km around the site fits as well.
2. **Should a quoted cell that spans lines bring a notice?** Add a `note` column to the example, with a ditto mark (`"`) on lines 3 and 4 of the file. That's valid CSV for one long note, so 27 of the 28 readings load, and nothing is said.
3. **Should `e` ever ask before it replaces a catalog?** A line added to one by hand is lost, as NOTES.md says. So is a sorted catalog: press `s` `w` `e`, start again from the readings with the same bulletin, and press `e`. The six events become the unsorted five, where `w` would have asked. And by the ticket's rule, the bulletin 2027.01.05 gets 2027.01.csv, which every day of that month would share.
4. **Should names that look like formulas be made safe?** An event named `=1+1` is exported as it is, as NOTES.md says, so a spreadsheet may run a name that came from someone else's file.
5. **Should a bulletin's other damage be noticed?** Delete the line "Event D", and D's readings join the event above. Rename C to B, and the two merge. Nothing is said unless stations clash, though the totals still say 5 events. An added row also hides a deleted one, as NOTES.md says.
6. **Should `q` check that the bulletin is still there?** Save, delete the file from outside, and press `q`. It quits without asking, and the work is gone. SIGKILL loses unsaved work too, as README.md says.
7. **Is `quakesort night.csv night.txt` a usual way to name the files?** Then `e` always refuses, as NOTES.md says. The readings file was unharmed.
8. **Should a byte-order mark be allowed?** Some editors and spreadsheets add one. A readings file with one loads, but a bulletin is refused with "line 1: there's no column called station", and `e` says that its own catalog "isn't a catalog".
9. **How long can events' names be?** With names of 30 characters, on 80 columns, the line before a merge loses "2 readings would be left over." The notice afterward does say so.
10. **Can one event have tens of thousands of stations, as from a fibre-optic cable?** Each key took 0.4 s with 10,000 in one lane, and 5 s with 30,000. With three such lanes on the screen it took about 15 s.

### What README.md calls proved
Each of these slips was made in a scratch copy. All 172 claims were still proved, and the tests caught each one. README.md now calls these four things only tested.
- A location counts, and is found from, strays that are later than the lane's time (`Entry.implies_about`, which the claims share with the code).
- Of two places, a P-only reading is checked against the wrong one (`Lane.implied_time`, likewise).
- The bulletin gives no location for a lane that has one.
- The catalog leaves out a lane.
