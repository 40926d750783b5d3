# Reviews

## 2027-01-07, at 3fc9148, after the catalog was added
**No bug found.**

### What was tried
All of it was on the built program, through a pseudo-terminal.
- 400 random boards with ties and P-only readings, and 80 random keys on each. No reading was lost or doubled, and no event had a station twice. Each lane's time, and whether it had a location, matched a separate calculation. The catalog matched the bulletin, and the bulletin reopened and saved byte for byte.
- 24,000 made-up earthquakes with known sources: exact, noisy, far off, under a station, and with the stations in a line. In 65, no place shown was within 20 km of the source, as README.md warns. In none of those did a separate search from the source find a place that should have been shown.
- Exporting with 30 odd bulletin names, and onto the readings file, a folder, a pipe and links in both directions. Also `e` while carrying, merging, reading the help and being asked to quit.
- Odd event names and times, the same rows twice, a bulletin twice over, cut short or edited by hand, and readings from a pipe.
- Two analysts on one bulletin, writes that fail, signals, a hangup, a paste, and terminals from 1 by 1 to 300 by 100.
- 100,000 readings in events of 1 to 2,000 stations. Keys, saves and exports took at most 0.4 s, or 2 s with 2,000 stations and an hour's tolerance.

### For the owner to decide
Each of these was seen. None breaks a written rule, but each could hurt. The worst come first.
1. **Should codes at one site count as one station?** Give one event three rows, CO01, C.CO01 and CO01.HHZ, all at -30, -71, with P at 04:00:22.86 and S at 04:00:40.01. The catalog gives -29.99, -72.52, or -30.93, -72.09, with a misfit of 0.0 km. Every place on a circle about 150 km around the site fits as well.
2. **Should a quoted cell that spans lines bring a notice?** Add a `note` column to the example, with a ditto mark (`"`) on lines 3 and 4 of the file. That's valid CSV for one long note, so 27 of the 28 readings load, and nothing is said.
3. **Should `e` ever ask before it replaces a catalog?** A line added to one by hand is lost, as NOTES.md says. So is a sorted catalog: press `s` `w` `e`, start again from the readings with the same bulletin, and press `e`. The six events become the unsorted five, where `w` would have asked. And by the ticket's rule, the bulletin 2027.01.05 gets 2027.01.csv, which every day of that month would share.
4. **Should names that look like formulas be made safe?** An event named `=1+1` is exported as it is, as NOTES.md says, so a spreadsheet may run a name that came from someone else's file.
5. **Should a bulletin's other damage be noticed?** Delete the line "Event D", and D's readings join the event above. Rename C to B, and the two merge. Nothing is said unless stations clash, though the totals still say 5 events. An added row also hides a deleted one, as NOTES.md says.
6. **Should `q` check that the bulletin is still there?** Save, delete the file from outside, and press `q`. It quits without asking, and the work is gone. SIGKILL loses unsaved work too, as README.md says.
7. **Is `quakesort night.csv night.txt` a usual way to name the files?** Then `e` always refuses, as NOTES.md says. The readings file was unharmed.
8. **Should a byte-order mark be allowed?** Some editors and spreadsheets add one. A readings file with one loads, but a bulletin is refused with "line 1: there's no column called station", and `e` says that its own catalog "isn't a catalog".
9. **How long can events' names be?** With names of 30 characters, on 80 columns, the line before a merge loses "2 readings would be left over." The notice afterward does say so.
10. **Can one event have tens of thousands of stations, as from a fibre-optic cable?** Each key took 0.4 s with 10,000 in one lane, and 5 s with 30,000. With three such lanes on the screen it took about 15 s.

### What README.md calls proved
Each of these slips was made in a scratch copy. All 172 claims were still proved, and the tests caught each one. README.md now calls these four things only tested.
- A location counts, and is found from, strays that are later than the lane's time (`Entry.implies_about`, which the claims share with the code).
- Of two places, a P-only reading is checked against the wrong one (`Lane.implied_time`, likewise).
- The bulletin gives no location for a lane that has one.
- The catalog leaves out a lane.
