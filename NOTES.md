# Notes

## Open questions
None.

## Rules that must always hold
1. A reading belongs to at most one event.
2. An event holds at most one reading per station.
3. No location is shown unless full readings from three stations, at three different sites, agree.
4. A second place is shown only if it fits better than the places around it.
5. A reading is suggested for a lane only if its implied time falls within the tolerance.
6. A P-only reading never changes a lane's time or location. It never agrees with, strays from or is suggested for a lane that has no location.
7. No reading is lost or altered: the bulletin lists each once, in its event or as a leftover.
8. The analyst's readings file is never changed, and its lines are never joined into one row without her being told.
9. No work is thrown away or overwritten unless she says so. So no bulletin is replaced unless she loaded it, saved it, or said `y` about that very one, and keeping her unsaved work never changes a file that's already there.
10. The catalog gives each event just as a bulletin saved at that moment would. Exporting it changes no lane, and never makes unsaved work count as saved.
11. Bulletins that older versions saved still load, with the same readings in the same events.
12. The analyst is told whenever loading leaves over a reading because its event already had that station, and told how many, whatever else is in the file.

## Other rules that a user would notice
These add to what SPEC.md and README.md say.

### Loading
- A file with a bad row isn't loaded, and the line is named. The S wave must come after the P wave, and within an hour. The s_time column has to be there, and "none" or "-" in it is a bad row.
- Times are kept to the microsecond, and anything finer is dropped. A station's code is ASCII with no spaces, and is put in capitals.
- Rows with the same station, P time and S time are one reading, and so are P-only rows with the same station and P time. It has the first row's coordinates and place in the file, and goes to the first event that lists it.
- If a file gives one event two readings from one station, the first full one stays, or the first if none is full. The other is left over, even if another event lists it too.
- The analyst is told of these, in this order: joined lines, different coordinates, repeated rows, readings left over, and then missing readings or a readings file's last line with no break. None makes the work unsaved.
- Even a heading that spans lines counts as joined lines. In a quoted cell, a carriage return alone counts as a line break too.
- In the check of a station's coordinates, every row counts, even a repeated one that's dropped. Rows that are equally far out to the millimetre are a tie, and the earliest is named.

### Lanes
- Of two middle times, a lane's time is the earlier. A reading exactly at the tolerance is within it. Nothing is checked against a lane with no time.
- A lane's verdict leaves out its unchecked readings, as in "✗ 1 of 2 disagrees" for a lane of four. The bulletin's "Stations:" counts them all.
- A lane lists its full readings by implied time, and then its P-only ones by P time. Only those that are checked have a dot.
- Lanes are in the order of their times, and a lane goes when its last reading leaves. A lane with no time is placed by its earliest P time, and a P-only leftover by its P time. Tab goes by those times too.
- An event's name that doesn't fit in a lane's title, an arrow or a suggestion loses its start, marked by "…". A row always shows its arrow. If the name would get fewer than four columns, the row loses its time, and then the end of its code, but not its "P". The same goes for a suggestion that names a lane.
- While she's browsing, if the selected reading has an arrow and there's no notice, the notice's row gives the whole name: "Suggested for csn2027ablkqe.2."

### Locations
- A location is found from all the full readings that agree, even several from one site. If three or more agree, but from too few sites, the lane says "No location until 3 sites agree", and the bulletin "Location: none, as fewer than three sites agree".
- A place that fits better than those around it is a second place if it's over 20 km from the best, and has a misfit of at most 1.5 times the best's, plus 2 km. Of two places that fit alike, to a millimetre, the western is first.
- If both places suit a P-only reading equally, it's checked against the first.

### Changes
- A reading can be moved by hand to any lane that lacks its station, whatever its time. A P-only reading holds its station as a full one does, and the two kinds are suggested together, nearest first.
- In a merge, the lane at the cursor keeps its name and its own reading from a shared station, unless that's P-only and the other is full. The one that isn't kept becomes a leftover, and the cursor stays in the lane.
- `s` looks for the widest gap among the full readings, and needs two. `c` does nothing on a lane's top row.
- A lane split from A is A.2, then A.3. A lane started from one reading is "new", then "new.2".
- `u` doesn't undo a change of tolerance.

### The bulletin
- A mixed lane can be saved, and the bulletin marks its strays. A lane with no time has "Began: unknown". A P-only row in an event ends as a full row does, or in "unchecked", and among the leftovers it ends at its "-".
- A bulletin records the four options, and they hold when it's reopened unless they're given again. Its times and locations are worked out afresh, so hand edits to those are lost.
- Rows can be moved, added or deleted by hand, and events renamed. A bulletin with any other added words, such as a note or two rows on one line, isn't loaded, and the line is named.
- Missing readings are noticed by the count in "Totals: 28 readings, 5 events, 4 leftovers". Only the number of different readings is compared, so an added row hides a deleted one. An older bulletin has no count, and brings no notice. If the count isn't a number, the bulletin isn't loaded, and if there are several, the first holds.

### Saving, exporting and quitting
- `y` at "Replace it?" covers only the bulletin that was there when the question came up. If another that she hasn't seen has taken its place, nothing is written, and it says "It has changed again." and asks again. A save on the way to quitting still quits once it succeeds. Two bulletins are the same one if their bytes are.
- A file is a catalog if its first line is a catalog's, with either kind of line break, whichever sitting wrote it. If `e` can't use the catalog's name, it tries no other, and it makes no folder.
- In the catalog, a place that the bulletin gives as 0.00S or 0.00W is -0.00. A name is written as it is, even if a spreadsheet would take it for a formula.
- To keep unsaved work beside the bulletin, the bulletin's folder is made if it's missing. The message names the file that has the work, and a further Ctrl-C or signal is ignored meanwhile. A signal drops any keys that were still waiting, and ends the program after 10 minutes if it's stuck.
