# Notes

## Open questions
None.

## Rules that must always hold
1. A reading belongs to at most one event.
2. An event holds at most one reading per station.
3. No location is shown with fewer than three stations, or unless full readings from three different sites agree.
4. A reading is suggested for a lane only if its implied time falls within the tolerance.
5. No reading is lost or altered: the bulletin lists each once, in its event or as a leftover.
6. My readings file is never changed, and no work is thrown away or overwritten unless I say so.
7. Keeping my unsaved work never changes a file that's already there.
8. No bulletin is replaced unless I loaded it, saved it, or said `y` about that very one.
9. Every file that loads today still loads, with the same readings in the same events.
10. A lane's time and location are always what they'd be without its P-only readings.
11. A P-only reading never agrees with, strays from or is suggested for a lane that has no location.
12. With no P-only readings, the lanes, the keys and the bulletin are just as they were before there could be any, apart from the rules here on sites, second places and the notices on loading.
13. The catalog gives each event just as a bulletin saved at that moment would.
14. Exporting changes no lane, and never makes unsaved work count as saved.
15. A second place is shown only if it fits better than the places around it.
16. Lines of my readings file are never joined into one row without my being told.

## Other rules that a user would notice
- A file with a bad row isn't loaded, and the line is named. The S wave must come after the P wave, and within an hour. Times are kept to the microsecond, and anything finer is dropped.
- A row whose S time is blank is a P-only reading, and the others are full. The s_time column has to be there, and "none" or "-" in it is a bad row.
- A station's code is ASCII with no spaces, and is put in capitals. Each row has its own coordinates.
- In the check of a station's coordinates, every row counts, even a repeated one that's dropped. Rows that are equally far out to the millimetre are a tie, and the earliest is named.
- The notices on loading come in this order: joined lines, different coordinates, repeated rows, readings left over, and then missing readings or a last line with no break. None makes the work unsaved.
- If a file gives one event two readings from one station, the first full one stays, or the first if none is full. The other becomes a leftover, and the analyst is told.
- Rows with the same station, P time and S time are one reading, and so are P-only rows with the same station and P time. A P-only row is never the same reading as a full one. A repeated reading stays in the first event that lists it, with the first row's coordinates. It takes that first row's place in the file, too. If its event keeps another reading from the station, it's left over, even if another event lists it. The analyst is told.
- A lane's time is the median of its full readings' implied times, and the earlier of the middle two. Only the full readings that agree with it count toward a location. A lane with no full reading says "No time without S", and nothing is checked against it or suggested for it.
- Stations are one site if their latitudes and longitudes are equal as numbers. A location is found from all the full readings that agree, even several from one site. If three or more agree, but from too few sites, the lane says "No location until 3 sites agree", and the bulletin "Location: none, as fewer than three sites agree". For everything else, each code is its own station.
- Against a lane with a location, a P-only reading implies its P time less the wave's travel time, in a straight line from that place and the assumed depth. Of two places, the one that brings it nearer the lane's time is used, or the first in a tie. In any other lane it's unchecked, and neither agrees nor strays.
- A lane's verdict leaves out its unchecked readings, as in "✗ 1 of 2 disagrees" for a lane of four. The bulletin's "Stations:" counts them all.
- A lane lists its full readings by implied time, and then its P-only ones by P time, marked "P". Only those that are checked have a dot.
- A reading exactly at the tolerance is within it. One outside its own lane's is a stray, and makes the lane "mixed".
- Only leftovers, strays and unchecked readings are suggested, nearest first, whatever their kind. A P-only reading holds its station as a full one does. A reading can be moved by hand to any lane that lacks its station, whatever its time.
- Lanes are in the order of their times, and a lane goes when its last reading leaves. A lane with no time is placed by its earliest P time, and a P-only leftover by its P time. Tab goes by those times too.
- In a merge, the lane at the cursor keeps its name and its own reading from a shared station, unless that's P-only and the other is full. The one that isn't kept becomes a leftover, and the cursor stays in the lane.
- `s` looks for the widest gap among the full readings, and needs two. After that, or `c` on a full reading, a P-only reading goes to the new lane if it agrees with that one, unless it agrees at least as closely with what's left of the old. `c` on a P-only row takes that row and those below it. As ever, `c` does nothing on a lane's top row.
- A lane split from A is A.2, then A.3. A lane started from one reading is "new", then "new.2".
- An event's name that doesn't fit in a lane's title, an arrow or a suggestion loses its start, marked by "…". A row always shows its arrow. If the name would get fewer than four columns, the row loses its time, and then the end of its code, but not its "P". The same goes for a suggestion that names a lane.
- While she's browsing, if the selected reading has an arrow and there's no notice, the notice's row gives the whole name: "Suggested for csn2027ablkqe.2."
- A second place is shown if it fits better than the places around it, is over 20 km from the best, and has a misfit of at most 1.5 times the best's, plus 2 km. If several qualify, it's the one that fits best. The search can miss one, as README.md says. Of two places that fit alike, to a millimetre, the western is first.
- A mixed lane can be saved, and the bulletin marks its strays.
- In a bulletin, a P-only row has "-" for its S time. In an event it ends as a full row does, or in "unchecked", and among the leftovers it ends at the "-". A lane with no time has "Began: unknown".
- A bulletin records the four options, and they hold when it's reopened unless they're given again. Its times and locations are worked out afresh, so hand edits to those are lost.
- Rows can be moved, added or deleted by hand, and events renamed. A bulletin with any other added words, such as a note or two rows on one line, isn't loaded, and the line is named.
- A bulletin's totals count its readings, as in "Totals: 28 readings, 5 events, 4 leftovers". One with fewer different readings than that loads, with "Missing 1 of the 28 readings that this bulletin was saved with." Only the number is compared, so an added row hides a deleted one. An older bulletin has no count, and brings no notice. If the count isn't a number, the bulletin isn't loaded, and if there are several, the first holds.
- Any row of a readings file that spans lines brings the notice that README.md gives, even the heading. In a quoted cell, a carriage return alone counts as a line break too.
- A readings file whose last line has no line break loads, with "The last line has no line break, so it may be cut short."
- Changing the tolerance counts as unsaved work, and isn't undone by `u`. So does reopening a bulletin with an option that differs from its own.
- `y` at "Replace it?" covers only the bulletin that was there when the question came up. If another that she hasn't seen has taken its place, nothing is written, and it says "It has changed again." and asks again. A save on the way to quitting still quits once it succeeds. Two bulletins are the same one if their bytes are.
- `q` asks first if there's unsaved work. Ctrl-C, SIGTERM or a hangup keeps it as a new bulletin in quakesort-unsaved/, in the working folder. If that fails, it goes in a quakesort-unsaved/ beside the bulletin that `w` saves to, whose folder is made if it's missing. The message names the file. The work is printed only if both fail. A further Ctrl-C or signal is ignored meanwhile. A signal drops any keys that were still waiting, and ends the program after 10 minutes if it's stuck.
- `e` replaces only an empty file or a catalog, whichever sitting wrote it. If the name is taken by anything else, it refuses and tries no other. A catalog's hand edits aren't protected. A file is a catalog if its first line is a catalog's, with either kind of line break.
- `e` never writes the bulletin, even one that isn't saved yet. So a bulletin named night.csv can't be exported. `e` makes no folder, and does nothing unless she's browsing.
- In the catalog, a place that the bulletin gives as 0.00S or 0.00W is -0.00. A name is written as it is, even if a spreadsheet would take it for a formula.
