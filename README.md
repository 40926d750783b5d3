# Earthquake Reading Sorter
`quakesort` is a full-screen terminal program for untangling aftershocks that automatic software has mixed together. The gap between a reading's fast P wave and its slower S wave implies when the earthquake began. Each event is a lane, which shows whether its readings agree on one time, and roughly where it was. You move readings, split and merge lanes, and save a revised bulletin, in plain text, that lists the leftovers.

    stet build
    tmp/main examples/aftershocks.csv bulletin.txt    # start from the automatic readings
    tmp/main bulletin.txt                             # carry on later, and save in place

It's best on a terminal of at least 80 by 24. A wider one shows more lanes.

## A first go
The example's readings are made up. Press `?` for all the keys.

| Type | To |
|-|-|
| `s` | split A, which is two earthquakes 9 seconds apart, at its widest gap |
| `g` `h` `g` | grab the leftover that's suggested for each half |
| `l` `l` `m` `l` `m` `g` | merge C into B, since they're one earthquake, and grab its leftover |
| `d` space `l` `t` | go to the next lane that disagrees, pick up its stray, and trade it for E's reading from that station |
| `e` | export the events to bulletin.csv, for a map |
| `w` `q` | save the bulletin and quit |

The arrows do what `h` `j` `k` `l` do, and `u` undoes any change to the lanes.

## Readings
They come as CSV, with these columns in any order. Others are ignored. A reading with no `event` starts as a leftover, and a time with no offset is in UTC.

    event,station,latitude,longitude,p_time,s_time
    A,CO02,-31.20,-71.00,2027-01-05T03:14:22.17Z,2027-01-05T03:14:33.55Z

**A quoted cell can span lines,** as is usual in CSV. So ditto marks (`"`) in a column of notes make one long note of everything between them, and those readings aren't loaded. The program can't tell that from a real note, so whenever a row spans lines it says, for example, "Lines 3 to 4 were read as one row, so readings may be missing." If several rows do, it names the first.

Each row keeps its own coordinates. But if any row of a readings file or a bulletin is over 1 km from its station's first row, loading says, for example, "CO02 has different coordinates in different rows." If several stations qualify, it names the one whose row is furthest out. A mistake in a station's only row, or in all its rows, can't be noticed.

| Option | Default | What it sets |
|-|-|-|
| `--tolerance SECONDS` | 1.5 | How far a reading's implied time may be from its lane's. `+` and `-` change it as you work |
| `--vp-vs RATIO` | 1.75 | The implied time, which is P − (S − P) / (RATIO − 1) |
| `--vp KM_PER_S` | 6.5 | The P wave's speed, and so each station's distance |
| `--depth KM` | 25 | How deep every earthquake is taken to be |

A location needs full readings that agree from three different *sites*. Stations are one site if their latitudes and longitudes are equal as numbers, as when each sensor there has its own code. **Sensors a few metres apart count as separate sites,** though they can't tell where on a circle around them the earthquake was.

A location is rough: it takes straight rays through uniform rock, at that one depth. Its misfit says how well the stations' distances agree with it, and isn't an error bar: if the stations are all far off in one direction, a place with a small misfit can still be tens of km out. If a separate place fits about as well, and better than the places around it, both are shown. That happens on the other side of a line of stations.

**A second place can still be missed,** since places are found by searching downhill from up to 24 starting points. That's rare, and likeliest when the misfit is large. A P-only reading from that place may then show as a stray. If more than two places fit, only the best two are shown.

## Readings with only a P wave
A row whose `s_time` is blank is a *P-only* reading, and is marked "P". The others are *full*.

    A,CO01,-29.98,-70.09,2027-01-05T03:14:44.90Z,

With no S wave it implies no time by itself, so it's checked against a lane's location. Its implied time is its P time, less the wave's travel time at `--vp`, in a straight line from that place and `--depth` to its station. If the lane shows two places, the one that brings it nearer the lane's time is used. It then agrees or is a stray, and is suggested for other lanes, as a full reading is. In a lane with no location it's *unchecked*, which is neither.

- Only full readings give a lane its time and location. A lane with none says "No time without S".
- If loading or a merge gives a lane both kinds from one station, the full one stays and the other is left over.
- `s`, or `c` on a full reading, splits the full readings. A P-only one goes to the new lane if it agrees with that, unless it agrees at least as closely with the old. `c` on a P-only row takes that row and those below it.
- In the bulletin, its S time is "-".

**This check can be wrong, because a location is rough.** At the default speed, a place that's 10 km out can shift the implied time by 1.5 s, which is the whole default tolerance. A wrong `--vp` or `--depth` shifts it too. So a good reading can show as a stray, and one from another earthquake can agree, all the more if the lane shows two places.

## A catalog for a map
While you're browsing, `e` writes the lanes as they stand, saved or not, to a CSV file beside the bulletin. It has the bulletin's name but for the last ending, so night.txt, or just night, gets night.csv.

    event,began,latitude,longitude,misfit_km,other_latitude,other_longitude,stations,strays
    A,2027-01-05T03:14:07.313Z,-31.45,-71.96,0.5,,,9,4
    B,2027-01-05T03:16:41.450Z,,,,,,2,0

Each lane has a row, in the lanes' order, and leftovers aren't listed. The values are the bulletin's, with a minus sign for south and west. The "other" pair is the second place, if one is shown, and whatever a lane lacks is blank.

- Exporting isn't saving, and `u` doesn't undo it. `w` and quitting don't export.
- Each `e` replaces the catalog without asking, so make any edits in a copy.
- It never replaces another kind of file. If night.csv is your readings file, or the bulletin itself, it says "Not exported:" and why. Give the bulletin another name then.

## Unsaved work, and the limits
Ctrl-C, SIGTERM or a hangup keeps your unsaved work as a new bulletin in quakesort-unsaved/, in the working folder or, if that fails, beside the bulletin that `w` saves to. If both fail it's printed, which nobody sees after a hangup.

- SIGKILL or a power cut loses unsaved work.
- Undo has no limit, so its memory grows with each change. With 100,000 readings that's about 1.3 MB a change, and 600 changes took 860 MB.
- You're told if a bulletin has fewer readings than it was saved with, or if a readings file's last line has no line break. A readings file that has lost whole lines can't be told from a shorter one.

## Which files it can change
package.stet says `may edit anything`, since no narrower entry can name the folder beside the bulletin. So the runtime doesn't confine where it writes, and these keep it from writing elsewhere:
- package.stet lets only src/saving.stet change files, and a build that breaks that is refused.
- The claims in src/main.stet and src/saving.stet allow just three ways to write. A save replaces only an empty file or a bulletin that you've seen or agreed to replace. An export replaces only an empty file or a catalog. Keeping unsaved work only makes folders and new files.
- The paths that those three are given come from src/main.stet: the bulletin that you named, the catalog beside it, and the two quakesort-unsaved/ folders. That's only tested.

## What's proved
These rules are proved for every input, unless the program stops at a failed check or never finishes a step.

The proofs cover what the program works out, and not the text that it reads or shows. So three things are only tested throughout: reading a file's rows, what the screen, the bulletin and the catalog say, and that each key does its job.

**Readings and events**
- A reading belongs to at most one event, and an event holds at most one reading per station. Stations are told apart by their codes alone, so an event can hold several from one site.
- Loading loses no reading, alters none and doubles none. Two rows are one reading only if they have the same station and P time, and the same S time or none. Which event each starts in is only tested.
- No key, undo or redo alters or drops a reading.
- A move, a trade, a split or a merge of two events moves only the readings that it should. Which ones a split picks is only tested.
- A move is refused only if the lane already has that station. In a merge, a full reading never gives way to a P-only one.
- After every change, each reading is listed just once, in its own event's lane or the leftovers.

**Times and locations**
- A full reading's implied time is right to a microsecond, and a lane's time is the median of its full readings' times.
- A lane's time and location come from its full readings alone. That P-only ones never reorder full ones with equal times is only tested.
- A lane has a location exactly when full readings from three different stations, and from three different sites, agree with its time. It's found from agreeing readings only, at the assumed depth, and is never out of date. Picking out the readings that agree, their distances, the places that are found, and whether a lane is said to lack stations or sites are only tested.
- A P-only reading never agrees with, strays from or is suggested for a lane that has no location. The time that it implies, and which of two places it's checked against, are only tested.

**Suggestions**
- A reading is suggested for a lane only if its implied time is within the current tolerance and the lane lacks its station. Nothing is suggested for a lane with no time.
- A lane's suggestions are all of the leftovers, strays and unchecked readings that qualify, and no others. That the nearest comes first is only tested.
- `a` and `g` never move a reading to a lane whose time is outside the tolerance.

**Saving, exporting and quitting**
- Work counts as unsaved if the events or the four options differ from those last loaded or saved, even by an option given when a bulletin is reopened. Only a save that succeeds makes it count as saved.
- Apart from Ctrl-C, a key quits only if nothing is unsaved, a save has just succeeded, or it's `y` at "Quit anyway?".
- A save replaces only an empty file, the bulletin that you last loaded or saved, or the very one that you answered `y` about at "Replace it?". Remembering those two bulletins is only tested.
- Only `e` exports, and only while you're browsing. Writing the catalog changes no lane, nothing that can be undone, and nothing about what counts as saved.
- The catalog is made from the same events and options as a bulletin would be at that moment, and a row has a place only if its lane has a location. That every lane gets a row, with the bulletin's values, is only tested.
- An export replaces only an empty file or a catalog. That it never takes the name of a bulletin that isn't saved yet is only tested.
- Keeping unsaved work only makes folders and new files, so it changes no file that's already there. The work is printed only after two tries at keeping it have failed.

For all three ways of writing, which file or folder is chosen is only tested. So is telling a bulletin or a catalog from another kind of file.

## What's only tested
- What each lane shows, what the bulletin says of it, and what the keys and undo do are compared with a plain model, src/model.tests, on generated boards with both kinds of reading, and with stations that share sites.
- Generated readings read back once, unaltered, from CSV and from a bulletin. Words added to a bulletin are refused, except in an event's name. A known source is found under generated depths and wave speeds, and a P wave from it implies the right time anywhere on Earth.
- Each second place is checked as it's found, by the misfit's slope and curvature there. For generated earthquakes, a separate calculation tests that it fits better than the places around it, and that no place on a 5 km grid should have been shown instead.
- The catalog is compared with the bulletin, value by value, for generated boards, assumptions and stations anywhere on Earth, and on 100,000 readings. Exporting is tested with a failing disk, a power cut, several analysts at once, and links between the two files.
- The notices for a damaged file are tested with a bulletin's rows deleted, moved, repeated and added, and with a readings file cut at each byte. Those for joined lines and different coordinates are tested with generated quotation marks and coordinates.
- Titles, arrows and suggestions are tested with generated names, codes and widths.
- Saving is tested with a failing disk, a power cut, several analysts at once, and a file that changes while you're being asked. Keeping unsaved work is tested after Ctrl-C, a signal or the end of the input, with either folder or both blocked.
- The scripts in test/ run the built program on the example and on 100,000 readings, where they also interrupt it twice, and while it's busy. One times the keys on 10,000 events whose readings are half P-only.

Indexes and arithmetic are checked at run time, and if a check fails during a key, that key is undone.

## The code
| In src/ | What it has |
|-|-|
| reading, assumptions | A reading, its implied time, and the numbers behind it |
| board | Which event each reading is in |
| lanes, suggest | Agreed times, checking readings against them, and suggestions |
| location, trilaterate | When there's a location, where, and what a P-only reading implies from it |
| readings_file, listings, bulletin, catalog, saving | The files |
| app, cursor, keys | What the analyst can do |
| view, lane_view, main | The screen and the command line |
