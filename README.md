# Earthquake Reading Sorter
`quakesort` is a full-screen terminal program for untangling aftershocks that automatic software has mixed together. You load the stations' readings, and it shows whether the readings of each event agree on when the earthquake began, and roughly where it was. You move readings, split and merge events, and save a revised bulletin in plain text.

## The words that it uses
- A *reading* has the times at which an earthquake's fast P wave and its slower S wave reached one station. It's *full* if it has both, and *P-only* if it has no S time.
- A reading's *implied time* is when it says that the earthquake began. For a full reading, that comes from the gap between the two waves.
- A *lane* is the column on the screen that shows one event. Its time is the median of its full readings' implied times.
- A reading *agrees* with a lane if its implied time is within the *tolerance* of the lane's time, which is 1.5 seconds unless you change it.
- A *stray* is a reading that's outside the tolerance in its own lane. A lane that has one is *mixed*.
- A *leftover* is a reading that's in no event. The bulletin lists these too.

## A first go
Build the program, and open the example, whose readings are made up. Use a terminal of at least 80 by 24. A wider one shows more lanes.

    stet build
    tmp/main examples/aftershocks.csv bulletin.txt

The top row says "5 events, 4 leftovers │ 3 mixed". Type these keys, in this order.

| Type | To |
|-|-|
| `s` | split A, which is two earthquakes 9 seconds apart, at its widest gap |
| `g` `h` `g` | grab the leftover that's suggested for each half |
| `l` `l` `m` `l` `m` `g` | merge C into B, since they're one earthquake, and grab its leftover |
| `d` space `l` `t` | go to the next mixed lane, pick up its stray, and trade it for E's reading from that station |
| `e` | export the events to bulletin.csv, for a map |
| `w` `q` | save the bulletin and quit |

Now bulletin.txt has five events with no strays, and one leftover. To carry on with it later, and save in place, run this:

    tmp/main bulletin.txt

The arrows do what `h` `j` `k` `l` do, `u` undoes any change to the lanes, and `?` lists all the keys.

## Your own readings
Readings come as CSV, with these columns in any order. Others are ignored. A reading with no `event` starts as a leftover, one with a blank `s_time` is P-only, and a time with no offset is in UTC.

    event,station,latitude,longitude,p_time,s_time
    A,CO02,-31.20,-71.00,2027-01-05T03:14:22.17Z,2027-01-05T03:14:33.55Z
    A,CO01,-29.98,-70.09,2027-01-05T03:14:44.90Z,

**A quoted cell can span lines,** as is usual in CSV. So ditto marks (`"`) in a column of notes make one long note of everything between them, and those readings aren't loaded. The program can't tell that from a real note, so whenever a row spans lines it says, for example, "Lines 3 to 4 were read as one row, so readings may be missing." If several rows do, it names the first.

Each row keeps its own coordinates. But if any row of a readings file or a bulletin is over 1 km from its station's first row, loading says, for example, "CO02 has different coordinates in different rows." If several stations qualify, it names the one whose row is furthest out. A mistake in a station's only row, or in all its rows, can't be noticed.

## Options
| Option | Default | What it sets |
|-|-|-|
| `--tolerance SECONDS` | 1.5 | How far a reading's implied time may be from its lane's. `+` and `-` change it as you work |
| `--vp-vs RATIO` | 1.75 | A full reading's implied time, which is P − (S − P) / (RATIO − 1) |
| `--vp KM_PER_S` | 6.5 | The P wave's speed, and so each station's distance |
| `--depth KM` | 25 | How deep every earthquake is taken to be |

## Locations
A location needs full readings that agree from three different *sites*. Stations are one site if their latitudes and longitudes are equal as numbers, as when each sensor there has its own code. **Sensors a few metres apart count as separate sites,** though they can't tell where on a circle around them the earthquake was.

A location is rough: it takes straight rays through uniform rock, at that one depth. Its *misfit* says how well the stations' distances agree with it, and isn't an error bar: if the stations are all far off in one direction, a place with a small misfit can still be tens of km out. If a separate place fits about as well, and better than the places around it, it's shown too, as the *second place*. That happens on the other side of a line of stations.

**A second place can still be missed,** since places are found by searching downhill from up to 24 starting points. That's rare, and likeliest when the misfit is large. A P-only reading from that place may then show as a stray. If more than two places fit, only the best two are shown.

## Readings with only a P wave
A P-only reading is marked "P". With no S wave it implies no time by itself, so it's checked against a lane's location. Its implied time is its P time, less the wave's travel time at `--vp`, in a straight line from that place and `--depth` to its station. If the lane shows two places, the one that brings it nearer the lane's time is used. It then agrees or is a stray, and is suggested for other lanes, as a full reading is. In a lane with no location it's *unchecked*, which is neither.

- Only full readings give a lane its time and location. A lane with none says "No time without S".
- If loading or a merge gives a lane both kinds from one station, the full one stays and the other is left over.
- `s`, or `c` on a full reading, splits the full readings. A P-only one goes to the new lane if it agrees with that, unless it agrees at least as closely with the old. `c` on a P-only row takes that row and those below it.
- In the bulletin, its S time is "-".

**This check can be wrong, because a location is rough.** At the default speed, a place that's 10 km out can shift the implied time by 1.5 s, which is the whole default tolerance. A wrong `--vp` or `--depth` shifts it too. So a good reading can show as a stray, and one from another earthquake can agree, all the more if the lane shows two places.

## A catalog for a map
While you're browsing, `e` writes the lanes as they stand, saved or not, to a CSV file beside the bulletin. It has the bulletin's name but for the last ending, so night.txt, or just night, gets night.csv.

This is the whole of bulletin.csv after the first go above:

    event,began,latitude,longitude,misfit_km,other_latitude,other_longitude,stations,strays
    A,2027-01-05T03:14:07.226Z,-31.45,-71.95,0.5,,,6,0
    A.2,2027-01-05T03:14:15.953Z,-32.19,-71.79,1.3,,,5,0
    B,2027-01-05T03:16:41.450Z,-30.88,-71.92,1.0,,,6,0
    D,2027-01-05T03:19:05.036Z,-31.69,-71.58,1.5,,,5,0
    E,2027-01-05T03:19:10.703Z,-31.08,-72.12,0.6,,,5,0

Each lane has a row, in the lanes' order, and leftovers aren't listed. The values are the bulletin's, with a minus sign for south and west. The "other" pair is the second place, if one is shown, and whatever a lane lacks is blank.

- Exporting isn't saving, and `u` doesn't undo it. `w` and quitting don't export.
- Each `e` replaces the catalog without asking, so make any edits in a copy.
- It never replaces another kind of file. If night.csv is your readings file, or the bulletin itself, it says "Not exported:" and why. Give the bulletin another name then.

## Unsaved work, and the limits
Ctrl-C, SIGTERM or a hangup keeps your unsaved work as a new bulletin in quakesort-unsaved/, in the working folder or, if that fails, beside the bulletin that `w` saves to. If both fail it's printed, which nobody sees after a hangup.

- SIGKILL or a power cut loses unsaved work.
- Undo has no limit, so its memory grows with each change. With 100,000 readings that's about 1.3 MB a change, and 600 changes took 860 MB.
- You're told if a bulletin has fewer readings than it was saved with, or if a readings file's last line has no line break. A readings file that has lost whole lines can't be told from a shorter one.

## Which files it can change
The program writes the bulletin that you named, the catalog beside it, and new files in the two quakesort-unsaved/ folders. package.stet says `may edit anything`, since no narrower entry can name the folder beside the bulletin, so the runtime doesn't confine where it writes. But a build is refused if any module other than src/saving.stet changes files. What that module may replace is proved, and the paths that it's given are only tested.

## What's proved
These rules are proved for every input, unless the program stops at a failed check or never finishes a step. The proofs cover what the program works out, and not the text that it reads or shows, except for the words of one notice. The next section names the jobs that they leave to tests.

**Readings and events**
- A reading belongs to at most one event, and an event holds at most one reading per station. Stations are told apart by their codes alone, so an event can hold several from one site.
- Once a file's rows are read, loading loses no reading, alters none and doubles none. Two rows are one reading only if they have the same station and P time, and the same S time or none.
- If loading leaves over any readings that those rows put in an event, the notice that you start with says how many, whatever else it says.
- No key, undo or redo alters or drops a reading.
- A move, a trade, a split or a merge moves only the readings that it should, which for a split are those that were picked.
- A move is refused only if the lane already has that station. In a merge, a full reading never gives way to a P-only one.
- After every change, each reading is listed just once, in its own event's lane or the leftovers.

**Times and locations**
- A full reading's implied time is right to a microsecond, and a lane's time is the median of its full readings' times.
- A lane's time and location come from its full readings alone.
- A lane has a location exactly when the full readings that are found to agree come from three different stations, and from three different sites. It's found from just those readings, at the assumed depth, and is never out of date.
- A P-only reading never agrees with, strays from or is suggested for a lane that has no location.

**Suggestions**
- A reading is suggested for a lane only if its implied time is within the current tolerance and the lane lacks its station. Nothing is suggested for a lane with no time.
- A lane's suggestions are all of the leftovers, strays and unchecked readings that qualify, and no others.
- The keys that take a suggestion, `a` and `g`, never move a reading to a lane whose time is outside the tolerance.

**Saving, exporting and quitting**
- Work counts as unsaved if the events or the four options differ from those last loaded or saved, even by an option given when a bulletin is reopened. Only a save that succeeds makes it count as saved.
- Apart from Ctrl-C, a key quits only if nothing is unsaved, a save has just succeeded, or it's `y` at "Quit anyway?".
- A save replaces only an empty file, or a bulletin that the program remembers: the one that you last loaded or saved, or the very one that you answered `y` about at "Replace it?".
- Only `e` exports, and only while you're browsing. Writing the catalog changes no lane, nothing that can be undone, and nothing about what counts as saved.
- The catalog is made from the same events and options as a bulletin would be at that moment, and a row has a place only if its lane has a location.
- An export replaces only an empty file or a catalog.
- Keeping unsaved work only makes folders and new files, so it changes no file that's already there. The work is printed only after two tries at keeping it have failed.
- No file is written except by saving, exporting and keeping unsaved work.

## What's only tested
These jobs have tests, but no proof. A mistake in one could spoil a rule above that relies on it.

**Readings and events**
- Reading a file's rows, and which event each starts in, are only tested. Generated readings read back once, unaltered, from CSV and from a bulletin. Words added to a bulletin are refused, except in an event's name.
- The other notices on loading are only tested, and so is that any notice reaches the screen, and only when it should. For generated rows in both kinds of file, the words on the screen are compared with a plain count. They're also tested with a bulletin's rows deleted, moved, repeated and added, with a readings file cut at each byte, and with generated quotation marks and coordinates.
- That each key does its job is only tested, and so is which readings a split picks. The keys and undo are compared with a plain model, src/model.tests, on generated boards with both kinds of reading, and with stations that share sites.

**Times and locations**
- Picking out the readings that agree, their distances and the places that are found are only tested. A known source is found under generated depths and wave speeds.
- Each second place is checked as it's found, by the misfit's slope and curvature there. For generated earthquakes, a separate calculation tests that it fits better than the places around it, and that no place on a 5 km grid should have been shown instead.
- The time that a P-only reading implies is tested for stations anywhere on Earth. Which of two places it's checked against is only tested, and so is that it never reorders full readings with equal times.

**What you're shown**
- What the screen and the bulletin say of each lane is compared with the model. That includes whether it's said to lack stations or sites, and that the nearest suggestion comes first.
- Titles, arrows and suggestions are tested with generated names, codes and widths.
- The catalog is compared with the bulletin, row by row and value by value, for generated boards, options and stations anywhere on Earth, and on 100,000 readings.

**Saving, exporting and quitting**
- Which file or folder is written is only tested, and so is telling a bulletin or a catalog from another kind of file.
- Remembering the two bulletins that a save may replace is only tested. Saving is tested with a failing disk, a power cut, several analysts at once, and a file that changes while you're being asked.
- That an export never takes the name of a bulletin that isn't saved yet is only tested. Exporting is tested with a failing disk, a power cut, several analysts at once, and links between the two files.
- Keeping unsaved work is tested after Ctrl-C, a signal or the end of the input, with either folder or both blocked.

The scripts in test/ run the built program on the example and on 100,000 readings, where they also interrupt it twice, and while it's busy. One times the keys on 10,000 events whose readings are half P-only.

Indexes and arithmetic are checked at run time, and if a check fails during a key, that key is undone.

## The code
| In src/ | What it has |
|-|-|
| reading, assumptions | A reading, its implied time, and the numbers behind it |
| board | Which event each reading is in |
| lanes, remembered | One lane's time, checking readings against it, and its remembered location |
| layouts | A board as lanes and leftovers |
| suggest, splitting | Which readings are suggested, and which leave in a split |
| location, trilaterate | When there's a location, where, and what a P-only reading implies from it |
| readings_file, bulletin, catalog | The three formats |
| loading, listings | How a file's text becomes a board, and the notices about it |
| app, cursor, keys | What the analyst can do |
| view, lane_view, wording | The screen, and the words that it shares with the bulletin |
| sitting, exporting, unsaved | Opening and saving, exporting, and keeping unsaved work |
| saving | The three ways to write a file |
| options, main | The command line, and running on the terminal |

A module's tests are beside it, in a .tests file. They share the readings in samples.tests, and the helpers in screens.tests and machine.tests. To check a change, run `stet prove --thorough` and then `stet test --thorough --scripts`.
