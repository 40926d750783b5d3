# Earthquake Reading Sorter
`quakesort` is a full-screen terminal program for untangling aftershocks that automatic software has mixed together. The gap between a reading's fast P wave and its slower S wave implies when the earthquake began. Each event is a lane, which shows whether its readings agree on one time, and roughly where it was. You move readings, split and merge lanes, and save a revised bulletin, in plain text, that lists the leftovers.

    stet build
    tmp/main examples/aftershocks.csv bulletin.txt    # start from the automatic readings
    tmp/main bulletin.txt                             # carry on later, and save in place

It's best on a terminal of at least 80 by 24. A wider one shows more lanes.

## A first go
The example's readings are made up. Press `?` for all the keys.

| Type | To |
|-|-|
| `s` | split A, which is two earthquakes 9 seconds apart, at its widest gap |
| `g` `h` `g` | grab the leftover that's suggested for each half |
| `l` `l` `m` `l` `m` `g` | merge C into B, since they're one earthquake, and grab its leftover |
| `d` space `l` `t` | go to the next lane that disagrees, pick up its stray, and trade it for E's reading from that station |
| `w` `q` | save the bulletin and quit |

The arrows do what `h` `j` `k` `l` do, and `u` undoes any change to the lanes.

## Readings
They come as CSV, with these columns in any order. Others are ignored. A reading with no `event` starts as a leftover, and a time with no offset is in UTC.

    event,station,latitude,longitude,p_time,s_time
    A,CO02,-31.20,-71.00,2027-01-05T03:14:22.17Z,2027-01-05T03:14:33.55Z

| Option | Default | What it sets |
|-|-|-|
| `--tolerance SECONDS` | 1.5 | How far a reading's implied time may be from its lane's. `+` and `-` change it as you work |
| `--vp-vs RATIO` | 1.75 | The implied time, which is P − (S − P) / (RATIO − 1) |
| `--vp KM_PER_S` | 6.5 | The P wave's speed, and so each station's distance |
| `--depth KM` | 25 | How deep every earthquake is taken to be |

A location is rough: it takes straight rays through uniform rock, at that one depth. Its misfit says how well the stations' distances agree with it, and isn't an error bar: if the stations are all far off in one direction, a place with a small misfit can still be tens of km out. If a separate place fits about as well, as on the other side of a line of stations, both are shown.

## Unsaved work, and the limits
Ctrl-C, SIGTERM or a hangup keeps your unsaved work as a new bulletin in quakesort-unsaved/, in the working folder or, if that fails, beside the bulletin that `w` saves to. If both fail it's printed, which nobody sees after a hangup.

- SIGKILL or a power cut loses unsaved work.
- Undo has no limit, so its memory grows with each change. With 100,000 readings that's about 1.3 MB a change, and 600 changes took 860 MB.
- You're told if a bulletin has fewer readings than it was saved with, or if a readings file's last line has no line break. A readings file that has lost whole lines can't be told from a shorter one.

## What's proved
These hold for every input, of calls that return.
- A reading belongs to at most one event, and an event holds at most one reading per station.
- Once a file's rows have been read, loading them loses no reading, alters none and doubles none. Rows are one reading only if they have the same station, P time and S time. Reading the rows, and the events that they start in, are only tested.
- No key, undo or redo alters or drops a reading. A move, a trade, a split or a merge of two events moves only the readings that it should, and a move is refused only if the station is taken. That each key makes the right change, or makes one at all, is only tested.
- The lanes follow the latest change. Every reading is in its own event's lane, or the leftovers, just once, and nowhere else.
- A reading's implied time is right to a microsecond, and a lane's time is the median of its readings'.
- A lane has a location exactly when three different stations agree with its time, under the tolerance that's in force. The search uses only readings that agree, and the depth that's in force. That goes for the screen and the bulletin. The distances, and the place that's found, are only tested.
- A reading is suggested for a lane only if its implied time is within the tolerance that's in force and the lane lacks its station. A lane's suggestions are all of the leftovers and strays that meet both, and no others. `a` and `g` never move a reading to a lane whose time is outside the tolerance. That the nearest comes first is only tested.
- Work counts as unsaved if the events or the assumptions differ from those last loaded or saved, even by an option given when a bulletin is reopened. Only a save that succeeds changes what counts as saved.
- A key quits only if nothing is unsaved, a save has just succeeded, or it's `y` at "Quit anyway?".
- A save replaces only an empty file or a bulletin, and that bulletin is the one you last loaded or saved, or the very one that was there when you were asked "Replace it?" and answered `y`. How a bulletin is recognized, remembering the one that you last saw or were asked about, and which file is saved to are only tested.
- Keeping unsaved work only makes folders and new files, so it changes no file that's already there. The work is printed only after two tries at keeping it have failed. Which folders are tried is only tested.

## What's only tested
The proofs stop where the screen is drawn and where a file's text is read or written.
- What each lane shows, what the bulletin says of it, and what the keys and undo do are compared with a plain model, src/model.tests, on generated boards.
- Generated readings read back once, unaltered, from CSV and from a bulletin. Words added to a bulletin are refused, except in an event's name. A known source is found under generated depths and wave speeds.
- The notices for a damaged file are tested with a bulletin's rows deleted, moved, repeated and added, and with a readings file cut at each byte.
- Titles, arrows and suggestions are tested with generated names, codes and widths.
- Saving is tested with a failing disk, a power cut, several analysts at once, and a file that changes while you're being asked. Keeping unsaved work is tested after Ctrl-C, a signal or the end of the input, with either folder or both blocked.
- The scripts in test/ run the built program on the example and on 100,000 readings, where they also interrupt it twice, and while it's busy.

Indexes and arithmetic are checked at run time, and if a check fails during a key, that key is undone.

## The code
| In src/ | What it has |
|-|-|
| reading, assumptions | A reading, its implied time, and the numbers behind it |
| board | Which event each reading is in |
| lanes, suggest | Agreed times and suggestions |
| location, trilaterate | When there's a location, and where |
| readings_file, listings, bulletin, saving | The files |
| app, cursor, keys | What the analyst can do |
| view, lane_view, main | The screen and the command line |
