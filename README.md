# Earthquake Reading Sorter
`quakesort` is a full-screen terminal program for untangling aftershocks that automatic software has mixed together. The gap between a reading's fast P wave and its slower S wave implies when the earthquake began. Each event is a lane, which shows whether its readings agree on one time, and roughly where it was. You move readings, split and merge lanes, and save a revised bulletin that lists the leftovers.

    stet build
    tmp/main examples/aftershocks.csv bulletin.txt    # start from the automatic readings
    tmp/main bulletin.txt                             # carry on later, and save in place

It's best on a terminal of at least 80 by 24. A wider one shows more lanes.

## A first go
The example's readings are made up. Press `?` for all the keys.

| Type | To |
|-|-|
| `s` | split A, which is two earthquakes 9 seconds apart, at its widest gap |
| `g` `h` `g` | grab the leftover that's suggested for each half |
| `l` `l` `m` `l` `m` `g` | merge C into B, since they're one earthquake, and grab its leftover |
| `d` space `l` `t` | go to the next lane that disagrees, pick up its stray, and trade it for E's reading from that station |
| `w` `q` | save the bulletin and quit |

The arrows do what `h` `j` `k` `l` do, and `u` undoes any change to the lanes.

## Readings
They come as CSV, with these columns in any order. Others are ignored. A reading with no `event` starts as a leftover, and a time with no offset is in UTC.

    event,station,latitude,longitude,p_time,s_time
    A,CO02,-31.20,-71.00,2027-01-05T03:14:22.17Z,2027-01-05T03:14:33.55Z

| Option | Default | What it sets |
|-|-|-|
| `--tolerance SECONDS` | 1.5 | How far a reading's implied time may be from its lane's. `+` and `-` change it as you work |
| `--vp-vs RATIO` | 1.75 | The implied time, which is P − (S − P) / (RATIO − 1) |
| `--vp KM_PER_S` | 6.5 | The P wave's speed, and so each station's distance |
| `--depth KM` | 25 | How deep every earthquake is taken to be |

A location is rough: it takes straight rays through uniform rock, at that one depth. Its misfit says how well the stations' distances agree with it, and isn't an error bar. If a second place fits about as well, as when the stations are nearly in a line, both are shown.

## What's proved
- A reading belongs to at most one event, and an event holds at most one reading per station.
- A move, trade, split or merge changes only the readings that it should, and alters or drops none. A move is refused only if the station is taken. That each key asks for the right change is only tested.
- The lanes follow the latest change, and every reading is in its own event's lane, or the leftovers, and in no other event's. That it's there just once is only tested.
- A reading's implied time is right to a microsecond, and a lane's time is the median of its readings'.
- A lane has a location exactly when three different stations agree with its time.
- A reading is suggested for a lane only if its implied time is within the tolerance and the lane lacks its station. Every leftover that meets both is suggested.
- The rule for saving lets it replace only an empty file or a bulletin, and only a bulletin that you loaded, saved or agreed to replace. That a save obeys the rule, and how a bulletin is recognized, are only tested.

## What's only tested
Where a location is, reading CSV, the events that readings start in, the keys, undo, the screen, and keeping unsaved work are only tested. So is that the bulletin lists each reading once, unaltered, and reads back the same. Saving is tested with a failing disk and with two analysts at once. The scripts in test/ run the built program on the example and on 100,000 readings. Indexes and arithmetic are checked at run time, and if a check fails during a key, that key is undone.

## The code
| In src/ | What it has |
|-|-|
| reading, assumptions | A reading, its implied time, and the numbers behind it |
| board | Which event each reading is in |
| lanes, suggest | Agreed times and suggestions |
| location, trilaterate | When there's a location, and where |
| readings_file, listings, bulletin, saving | The files |
| app, cursor, keys | What the analyst can do |
| view, lane_view, main | The screen and the command line |
