# Notes

## Open questions
- **What is a lane's "agreed time"?** The spec doesn't say. It's the median of the implied times, and the earlier of the middle two, so it's never a time between two earthquakes that no reading supports.
- **Which stations count toward a location?** Only those that agree with the lane's time, so a lane of three stations of which one disagrees has no location.
- **What if the automatic software gave one event two readings from one station?** The file still loads. The first stays, the second becomes a leftover, and the analyst is told.
- **Which file formats?** The spec names none. Readings come as CSV, and the bulletin is plain text.

## Rules that must always hold
1. A reading belongs to at most one event.
2. An event holds at most one reading per station.
3. No location is shown with fewer than three stations.
4. A reading is suggested for a lane only if its implied time falls within the tolerance.
5. No reading is lost or altered: the bulletin lists each once, in its event or as a leftover.
6. My readings file is never changed, and no work is thrown away or overwritten unless I say so.
