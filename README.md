# Earthquake Reading Sorter

`quakesort` is a full-screen terminal program for untangling overlapping aftershocks. SPEC.md describes it.
