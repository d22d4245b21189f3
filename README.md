# Ocean Profiles Worth Downloading

A catalog says that a cast measured oxygen and went down to 2,000 m. It doesn't say that the good readings stop at 139 m. This page searches 6,000 made-up casts for those whose good readings really cover the depths that you need. It runs in the browser, with no server. It's written in Stet, whose pages are experimental, and has only been tried in Chromium.

    stet run --watch    # serves the page
    stet prove          # proves the claims
    stet test           # runs the tests, some of them in Chromium

## Using it

1. Drag out a region on the map, pull one of its corners, or type its edges. Escape abandons a drag.
2. Pick months, variables, a depth range and the largest gap that you can tolerate. The dial and the bars say what other choices would find.
3. See where the other casts were lost. Each stripe under the map is a cast that a catalog would have offered, with its holes marked. Click one for its readings.
4. Thin the casts to the best one per area and year, and pick out up to six profiles to compare with the median.
5. Download the good readings as CSV. The search is in the address, so you can share it, and Back undoes a change. Picks aren't saved.

## Its rules

The brief leaves some things open, and these are the answers that the page gives.

- **Only a reading that's flagged good counts.** Suspect, bad and unchecked ones don't.
- **A variable covers the range** if it has a good reading at or above the top, one at or below the bottom, and no gap over the limit on the way. A gap equal to the limit is allowed, and one that straddles an end counts in full. So a range that's narrower than the limit can be covered by two readings just outside it.
- **A cast qualifies** if it's in the region and the months, and each requested variable covers the range by itself. At least one variable is always requested.
- **A region** is a box in whole degrees that includes its edges. It runs eastward from its west edge, and all the way round if both edges are the same meridian.
- **An area** is a square of 1°, 2°, 5° or 10° on a fixed grid. The best cast has the smallest widest gap, then the most good readings in the range, and then the earliest date.
- **A season that crosses New Year is one year** for thinning, so December 2019 competes with January 2020. That can leave an area with no cast dated 2019, so you can choose calendar years instead.
- **The download** has the good readings in the range, and the nearest one beyond an end that has none exactly on it.

## What's proved

These hold for every catalog and search, whenever the code returns an answer.

- Every cast that's kept qualifies, and without thinning every cast that qualifies is kept (`findings.stet`, `search.stet`, `profile.stet`).
- In a qualifying cast, every stretch of the range that's as long as the limit has a good reading of each requested variable (`search.stet`).
- A region has just the places between its edges, and turning the globe under it and them changes nothing, wherever that puts the date line (`region.stet`).
- Unless all twelve are chosen, two chosen months in a row fall in the same season's year, even December and January (`season.stet`).
- After thinning, each area and year that had a qualifying cast has exactly one, and no qualifying cast there has a smaller widest gap (`findings.stet`, `thinning.stet`). A position's area is the grid square that it lies in. Giving each cast its area and year from the chosen settings is only tested, as are the tie-breaks.
- The readings that are chosen for download are all good, include every good one in the range, and still cover it (`profile.stet`). Writing them as CSV is only tested.

## What's only tested

Everything between those rules and the screen is only tested: gestures, fields, links, totals, the map, the stripes and their explanations, the charts and the table. Page tests read these back, and compare them with a slow, separate finder in `plain.tests`. The toy ocean is only checked for plausible values, and the coasts are sketched by hand.

## The code

It's all in `site/src`. The files named above are the rules, and have no state or views. `cruises.stet` and `water.stet` make up the casts, `finder.stet` and `comparison.stet` hold the state, and `views/` draws it.

The page uses Stet's look, data table, pagination, gestures, range slider, dialogs, tabs, toasts, tooltips and icons. It leaves out extra/zoomable, which is for a picture with edges, since this map wraps round and a drag on it draws. It leaves out the combobox's MultiSelect, since twelve months and four variables are better all in sight, and extra/panes, since the page scrolls as one and its controls need no resizing.
