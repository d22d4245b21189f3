# Ocean Profiles Worth Downloading

A catalog says that a cast measured oxygen and went down to 2,000 m. It doesn't say that the good readings stop at 139 m. This page searches 6,000 made-up casts for those whose good readings really cover the depths that you need. It runs in the browser, with no server. It's written in Stet, whose pages are experimental, and has only been tried in Chromium.

    stet run --watch    # serves the page
    stet prove          # proves the claims
    stet test           # runs the tests, and needs Chromium for those of the page

## An open question

**Which winter is "2021"?** The request for years only shows seasons that lie within a calendar year, where 2021 to 2021 is one monsoon. The brief says that seasons crossing New Year work like any others, so here 2021 to 2021 with December to February is one winter, from December 2021 to February 2022. Thinning already calls that winter 2021–22. Calendar years would give the end of one winter and the start of the next. If those are wanted, change `Search.year_of`, the claims about it, and the note above the fields.

## Using it

1. Drag out a region on the map, pull one of its corners, or type its edges. Escape abandons a drag.
2. Pick months, variables, a depth range and the largest gap that you can tolerate. Give a first or a last year if you want only some. Split the water at up to three depths if you want a different limit in each band. The dial and the bars say what other choices would find.
3. See where the other casts were lost. Each stripe under the map is a cast that a catalog would have offered, with its holes marked. Click one for its readings.
4. Thin the casts to the best one per area and year, and pick out up to six profiles to compare with the median.
5. Download the good readings as CSV. The search and your picks are in the address, so you can share them, and Back undoes a change.

## Its rules

The brief leaves some things open, and these are the answers that the page gives.

- **Only a reading that's flagged good counts.** Suspect, bad and unchecked ones don't.
- **A variable covers the range** if it has a good reading at or above the top, one at or below the bottom, at least one in the range, and no gap over its limit on the way. A gap equal to its limit is allowed, and one that straddles an end or a split counts in full.
- **The water can be split into bands** at up to three depths, in whole meters from 1 to 1,999, no two alike. Each band has its own limit, and its bars count the casts that would qualify if only that limit changed.
- **A gap's limit** is the smallest of the bands that it reaches into between your depths. Touching a band at a split isn't reaching into it, and a band needs no reading of its own. So splitting a band never changes which casts are kept, and raising a limit never stops a cast from qualifying.
- **Both halves of a split band start with its limit.** A split moves anywhere strictly between its neighbors, and removing it joins its bands under the smaller limit. A bad entry is refused with the reason, and changes nothing.
- **Changing your depths leaves the splits alone.** A band with no thickness between them is marked as unused. It can still be edited, and affects nothing. Choosing an example removes the splits.
- **A cast's worst gap** is the one that's the largest share of its limit, and of two with equal shares, the wider. With no splits, that's its widest. Once there's a split, the table and the sentences give it with its limit.
- **A split is drawn** on the stripes, the charts and the sheet if it's strictly between your depths.
- **A cast needs a good reading between your depths.** Two readings just outside a narrow range don't cover it, however close they are, so a very narrow range finds few casts or none.
- **A cast qualifies** if it's in the region, the months and the years, and each requested variable covers the range by itself. At least one variable is always requested.
- **The years include both the first and the last,** and an empty field sets no limit at its end. So widening them never stops a cast from qualifying, and with both empty the answers, wording and links are those of a page with no years. Choosing an example empties both.
- **A season that crosses New Year is taken whole,** and belongs to the year in which it begins, whichever years thinning counts. While a year is set, a note above the fields says so. A season crosses if it has both December and January, but not all twelve months. So with a year set, adding December to January and February moves those two into the next calendar year.
- **A year is from 1900 to 2100,** and is shown with no comma. Anything else, or a first year after the last, is refused with the reason, and changes nothing.
- **Casts from other years are lost at "In season",** and look on the map like those from other months. If that loses all the casts in your region and months, the advice lists the years that have some. The sheet of such a cast says "Outside your years".
- **The dial's count for a month** is of that month's casts that would qualify once it's chosen, with the years counted as they would be then.
- **A region** is a box in whole degrees that includes its edges. It runs eastward from its west edge, and all the way round if both edges are the same meridian.
- **An area** is a square of 1°, 2°, 5° or 10° on a fixed grid. The best cast is the one whose worst gap is the smallest share of its limit, compared exactly. Equal shares go to the most good readings in the range, and then the earliest date.
- **When gaps alone leave nothing,** "Allow …" takes the best cast that's good at the ends and between. It raises only the limits that this cast breaks, each just enough, in one step.
- **Thinning counts years by season,** unless you choose calendar years. So a season that crosses New Year is one year, and December 2019 competes with January 2020.
- **Thinning never empties an area's year of the kind that's chosen.** It may empty one of the other kind.
- **Every calendar year on a page of stripes has a mark** at its first stripe there, and its label is only ever at that mark. Labels never overlap or leave the screen. Where there's no room, the years with fewest stripes give up their labels, and of two with as many, the later one does.
- **Any change to the search or to thinning returns the table and the stripes to their first page,** by Back too. The table's order, rows per page and tab stay. Picking or opening a cast leaves both pages alone.
- **The download** has the good readings in the range, and the nearest one beyond an end that has none exactly on it.
- **Back undoes one change,** such as a click, a typed number, a drag or a pick. Key presses in a row on one slider's thumb count as one.
- **Changing the search or thinning keeps your picks.** One whose cast isn't kept is hidden, and comes back in its color when the cast does. If a new pick needs its color, it's dropped, and the page says so.
- **A button that vanishes hands on the focus.** "Allow … m" leaves it on the headline. Removing a split leaves it on the next split's button, or else on the group of bands. "… was kept instead" leaves it in the sheet, and closing that returns it to where it was before a sheet was opened.
- **A link is read whole or not at all.** If any part of its search is missing or unreadable, or its picks or years are unreadable, the page says so and shows the first example. Other parameters are ignored. The bands are written from the top down, as in `gap=50_300_150` for 50 m down to 300 m and 150 m below, so a link with no splits is as it always was. The years are written as `years=2021_2024` or `years=2021_any`, and left out if neither is set. They come before the parts that a link needs, so cutting it short can't lose just them.
- **A field takes a whole number within its limits,** written as 1500 or 1,500. Only a year's field can be left empty. Given anything else, it names those limits and goes back to its last value. A new split is only made by Enter or its button, and not by leaving its field. It needn't take other scripts' digits, or other ways to group them.
- **An edge is written as on the rest of the page,** such as 155°W, 72°S, 0° or 180°. Its field takes that in either case, with or without the degree sign or a space. A number with no letter is east or north, unless it has a minus. A sign together with a letter is refused, as is a letter of the other axis, and the refusal shows both forms.
- **Whatever a field shows, typing it back leaves the search as it was.**

## What's proved

These hold for every catalog and search, whenever the code returns an answer. The proofs assume that the code which a claim calls, such as that for thinning or for counting good readings, returns.

- Every cast that's kept qualifies, none is kept twice, and without thinning every cast that qualifies is kept (`findings.stet`, `search.stet`, `profile.stet`).
- In a qualifying cast, each requested variable has a good reading in the range, and one in every stretch of it that's as long as the limit where that stretch begins (`search.stet`).
- No kept cast has a gap wider than the limit of any band that the gap reaches into between your depths (`search.stet`, `findings.stet`).
- Splitting a band leaves every depth's limit as it was, and two searches with the same limit at each depth of their range keep the same casts, thinned or not. So an unused band affects nothing (`bands.stet`, `findings.stet`).
- Raising limits never stops a cast from qualifying (`search.stet`).
- Widening your years never stops a cast from qualifying, and with both empty no cast is turned away for its year (`search.stet`). That the wording and links are then as they were is only tested.
- Your years include both ends, and the first is never after the last (`period.stet`). They're calendar years unless the season crosses New Year. They take all of an unbroken run of chosen months or none of it, unless all twelve are chosen, and the casts of a single year are less than twelve months apart (`search.stet`).
- The years that the advice suggests are just those with a cast in your region and months (`what_if.stet`). Their order, and when the advice is shown, are only tested.
- There are never more than three splits, and they're distinct and in order. A new one is refused just when it's a fourth or is already there, and then nothing changes. Removing one gives the joined band the smaller limit, and changes no other (`bands.stet`).
- A cast's worst gap is a real one, with its own limit. No other is a larger share of its limit, or as large a share and wider (`search.stet`). Marking gaps, and sorting the table by share, are only tested.
- A cast that's turned away really fails the test that its verdict names (`search.stet`). The label and the sentence that explain it are only tested.
- A region has just the places between the edges that it was made from, and turning the globe under it and them changes nothing, wherever that puts the date line (`region.stet`).
- Thinning gives each cast the square of the chosen grid that it lies in, and its year by the season or the calendar, as chosen (`thinning.stet`, `season.stet`).
- With years by season, an area's casts from one unbroken run of chosen months all compete, across New Year too, unless all twelve are chosen. Casts never compete if their months are a year or more apart, or if they're more than an area's size apart in latitude or longitude (`thinning.stet`).
- After thinning, each area and year that had a qualifying cast has exactly one, and no qualifying cast there is better, by its worst gap's share, then good readings, and then date (`findings.stet`).
- The headline's count of casts that hold up is the number that qualify, thinned or not, the dial's count for a month is the number that would qualify in it once it's chosen, and a bar's count is the number that would if only its band's limit changed (`outcomes.stet`, `what_if.stet`). Showing those counts, and working out the other totals, is only tested.
- The offer is for the best of the casts that fail only for their gaps, and there's one whenever there's such a cast. That cast then qualifies. No split moves, no limit falls, and a limit only rises as far as that cast needs (`what_if.stet`). The button and its words are only tested.
- The readings that are chosen from a profile for download are all good, include every one in the range and only the nearest beyond it, have none twice, and still cover it (`profile.stet`). Writing them as CSV is only tested.
- Every year on a page of stripes gets a mark, and only at its first stripe. Given how many stripes wide a label is, no two labels overlap, and a year only loses its label to one in the way that has at least as many stripes (`year_marks.stet`). Measuring a label, and drawing the marks and labels on the screen, are only tested.

## What's only tested

Apart from the years' marks on the stripes, the proofs begin with a search and end with its answer. All that's between those and the screen is only tested.

- **Going in:** gestures, links, picks, Back, paging, the focus, and each field's forms, its limits and what it says when it refuses.
- **Coming out:** totals, the map, the stripes and their explanations, the charts and the table. Page tests read these back, and compare them with a slow, separate finder in `plain.tests`. That finder also checks the search on generated catalogs, seasons, years and bands.
- **The download** is compared line for line with that finder's, and with lines written by hand for each variable and hemisphere.

The toy ocean is only checked for plausible values, and the coasts are sketched by hand. The sums for zooming by Ctrl and the wheel are tested, but the event itself has only been tried by hand, since the test browser's wheel carries no held keys.

The limits on values, such as that a range's top is above its bottom, that a search has a variable or that a split is moved between its neighbors, are checked at run time wherever the compiler hasn't proved them.

## The code

It's all in `site/src`. The files named above are the rules, and have no state or views. `cruises.stet` and `water.stet` make up the casts, `finder.stet` and `comparison.stet` hold the state, and `views/` draws it.

The page uses Stet's look, data table, pagination, gestures, range slider, dialogs, tabs, toasts, tooltips and icons. It leaves out extra/zoomable, which is for a picture with edges, since this map wraps round and a drag on it draws. It leaves out the combobox's MultiSelect, since twelve months and four variables are better all in sight, and extra/panes, since the page scrolls as one and its controls need no resizing.
