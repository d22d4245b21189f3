# Ocean Profiles Worth Downloading

This page helps an oceanographer find the ocean measurements that are worth downloading. A *cast* is one lowering of instruments from a ship. A catalog may say that a cast measured oxygen and went down to 2,000 m, and not that its good readings stop at 139 m. The page searches 6,000 made-up casts for those whose good readings really cover the depths that you need, and gives you those readings as a CSV file.

It runs in the browser, with no server. It's written in Stet, whose pages are experimental, and has only been tried in Chromium.

## Running it

You need Stet, and node 22.15 or later. Run this in the project's top folder, and open the address that it prints, which is http://127.0.0.1:8080.

    stet run

### An example

Say that you need winter oxygen and temperature in the North Pacific since 2021, from 100 to 900 m, with no gap over 100 m between good readings.

1. The page opens on that search, for all years. Its headline says "The catalog lists 204 casts. 67 hold up."
2. Type 2021 in "First year", and press Enter. The headline now says "The catalog lists 68 casts. 18 hold up."
3. Read the funnel beside the map to see where the others were lost. Of the 1,194 casts in the region, 127 are in season, 68 are listed in the catalog, 52 are good at the ends and between, and 18 have no gap over 100 m.
4. Turn on "Keep the best per area and year", which thins the 18 casts to 13.
5. Click "Download 13 casts".

The browser saves `made-up-ocean-profiles.csv`, which has a heading and 503 readings. It begins like this:

    cast,date,latitude,longitude,variable,depth_m,value,unit
    TER451-06,2021-12-29,36.94,176.88,oxygen,75,269.3,umol/kg
    TER451-06,2021-12-29,36.94,176.88,oxygen,104,269.3,umol/kg
    TER451-06,2021-12-29,36.94,176.88,oxygen,136,251.1,umol/kg

The reading at 75 m is there because this cast has none at exactly 100 m.

### Your own search

- To choose a region, drag one out on the map, pull one of its corners, or type its edges. Escape abandons a drag.
- Pick months, years, variables, depths and the largest gap in the side panel, which on a phone is behind "Change the search". The dial of months and the bars above the gap's slider say what other choices would find.
- If you want a different limit on gaps at different depths, split the water into bands.
- Each stripe under the map is a cast that a catalog would have offered, with its holes marked. Click one to open a sheet of its readings.
- Pick out up to six casts, in the charts or the table, to compare their profiles with the median.
- The search and your picks are in the address, so "Copy link" shares them, and Back undoes a change.

## Its rules

The brief, SPEC.md, demands three things.

1. **A cast qualifies only if every requested variable covers the depth range with good readings and no oversized gap.**
2. **Regions that cross the date line, and seasons that cross New Year, work like any others.**
3. **Thinning never empties an area and year that had a qualifying cast.**

The rest are the page's answers to what the brief leaves open.

### Which casts qualify

- **A cast qualifies** if it's in the region, the months and the years, and each requested variable covers the range by itself. At least one variable is always requested.
- **Only a reading that's flagged good counts.** Suspect, bad and unchecked ones don't.
- **A variable covers the range** if it has a good reading at or above the top, one at or below the bottom, at least one in the range, and no gap over its limit on the way. Two readings just outside a narrow range don't cover it, however close they are, so a very narrow range finds few casts or none.

### Gaps and bands

- **The water can be split into bands** at up to three depths, in whole meters from 1 to 1,999, no two alike. Each band has its own limit on gaps.
- **A gap's limit** is the smallest of the bands that it reaches into between your depths. A gap equal to its limit is allowed, and one that straddles an end or a split counts in full. Touching a band at a split isn't reaching into it, and a band needs no reading of its own. Raising a limit never stops a cast from qualifying.
- **Both halves of a split band start with its limit,** so splitting never changes which casts are kept. A split moves anywhere strictly between its neighbors, and removing it joins its bands under the smaller limit.
- **Changing your depths leaves the splits alone.** A band with no thickness between your depths is marked as unused. It can still be edited, and affects nothing.
- **A cast's worst gap** is the one that's the largest share of its limit, and of two with equal shares, the wider. With no splits, that's its widest. Once there's a split, the table and the sentences give it with its limit.

### Regions

- **A region** is a box in whole degrees that includes its edges. It runs eastward from its west edge, and all the way round if both edges are the same meridian.
- **If a region goes all the way round,** pulling a corner east moves its west edge, and pulling one west moves its east edge, however the map is panned.

### Years

- **Your years include both the first and the last,** and an empty field sets no limit at its end. So widening them never stops a cast from qualifying.
- **Each unbroken run of your months belongs to the year in which it begins,** and all twelve months are a calendar year. So the winter of 2021 begins in 2021, and choosing a month never changes the year of a run that it doesn't join. When a run crosses New Year, the line under the headline names both calendar years, as in "2021–22" or "from 2021–22". While a year is set, a note above the fields then gives the first and last of your months in it, as in "2021 is Dec 2021 to Feb 2022". Fields, links and suggested years are plain years.
- **Casts from other years are lost at "In season",** and look on the map like those from other months. The sheet of such a cast says "Outside your years".

### Thinning

- **An area** is a square of 1°, 2°, 5° or 10° on a fixed grid.
- **Thinning counts years as the search does,** so December 2019 competes with January 2020, and with July 2019 if that's chosen too. You can choose calendar years instead, which doesn't change the search's own years. Thinning never empties an area's year of the kind that's chosen, but it may empty one of the other kind.
- **The best cast** is the one whose worst gap is the smallest share of its limit, compared exactly. Equal shares go to the most good readings in the range, and then to the earliest date.

### Counts and advice

- **The dial's count for a month** is of that month's casts that would qualify once it's chosen, with the years counted as they would be then.
- **A band's bars** count the casts that would qualify if only its limit changed.
- **When gaps alone leave nothing,** "Allow …" takes the best cast that's good at the ends and between. It raises only the limits that this cast breaks, each just enough, in one step.
- **When your years lose all the casts in your region and months,** the advice lists the years that have some.

### The stripes, the charts, the table and the download

- **A split is drawn** on the stripes, the charts and the sheet if it's strictly between your depths.
- **Every calendar year on a page of stripes has a mark** at its first stripe there, and its label is only ever at that mark. Labels never overlap or leave the screen. Where there's no room, the years with fewest stripes give up their labels, and of two with as many, the later one does.
- **A click on the stripes or a chart takes the cast that's highlighted,** at any screen scale. A finger takes the one that it lands on.
- **Any change to the search or to thinning returns the table and the stripes to their first page,** by Back too. The table's order, rows per page and tab stay. Picking or opening a cast leaves both pages alone.
- **Changing the search or thinning keeps your picks.** One whose cast isn't kept is hidden, and comes back in its color when the cast does. If a new pick needs its color, it's dropped, and the page says so.
- **The download** has the good readings in the range, and the nearest one beyond an end that has none exactly on it.

### Links, examples and Back

- **A link is read whole or not at all.** If any part of its search is missing or unreadable, or its picks or years are unreadable, the page says so and shows the first example. Other parameters are ignored.
- **A link writes the bands from the top down,** as in `gap=50_300_150` for 50 m down to 300 m and 150 m below. It writes the years as `years=2021_2024` or `years=2021_any`, and leaves them out if neither is set. The picks and the years come before the parts that a link needs, so cutting it short can't lose just them.
- **Choosing an example** replaces the whole search, so it removes the splits and empties both years.
- **Back undoes one change,** such as a click, a typed number, a drag or a pick. Key presses in a row on one slider's thumb count as one, apart from any drag before them.

### Fields

- **A field takes a whole number within its limits,** written as 1500 or 1,500. It needn't take other scripts' digits, or other ways to group them. Whatever a field shows, typing it back leaves the search as it was.
- **A bad entry is refused with the reason, and changes nothing.** The field goes back to its last value. If the entry wasn't a number that the field takes, the refusal names its limits.
- **A year is from 1900 to 2100,** and is shown with no comma. The first can't be after the last. Only a year's field can be left empty.
- **An edge is written as on the rest of the page,** such as 155°W, 72°S, 0° or 180°. Its field takes that in either case, with or without the degree sign or a space. A number with no letter is east or north, unless it has a minus. A sign together with a letter is refused, as is a letter of the other axis, and the refusal shows both forms.
- **Leaving a field enters it, as Enter does.** The exception is a new split, which is only made by Enter or its button.

### Presses and the focus

- **Pressing something while a field is half typed** gives the same result as Enter and then that control, at any window size. Nothing moves under the press, since the entry is made as you let go, or as a slider first moves. If the entry removes or disables the control, the press does nothing more.
- **The corner, thumb or stripe that you pressed is the one that you get,** even if your entry moves it. If the entry takes the stripe away, nothing opens.
- **On the map, places are those that it showed as you pressed.** A typed edge shows once you let go, and after a drag the map stays where it is.
- **A button that vanishes hands on the focus.** "Allow … m" leaves it on the headline. Removing a split leaves it on the next split's button, or else on the group of bands. "… was kept instead" leaves it in the sheet, and closing that returns it to where it was before a sheet was opened.

## Known limits

- A double click on a split's remove button can remove two splits, since the next one's button takes its place.
- The dashed median can cut corners, so it may differ from the figure under the chart.
- On a touch screen, a scroll that starts on a slider moves it.
- Closing the phone's sheet by Escape or a swipe drops a half-typed entry.

## What's proved

`stet prove` proves that these hold for every catalog and search. They're about the answers that the code works out, and don't promise that it finishes without a panic. Reading your controls and showing the answers are only tested, as the next section says.

**Which casts are kept** (`findings.stet`, `search.stet`, `hole_proofs.stet`, `profile.stet`, `region.stet`)

- Every kept cast qualifies, and none is kept twice. Without thinning, every cast that qualifies is kept.
- A kept cast has a good reading of each requested variable between your depths.
- It has no gap wider than the limit of any band that the gap reaches into between your depths.
- A cast that's turned away really fails the test that the search blames.
- A region has just the places on or between its edges, wherever the date line falls.

**Gaps and bands** (`bands.stet`, `band_proofs.stet`, `search.stet`, `findings.stet`)

- Raising a limit never stops a cast from qualifying.
- Splitting a band, or changing an unused band's limit, never changes which casts are kept, thinned or not.
- There are at most three splits, in order and no two alike. Adding one fails only if it's a fourth or is already there, and then nothing changes.
- Removing a split gives the joined band the smaller limit, and changes no other.
- A cast's worst gap is the one that's the largest share of its limit, and of two with equal shares, the wider.

**Years** (`period.stet`, `season.stet`, `year_proofs.stet`)

- Your years include both ends, and the first is never after the last.
- Widening them never stops a cast from qualifying. With both empty, no cast is turned away for its year.
- Each unbroken run of chosen months is in the year in which it begins, and all twelve are a calendar year. So with June, December and January, "2021" is June 2021, December 2021 and January 2022.
- Choosing a month never changes the year of a run that it doesn't join, or the verdict on any cast in that run.
- Your years never cut an unbroken run of chosen months in two, unless all twelve are chosen. The casts of a single year are less than twelve months apart.

**Thinning** (`thinning.stet`, `season.stet`, `findings.stet`)

- A cast competes only with those in its square of the grid and in its year, by season or by the calendar as you chose.
- By season, a square's casts from one unbroken run of chosen months all compete, in the year in which that run begins, unless all twelve are chosen.
- Each area and year that had a qualifying cast keeps exactly one, and no qualifying cast there is better. Better means a worst gap that's a smaller share of its limit, then more good readings, and then an earlier date.

**Counts and advice** (`outcomes.stet`, `what_if.stet`)

- The number that "hold up" is the number that qualify, before any thinning.
- The dial's count for a month is how many of that month's casts would qualify once it's chosen. With a year set, choosing it can also change the other months' casts.
- A bar's count is how many casts would qualify if only its band's limit changed.
- The advice suggests just the years that have a cast in your region and months. That cast may not qualify.
- If any cast fails only for its gaps, there's an "Allow …" offer that makes the best such cast qualify. It moves no split, lowers no limit, and raises none further than that cast needs.

**The download and the stripes** (`profile.stet`, `year_marks.stet`)

- The readings that are taken from a profile for download are all good, none is taken twice, and they still cover your depths. They include every good one between your depths, and at most the nearest beyond each end. Gathering them from the kept casts into a file is only tested.
- Every calendar year on a page of stripes has a mark, at its first stripe. No two labels overlap, and a year only loses its label to one in the way that has at least as many stripes. Measuring a label's width is only tested.

## What's only tested

No proof covers the controls or the screen. `stet test` runs the tests, which need Chromium and take several minutes. One of them follows the example above.

- **What you do** is tested in a browser. That covers gestures and the regions that they draw, links, picks, Back, paging, the focus, and each field's forms, its limits and what it says when it refuses. Presses that leave a typed field are compared with Enter and then the same press, by mouse and finger, and clicks are compared with the highlight at four screen scales.
- **What the page shows** is read back, and its figures are compared with a slow, separate finder in `plain.tests`. That covers the funnel's other totals, the medians, all labels and sentences, which advice is shown, the map, the stripes and their marked gaps, the charts, and the table and its order. The slow finder also checks the search on generated catalogs, seasons, years and bands.
- **The download** is compared line for line with that finder's, and with lines written by hand for each variable and hemisphere.

The toy ocean is only checked for plausible values, and the coasts are sketched by hand. The sums for zooming by Ctrl and the wheel are tested, but the event itself has only been tried by hand, since the test browser's wheel carries no held keys.

The limits on values, such as that a range's top is above its bottom, that a search has a variable or that a split is moved between its neighbors, are checked at run time wherever the compiler hasn't proved them.

## The code

It's all in `site/src`, and `stet run --watch` reloads the page as you edit it.

- The files that "What's proved" names are the rules, and have no state or views. `cruises.stet` and `water.stet` make up the casts, `finder.stet` and `comparison.stet` hold the state, and `views/` draws it.
- `presses.stet` holds back a field's entry during a press, so a field that's entered by leaving it should be a `NumberField`.
- A file's tests are beside it. Those of Back, paging and the focus cut across files, and are in `back.tests`, `views/paging.tests` and `views/focus.tests`. The page tests share the helpers in `views/steps.tests`, `views/readouts.tests` and `views/addresses.tests`.
- The spec functions and the slow finder look like copies of the code on purpose. Keep them apart from the code that they check, or one slip would change both.

The page uses Stet's look, data table, pagination, gestures, range slider, dialogs, tabs, toasts, tooltips and icons. It leaves out extra/zoomable, which is for a picture with edges, since this map wraps round and a drag on it draws. It leaves out the combobox's MultiSelect, since twelve months and four variables are better all in sight, and extra/panes, since the page scrolls as one and its controls need no resizing.
