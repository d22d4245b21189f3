# Reviews

## 2027-01-08, at 5178977

No wrong cast, count or reading was found. There are two bugs in the controls, and neither is grave.

### What was tried

All of it was on the built site, in headless Chromium.

- A separate finder, written from README.md, agreed with the page on 250 random searches: the funnel, dial, sampled bars, medians, suggested years, 33 offers, and 141 downloads line for line. They had regions over the date line, seasons over New Year or in pieces, years, bands and thinning.
- Through 700 random entries, clicks, drags, Backs and Forwards, the side panel's number fields and the funnel always matched the address, and nothing panicked.
- Odd years in the fields and in links, one link cut at every place, the same entry twice and after Back, a seventh pick, a hidden pick replaced and brought back, Ctrl and the wheel, and touch in a window of 375 by 667.
- The whole world with four bands. A change took under a second, and so did the 10 MB download.

### Bugs

**1. A click that leaves a typed field can be lost, with no warning.** Leaving a field enters it, so the entry and the click should both take effect, as they do for most controls and window sizes. In each case below, type without pressing Enter, and then click once. The entry is taken, and the button does nothing.

- In a window 1,280 px wide, choose "Southern Ocean summer". Type 2021 in First year, Tab, type 2024, and click "Download". No file is saved, and the button is now on the next line. With Enter first, the file is saved, as it is at 1,366 px.
- At 1,200 px, open the page and click "Copy link". Type 2021 in First year, and click "Copy link" again. The page shows "from 2021" and 18 casts, but the clipboard still has the link to all years and 67 casts, so she'd send the wrong search.
- At 1,400 px, open the page and add a split at 300 m. Type 200 as the bottom depth, and click "Keep the best per area and year". Thinning stays off. Or type 50 as the split's depth and click its remove button, and the split stays.

**2. One Back undoes both a slider's drag and the key presses after it.** Open the page, drag the gap's slider from 100 m to 160 m, press the right arrow for 170 m, and go Back. That should give 160 m, since README.md says that Back undoes one change, and counts a drag as one and a run of key presses as one. It gives 100 m, and 160 m isn't in the history. The depth slider does the same: drag its deep end from 900 m to 1,700 m, nudge it to 1,710 m, and Back gives 900 m.

### For the owner to decide

README.md allows the first four of these, and doesn't speak of the last.

1. **Should December and January move a whole search into the next year?** This goes further than the open question about winters. The ticket says that the search "takes only those years". In both cases below the line still says "2021", and the only warning is the small note "2021 is Dec 2021 to Nov 2022".
   - Choose "Arabian Sea monsoon", 2021 to 2021, which keeps 12 casts of 2021. Add December and then January, each of which shows 0 on the dial as it's clicked. All 12 go, and the download is 3 casts of June **2022**, though June to September doesn't cross New Year.
   - Choose "Deep North Atlantic", 2021 to 2021, which keeps 6 casts of April and May 2021. Turn off November, which had none. All 6 go, and the download is 8 casts of July to October **2022**.
2. **Should a last year of 2021 keep casts dated 2022?** That's README.md's open question. On the opening search, 7 of the 58 casts "up to 2021" are from February 2022. With 2021 to 2021 and thinning by "Calendar years", four of the five rows are the best of "2022".
3. **May thinning empty a calendar year?** "Southern Ocean summer", thinned at 5°, drops KIT566-06 of 1 Jan 2019, its area's only qualifying cast of 2019. It counts with the summer of 2018–19.
4. **Should the advice suggest years that find nothing?** For the monsoon in 2015 to 2016, it suggests nine years. Four of them (2014, 2019, 2020 and 2023) give "The catalog lists no such casts."
5. **Should a click act on a search that she hasn't seen yet?** Open the page and enter a largest gap of 30 m. Type 2021 in First year with no Enter, and click "Allow 46 m". The limit becomes 60 m, which is the offer for the new years.

## 2027-01-08, at c8d72ba

This looked where the review above didn't, mostly at the map, the stripes, the charts, the cast sheet and the table. No wrong verdict, count or reading was found. There are three bugs in what the pointer takes. The code is as it was at the review above, so its two bugs still stand.

### What was tried

All of it was on the built site, in headless Chromium. Phones and scaled screens were emulated.

- On 30 random searches with bands, thinning and narrow ranges, 360 stripes were clicked. Each one's holes, and its sheet's verdict and sentence, agreed with a meter-by-meter check of the readings that the sheet draws. So did 37 casts that were "kept instead", and the picked casts' lines and values.
- Every page of a table of 301 casts, in all eight orders. No row was lost, doubled or out of order.
- Screens scaled to 100%, 125%, 150% and 200%, windows of 320 by 568 and 844 by 390, dark mode, and the time zones on either side of the date line, with German and Arabic settings.
- Drags that leave the map, are interrupted by the right button, or begin while a field is half entered. Slider thumbs pushed into each other, Back or a reload straight after a drag, double clicks, and 300 changes in 12 seconds.
- Huge numbers in fields and links, ranges of 0–1 m and 1,990–2,000 m, and four ways to leave the phone's sheet with a year half entered.
- Pointing, picking and sorting with 2,433 casts kept. Each took under a quarter of a second.

### Bugs

The window is 1,400 by 900 in each.

**1. On a scaled screen, a click can take a different cast from the one that's highlighted.** Pointing at a line or a stripe highlights a cast, so a click there, with the mouse held still, should pick or open that cast. It always did at 100%. These are from the opening search, at random screen pixels:

| Screen's scale | Clicks that picked another line | Clicks that opened another stripe |
|-|-|-|
| 100% | 0 of 49 | 0 of 40 |
| 125% | 15 of 49 | 4 of 40 |
| 150% | 8 of 49 | 1 of 40 |
| 200% | 5 of 49 | 2 of 40 |

To see it, start Chromium with `--force-device-scale-factor=2` and open the page.

- Point at the stripes, 624.5 px from the window's left. The caption says "FUL417-01, 21 Jan 2018". Click, and the sheet is that of ALB264-06.
- Point at the oxygen chart, 161.5 px from its plot's left and 116.3 px from its top, which is at 377 m. The line of TER232-05, of December 2018, is highlighted. Click, and KIT243-13, of December 2014, is picked. A highlighted line has no name beside it, so she may well not notice.

**2. A press on the map that leaves a typed edge lands in the wrong place.** Open the page, and type 170E in West with no Enter. Then do one of these. The map moves as she presses, and each acts about 8° east of the place that she pressed. With Enter first, each does the right thing.

- Pull the northeast corner up from 53°N to 58°N. The region should be 28°N to 58°N, 170°E to 155°W, with 74 casts. Instead it's replaced by a sliver, 53°N to 58°N, 147°W to 146°W, with none.
- Drag from 45°N 175°W to 35°N 160°W. The west edge should be 175°W, with 12 casts. It's 167°W, with 4, even if she waits for the map to settle before she moves to 160°W.
- Click the dot of SKU338-04, at 37.83°N 172.32°E. No sheet opens.

This is akin to the first bug of the review above, but here it's the map's view that moves, and a drag gives a wrong region.

**3. The west corners of a region that goes all the way round can't be pulled east.** Choose "Southern Ocean summer", and pull either corner at the map's left edge to 70°W. README.md says to "pull one of its corners", so the region should become 70°W to 180°. It stays "all longitudes", with the same 43 casts. The corners at the right edge work, and so does the west corner of a region that's 359° wide.

### For the owner to decide

1. **Should a double click remove two splits?** Take the opening search with 50 m down to 300 m, 150 m to 500 m, 200 m to 700 m and 250 m below, and double-click the 300 m split's remove button. The 500 m split goes too, so 50 m applies down to 700 m, and 91 casts become 4.
2. **Should narrowing her depths lose casts?** README.md says that it may. The opening search keeps 67 casts for 100–900 m, 40 for 500–510 m and none for 500–501 m, though all 67 cover those depths within her limit. The advice suggests "fewer variables, or other depths", and doesn't say that a wider range would help.
3. **Should the dashed median match the figure under it?** Over a deep range it cuts the corner at the bottom of the mixed layer. Choose "Arabian Sea monsoon", with oxygen and temperature, 0–2,000 m and a gap of 200 m. At 35 m the oxygen median reads 203.6, and the line is drawn at 195.5. At 45 m the temperature reads 26.34, and is drawn at 25.65.
4. **Should a scroll that starts on a slider change the search?** In the phone's sheet, a finger that lands on the middle of the gap's slider and moves straight down changes 100 m to 160 m. The depth slider does the same. Chromium's own sliders act like this, but these span a sheet that she has to scroll.
