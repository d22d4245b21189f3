# Reviews

## 2027-01-08, at 5178977

No wrong cast, count or reading was found. There are two bugs in the controls, and neither is grave.

### What was tried

All of it was on the built site, in headless Chromium.

- A separate finder, written from README.md, agreed with the page on 250 random searches: the funnel, dial, sampled bars, medians, suggested years, 33 offers, and 141 downloads line for line. They had regions over the date line, seasons over New Year or in pieces, years, bands and thinning.
- Through 700 random entries, clicks, drags, Backs and Forwards, the side panel's number fields and the funnel always matched the address, and nothing panicked.
- Odd years in the fields and in links, one link cut at every place, the same entry twice and after Back, a seventh pick, a hidden pick replaced and brought back, Ctrl and the wheel, and touch in a window of 375 by 667.
- The whole world with four bands. A change took under a second, and so did the 10 MB download.

### Bugs

**1. A click that leaves a typed field can be lost, with no warning.** Leaving a field enters it, so the entry and the click should both take effect, as they do for most controls and window sizes. In each case below, type without pressing Enter, and then click once. The entry is taken, and the button does nothing.

- In a window 1,280 px wide, choose "Southern Ocean summer". Type 2021 in First year, Tab, type 2024, and click "Download". No file is saved, and the button is now on the next line. With Enter first, the file is saved, as it is at 1,366 px.
- At 1,200 px, open the page and click "Copy link". Type 2021 in First year, and click "Copy link" again. The page shows "from 2021" and 18 casts, but the clipboard still has the link to all years and 67 casts, so she'd send the wrong search.
- At 1,400 px, open the page and add a split at 300 m. Type 200 as the bottom depth, and click "Keep the best per area and year". Thinning stays off. Or type 50 as the split's depth and click its remove button, and the split stays.

**2. One Back undoes both a slider's drag and the key presses after it.** Open the page, drag the gap's slider from 100 m to 160 m, press the right arrow for 170 m, and go Back. That should give 160 m, since README.md says that Back undoes one change, and counts a drag as one and a run of key presses as one. It gives 100 m, and 160 m isn't in the history. The depth slider does the same: drag its deep end from 900 m to 1,700 m, nudge it to 1,710 m, and Back gives 900 m.

### For the owner to decide

README.md allows the first four of these, and doesn't speak of the last.

1. **Should December and January move a whole search into the next year?** This goes further than the open question about winters. The ticket says that the search "takes only those years". In both cases below the line still says "2021", and the only warning is the small note "2021 is Dec 2021 to Nov 2022".
   - Choose "Arabian Sea monsoon", 2021 to 2021, which keeps 12 casts of 2021. Add December and then January, each of which shows 0 on the dial as it's clicked. All 12 go, and the download is 3 casts of June **2022**, though June to September doesn't cross New Year.
   - Choose "Deep North Atlantic", 2021 to 2021, which keeps 6 casts of April and May 2021. Turn off November, which had none. All 6 go, and the download is 8 casts of July to October **2022**.
2. **Should a last year of 2021 keep casts dated 2022?** That's README.md's open question. On the opening search, 7 of the 58 casts "up to 2021" are from February 2022. With 2021 to 2021 and thinning by "Calendar years", four of the five rows are the best of "2022".
3. **May thinning empty a calendar year?** "Southern Ocean summer", thinned at 5°, drops KIT566-06 of 1 Jan 2019, its area's only qualifying cast of 2019. It counts with the summer of 2018–19.
4. **Should the advice suggest years that find nothing?** For the monsoon in 2015 to 2016, it suggests nine years. Four of them (2014, 2019, 2020 and 2023) give "The catalog lists no such casts."
5. **Should a click act on a search that she hasn't seen yet?** Open the page and enter a largest gap of 30 m. Type 2021 in First year with no Enter, and click "Allow 46 m". The limit becomes 60 m, which is the offer for the new years.
