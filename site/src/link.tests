import test_tabs { css, open_tab, role }
import ./cruises { catalog }
import ./plain { Wish }
import ./samples { winter_search }

const shared =
  "/?region=100_-90_-30_60&months=1_11_12&vars=nitrate&depths=0_450&gap=90&thin=off_2_season"

fn read_address(address: Str) -> Link? {
  pairs = (address.cut('?').1 else "").split('&').list()
  Link.read(
    name => pairs.filter_map(pair => pair.strip_prefix("{name}=")).first().map(it => Text(it))
  )
}

test "any region, season and thinning read back the same" (
  region: Region,
  months: List<Month>,
  thinned_by: Thinning,
) {
  link = Link { asked: Search { ..winter_search(), region, season: Season(months) }, thinned_by }
  expect read_address("{link.address()}") == link
}

test "a link with any part damaged isn't read" {
  (good, damaged) = each(
    ("100_", "181_"),
    ("-30_60", "60_60"),
    ("_12", "_13"),
    ("nitrate", ""),
    ("nitrate", "nitrate_iron"),
    ("0_450", "450_450"),
    ("450", "2001"),
    ("gap=90", "gap=0"),
    ("_2_", "_3_"),
    ("&thin", "&thi"),
  )
  expect read_address(shared) is not none
  expect read_address(shared.replace(good, damaged)) is none
}

test "a shared link opens its search" with test_tabs {
  wish = Wish {
    west: 100,
    east: -90,
    south: -30,
    north: 60,
    months: [11, 12, 1],
    variables: [:nitrate],
    top: 0,
    bottom: 450,
    max_gap: 90,
  }

  expect open_tab(shared).texts(css(".funnel b")) == wish.funnel(catalog())
}

test "a search outlasts a reload, and Back undoes one change" with test_tabs {
  tab = open_tab("/")
  tab.click("Nov")
  tab.click("Mar")
  tab.reload()
  expect tab.texts(css(".dial b")) == ["Nov–Mar"]
  tab.back()
  expect tab.texts(css(".dial b")) == ["Nov–Feb"]
}

test "she's told if her link is damaged, until she changes the search" with test_tabs {
  tab = open_tab("/?region=100_-90")
  expect tab.has_text(role(:alert), "couldn't be read")
  tab.click("Nov")
  expect tab.count(css(".alert")) == 0
}

test "the link that's copied is to the search on the screen" with test_tabs {
  tab = open_tab(shared)
  tab.click("Feb")
  tab.click("Copy link")
  expect (tab.copied() else "").ends_with(shared.replace("months=1_", "months=1_2_"))
}
