import test_tabs { open_tab }
import ./cast { Variable }
import ./cruises { catalog }
import ./plain { Wish, southern_summer }
import ./profile { Profile, Reading }
import ./samples { profile_at, sample_cast, winter_search }

test "the file has only the kept casts, requested variables and good readings that span the range" {
  var cast =
    sample_cast(name: "B", longitude: -17_905, oxygen: [0, 90, 140, 200, 210], bad: [95, 170])
  cast.profiles[:nitrate] = profile_at([150])
  expect readings_csv([sample_cast(), cast], [1], winter_search()).lines() == [
    "cast,date,latitude,longitude,variable,depth_m,value,unit",
    "B,2020-01-15,5.00,-179.05,oxygen,90,9.0,umol/kg",
    "B,2020-01-15,5.00,-179.05,oxygen,140,14.0,umol/kg",
    "B,2020-01-15,5.00,-179.05,oxygen,200,20.0,umol/kg",
  ]
}

fn top_and_bottom(top: F64, bottom: F64) -> Profile {
  Profile([
    Reading { depth: 100, value: top, flag: :good },
    Reading { depth: 200, value: bottom, flag: :good },
  ])
}

test "each variable has its own unit and decimals, and a value keeps its sign" {
  var cast = sample_cast(latitude: -6050, date: "2019-12-03")
  cast.profiles[:oxygen] = top_and_bottom(321.26, 180.0)
  cast.profiles[:temperature] = top_and_bottom(-1.796, 0.504)
  cast.profiles[:salinity] = top_and_bottom(33.9876, 34.5)
  cast.profiles[:nitrate] = top_and_bottom(0.24, 31.96)
  asked = Search { ..winter_search(), variables: Variable.all }
  expect readings_csv([cast], [0], asked).lines()[1..] == [
    "A,2019-12-03,-60.50,175.00,oxygen,100,321.3,umol/kg",
    "A,2019-12-03,-60.50,175.00,oxygen,200,180.0,umol/kg",
    "A,2019-12-03,-60.50,175.00,temperature,100,-1.80,degC",
    "A,2019-12-03,-60.50,175.00,temperature,200,0.50,degC",
    "A,2019-12-03,-60.50,175.00,salinity,100,33.988,PSU",
    "A,2019-12-03,-60.50,175.00,salinity,200,34.500,PSU",
    "A,2019-12-03,-60.50,175.00,nitrate,100,0.2,umol/kg",
    "A,2019-12-03,-60.50,175.00,nitrate,200,32.0,umol/kg",
  ]
}

test "a position is written exactly, beside the equator, the poles and the date line too" {
  (latitude, north) = each((-9000, "-90.00"), (-1, "-0.01"), (0, "0.00"), (9000, "90.00"))
  (longitude, east) = each((-18_000, "-180.00"), (-1, "-0.01"), (0, "0.00"), (17_999, "179.99"))
  cast = sample_cast(latitude: latitude, longitude: longitude)
  expect readings_csv([cast], [0], winter_search()).lines()[1]
    == "A,2020-01-15,{north},{east},oxygen,100,10.0,umol/kg"
}

test "the file that she gets is the plain finder's, line for line, thinned or not" with test_tabs {
  wish = Wish { ..southern_summer, variables: Variable.all }
  qualifying = wish.qualifying(catalog())
  thinned = wish.thinned(qualifying, 5, 11)
  expect 0 < thinned.size < qualifying.size

  tab = open_tab("/")
  tab.click("Southern Ocean summer")
  tab.click("Nitrate")
  tab.click("Download {qualifying.size} casts")
  tab.click("Keep the best per area and year")
  tab.click("Download {thinned.size} casts")
  files = tab.downloads()
  expect files[0].name == "made-up-ocean-profiles.csv"
  expect files[0].text().lines().map(line => Text(line)) == wish.file_lines(qualifying)
  expect files[1].text().lines().map(line => Text(line)) == wish.file_lines(thinned)
}
