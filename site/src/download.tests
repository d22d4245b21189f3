import ./samples { profile_at, sample_cast, winter_search }

test "the file has only the kept casts, requested variables and good readings that span the range" {
  var cast =
    sample_cast(name: "B", longitude: -17_905, oxygen: [0, 90, 140, 200, 210], bad: [95, 170])
  cast.profiles[:nitrate] = profile_at([150])
  expect readings_csv([sample_cast(), cast], [1], winter_search()).lines() == [
    "cast,date,latitude,longitude,variable,depth_m,value,unit",
    "B,2020-01-15,5.00,-179.05,oxygen,90,9.0,umol/kg",
    "B,2020-01-15,5.00,-179.05,oxygen,140,14.0,umol/kg",
    "B,2020-01-15,5.00,-179.05,oxygen,200,20.0,umol/kg",
  ]
}
