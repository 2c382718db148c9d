fn tonight_at(zone: Str, timestamp: Str) -> Text {
  "{night_at(time.parse(timestamp) else panic("not a time"), zone)}"
}

test "a night lasts until 6 the next morning, in the season's own zone" {
  expect tonight_at("America/Chicago", "2027-03-02T05:59:59-06:00") == "2027-03-01"
  expect tonight_at("America/Chicago", "2027-03-02T06:00:00-06:00") == "2027-03-02"
  expect tonight_at("America/Chicago", "2027-03-02T23:59:00-06:00") == "2027-03-02"
  expect tonight_at("Australia/Perth", "2027-03-01T22:00:00Z") == "2027-03-02"
}

test "a night still ends at 6 when the clocks have gone forward during it" {
  expect tonight_at("America/Chicago", "2027-03-14T05:59:00-05:00") == "2027-03-13"
  expect tonight_at("America/Chicago", "2027-03-14T06:00:00-05:00") == "2027-03-14"
}
