import ./testing/scenes { wheat_in }

fn tonight_at(zone: Str, timestamp: Str) -> Text {
  "{night_at(time.parse(timestamp) else panic("not a time"), zone)}"
}

test "a night lasts until 6 the next morning, in the season's own zone" {
  expect tonight_at("America/Chicago", "2027-03-02T05:59:59-06:00") == "2027-03-01"
  expect tonight_at("America/Chicago", "2027-03-02T06:00:00-06:00") == "2027-03-02"
  expect tonight_at("America/Chicago", "2027-03-02T23:59:00-06:00") == "2027-03-02"
  expect tonight_at("Australia/Perth", "2027-03-01T22:00:00Z") == "2027-03-02"
}

test "a night still ends at 6 when the clocks have gone forward during it" {
  expect tonight_at("America/Chicago", "2027-03-14T05:59:00-05:00") == "2027-03-13"
  expect tonight_at("America/Chicago", "2027-03-14T06:00:00-05:00") == "2027-03-14"
}

fn next_to_begin_at(zone_name: Str, timestamp: Str) -> Text {
  season = Season { name: "Wheat", note: "", terms: wheat_in(zone_name).terms }
  "{season.next_to_begin(time.parse(timestamp) else panic("not a time"))}"
}

test next_to_begin_at {
  "America/Chicago", "2027-03-02T17:59:59.999-06:00" => "2027-03-02"
  "America/Chicago", "2027-03-02T18:00:00-06:00"     => "2027-03-03"
  "America/Chicago", "2027-03-03T00:00:00-06:00"     => "2027-03-03"
  "America/Chicago", "2027-03-03T06:00:00-06:00"     => "2027-03-03"

  // The clocks have gone forward that morning, and then back.
  "America/Chicago", "2027-03-14T17:59:00-05:00"     => "2027-03-14"
  "America/Chicago", "2027-03-14T18:00:00-05:00"     => "2027-03-15"
  "America/Chicago", "2027-11-07T17:59:00-06:00"     => "2027-11-07"
  "America/Chicago", "2027-11-07T18:00:00-06:00"     => "2027-11-08"
  "Asia/Kolkata", "2027-12-31T12:30:00Z"             => "2028-01-01"
}
