const sample = `
  {
    "quay": [{"from": 0, "to": 100, "depth": 8}, {"from": 100, "to": 250.5, "depth": 11.25}],
    "tide": [
      {"time": "2027-01-06T00:00:00Z", "height": -0.2},
      {"time": "2027-01-06T00:50:00Z", "height": 3.105}
    ],
    "margin": 0.5,
    "vessels": {"Tern": {
      "length": 90, "stern_clearance": 5, "bow_clearance": 10,
      "earliest_arrival": "2027-01-06T01:00:00Z",
      "cargo": [{"minute": 0, "tonnes": 0}, {"minute": 120, "tonnes": 900}],
      "drafts": [{"tonnes": 0, "draft": 3}, {"tonnes": 1000, "draft": 6}]
    }}
  }
  `

test "a scenario is read from JSON" {
  scenario = json.decode_strict<Scenario>(sample)
  expect scenario.quay_end() == 250.5
  expect scenario.tide_end().minute - scenario.tide_start().minute == 50
  expect scenario.vessels["Tern"].work_minutes() == 120
}

fn error_after(good: Str, bad: Str) -> Text {
  _ = json.decode_strict<Scenario>(sample.replace(good, bad)) catch e {
    return "{e.path} {e.reason}"
  }

  "no error"
}

test "a mistake is reported with its place" {
  expect error_after(`"from": 100`, `"from": 101`)
    == "quay must have each section start where the one before it ends"
  expect error_after(`"to": 100,`, `"to": 0,`) == "quay[0] must end after it starts"
  expect error_after("T00:50", "T00:00") == "tide must be in rising order, with no repeats"
  expect error_after("T00:50", "T01:01") == "tide must have predictions at most 60 minutes apart"
  expect error_after(`"minute": 0`, `"minute": 5`) == "vessels.Tern.cargo must start at minute 0"
  expect error_after(`"length": 90`, `"length": 0`) == "vessels.Tern.length must be more than 0"
  expect error_after(`"margin": 0.5`, `"margin": -0.5`) == "margin must be 0 to 1000000"
  expect error_after("3.105", "3.1055")
    == "tide[1].height must have at most 3 digits after the point"
}
