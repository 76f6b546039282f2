[
  {"type": "stoppage", "vessel": "Aurora", "at_minute": 120, "minutes": 90},
  {"type": "late", "vessel": "Dunlin", "until": "2027-01-06T15:00:00Z"}
]
