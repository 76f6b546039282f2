{
  "bookings": {
    "Aurora": {"position": 175, "arrival": "2027-01-06T01:00:00Z", "departure": "2027-01-06T10:00:00Z"},
    "Bittern": {"position": 10, "arrival": "2027-01-06T01:00:00Z", "departure": "2027-01-06T08:00:00Z"},
    "Corvus": {"position": 175, "arrival": "2027-01-06T12:00:00Z", "departure": "2027-01-06T22:00:00Z"},
    "Dunlin": {"position": 110, "arrival": "2027-01-06T06:00:00Z", "departure": "2027-01-06T12:00:00Z"}
  },
  "refused": {"Goliath": "too_deep"}
}
