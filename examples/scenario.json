{
  "quay": [
    {"from": 0, "to": 160, "depth": 7},
    {"from": 160, "to": 400, "depth": 10.5},
    {"from": 400, "to": 520, "depth": 8.5}
  ],
  "margin": 0.5,
  "vessels": {
    "Aurora": {
      "length": 190, "stern_clearance": 15, "bow_clearance": 15,
      "earliest_arrival": "2027-01-06T00:00:00Z",
      "cargo": [{"minute": 0, "tonnes": 0}, {"minute": 540, "tonnes": 40000}],
      "drafts": [{"tonnes": 0, "draft": 6}, {"tonnes": 20000, "draft": 9.4}, {"tonnes": 45000, "draft": 13}]
    },
    "Bittern": {
      "length": 90, "stern_clearance": 10, "bow_clearance": 10,
      "earliest_arrival": "2027-01-06T01:00:00Z",
      "cargo": [{"minute": 0, "tonnes": 3000}, {"minute": 180, "tonnes": 0}, {"minute": 420, "tonnes": 2500}],
      "drafts": [{"tonnes": 0, "draft": 3}, {"tonnes": 3500, "draft": 6.2}]
    },
    "Corvus": {
      "length": 170, "stern_clearance": 15, "bow_clearance": 15,
      "earliest_arrival": "2027-01-06T03:00:00Z",
      "cargo": [{"minute": 0, "tonnes": 28000}, {"minute": 600, "tonnes": 0}],
      "drafts": [{"tonnes": 0, "draft": 5.5}, {"tonnes": 30000, "draft": 11}]
    },
    "Dunlin": {
      "length": 140, "stern_clearance": 10, "bow_clearance": 10,
      "earliest_arrival": "2027-01-06T06:00:00Z",
      "cargo": [{"minute": 0, "tonnes": 0}, {"minute": 360, "tonnes": 9000}],
      "drafts": [{"tonnes": 0, "draft": 4.5}, {"tonnes": 10000, "draft": 8.6}]
    },
    "Goliath": {
      "length": 250, "stern_clearance": 20, "bow_clearance": 20,
      "earliest_arrival": "2027-01-06T08:00:00Z",
      "cargo": [{"minute": 0, "tonnes": 90000}, {"minute": 900, "tonnes": 0}],
      "drafts": [{"tonnes": 0, "draft": 8}, {"tonnes": 95000, "draft": 15.5}]
    }
  },
  "tide": [
    {"time": "2027-01-06T00:00:00Z", "height": 3.46},
    {"time": "2027-01-06T01:00:00Z", "height": 4.15},
    {"time": "2027-01-06T02:00:00Z", "height": 4.4},
    {"time": "2027-01-06T03:00:00Z", "height": 4.15},
    {"time": "2027-01-06T04:00:00Z", "height": 3.46},
    {"time": "2027-01-06T05:00:00Z", "height": 2.51},
    {"time": "2027-01-06T06:00:00Z", "height": 1.53},
    {"time": "2027-01-06T07:00:00Z", "height": 0.76},
    {"time": "2027-01-06T08:00:00Z", "height": 0.41},
    {"time": "2027-01-06T09:00:00Z", "height": 0.56},
    {"time": "2027-01-06T10:00:00Z", "height": 1.17},
    {"time": "2027-01-06T11:00:00Z", "height": 2.08},
    {"time": "2027-01-06T12:00:00Z", "height": 3.08},
    {"time": "2027-01-06T13:00:00Z", "height": 3.91},
    {"time": "2027-01-06T14:00:00Z", "height": 4.36},
    {"time": "2027-01-06T15:00:00Z", "height": 4.31},
    {"time": "2027-01-06T16:00:00Z", "height": 3.79},
    {"time": "2027-01-06T17:00:00Z", "height": 2.92},
    {"time": "2027-01-06T18:00:00Z", "height": 1.92},
    {"time": "2027-01-06T19:00:00Z", "height": 1.04},
    {"time": "2027-01-06T20:00:00Z", "height": 0.5},
    {"time": "2027-01-06T21:00:00Z", "height": 0.43},
    {"time": "2027-01-06T22:00:00Z", "height": 0.86},
    {"time": "2027-01-06T23:00:00Z", "height": 1.67},
    {"time": "2027-01-07T00:00:00Z", "height": 2.67},
    {"time": "2027-01-07T01:00:00Z", "height": 3.59},
    {"time": "2027-01-07T02:00:00Z", "height": 4.22},
    {"time": "2027-01-07T03:00:00Z", "height": 4.39},
    {"time": "2027-01-07T04:00:00Z", "height": 4.07},
    {"time": "2027-01-07T05:00:00Z", "height": 3.32},
    {"time": "2027-01-07T06:00:00Z", "height": 2.34},
    {"time": "2027-01-07T07:00:00Z", "height": 1.38},
    {"time": "2027-01-07T08:00:00Z", "height": 0.68},
    {"time": "2027-01-07T09:00:00Z", "height": 0.4},
    {"time": "2027-01-07T10:00:00Z", "height": 0.63},
    {"time": "2027-01-07T11:00:00Z", "height": 1.3},
    {"time": "2027-01-07T12:00:00Z", "height": 2.24},
    {"time": "2027-01-07T13:00:00Z", "height": 3.23},
    {"time": "2027-01-07T14:00:00Z", "height": 4.01},
    {"time": "2027-01-07T15:00:00Z", "height": 4.38},
    {"time": "2027-01-07T16:00:00Z", "height": 4.26},
    {"time": "2027-01-07T17:00:00Z", "height": 3.67},
    {"time": "2027-01-07T18:00:00Z", "height": 2.77},
    {"time": "2027-01-07T19:00:00Z", "height": 1.77},
    {"time": "2027-01-07T20:00:00Z", "height": 0.93},
    {"time": "2027-01-07T21:00:00Z", "height": 0.46},
    {"time": "2027-01-07T22:00:00Z", "height": 0.47},
    {"time": "2027-01-07T23:00:00Z", "height": 0.97},
    {"time": "2027-01-08T00:00:00Z", "height": 1.83}
  ]
}
