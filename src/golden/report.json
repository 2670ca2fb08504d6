{
  "from": "2027-02-22T09:00:00.000Z",
  "to": "2027-03-01T09:00:00.000Z",
  "coverage": {
    "departures": 12,
    "reconstructed": 12,
    "interrupted_stations": 0
  },
  "pickups": [
    {
      "station": "Mill",
      "bikes": [
        {
          "bike": "flat",
          "kind": null,
          "station": "Mill",
          "dock": null,
          "last_seen": "2027-02-27T08:22:00.000Z",
          "evidence": {
            "points": 15.0,
            "passed_over": 6,
            "quick_returns": 3,
            "since": "2027-02-27T08:01:00.000Z"
          },
          "docks_tried": 1
        }
      ]
    }
  ],
  "away": [
    {
      "bike": "bent",
      "kind": null,
      "station": "Quay",
      "dock": null,
      "last_seen": "2027-02-27T08:29:00.000Z",
      "evidence": {
        "points": 12.0,
        "passed_over": 0,
        "quick_returns": 3,
        "since": "2027-02-27T08:23:00.000Z"
      },
      "docks_tried": 1
    }
  ],
  "docks": [
    {
      "station": "Quay",
      "dock": "2",
      "evidence": {
        "points": 27.0,
        "passed_over": 6,
        "quick_returns": 6,
        "since": "2027-02-27T08:01:00.000Z"
      },
      "bikes": [
        "first",
        "second"
      ]
    }
  ],
  "batteries": [],
  "unconfirmed": {
    "pickups": [],
    "away": [],
    "docks": []
  }
}
