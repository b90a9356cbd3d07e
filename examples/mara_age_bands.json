{
  "lodge": "Olare Ridge Camp",
  "currency": "USD",
  "child_bands": [
    { "up_to_age": 2, "percent": 0 },
    { "up_to_age": 11, "percent": 50 },
    { "up_to_age": 15, "percent": 75 }
  ],
  "seasons": [
    {
      "name": "Mid",
      "dates": [
        { "from": "2027-01-04", "to": "2027-03-31" },
        { "from": "2027-11-01", "to": "2027-12-19" }
      ]
    },
    { "name": "Green", "dates": [{ "from": "2027-04-01", "to": "2027-06-14" }] },
    { "name": "High", "dates": [{ "from": "2027-06-15", "to": "2027-07-31" }] },
    { "name": "Migration", "dates": [{ "from": "2027-08-01", "to": "2027-10-31" }] }
  ],
  "closed": [{ "from": "2027-04-19", "to": "2027-05-16" }],
  "park_fees": [
    {
      "dates": [{ "from": "2027-01-01", "to": "2027-06-30" }],
      "adult": 100,
      "children": [{ "up_to_age": 8, "fee": 0 }, { "up_to_age": 17, "fee": 50 }]
    },
    {
      "dates": [{ "from": "2027-07-01", "to": "2027-12-31" }],
      "adult": 200,
      "children": [{ "up_to_age": 8, "fee": 0 }, { "up_to_age": 17, "fee": 50 }]
    }
  ],
  "rooms": [
    {
      "name": "Safari Tent",
      "max_guests": 2,
      "max_adults": 2,
      "rates": {
        "Green": { "sharing": 280, "single_supplement": 0, "minimum": 200 },
        "Mid": { "sharing": 380, "single_supplement": 110, "minimum": 250 },
        "High": { "sharing": 520, "single_supplement": 180, "minimum": 400 },
        "Migration": { "sharing": 610, "single_supplement": 220, "minimum": 400 }
      }
    },
    {
      "name": "Family Cottage",
      "max_guests": 4,
      "max_adults": 3,
      "rates": {
        "Green": { "sharing": 320, "single_supplement": 0, "minimum": 500 },
        "Mid": { "sharing": 430, "single_supplement": 130, "minimum": 600 },
        "High": { "sharing": 640, "single_supplement": 240, "minimum": 850 },
        "Migration": { "sharing": 640, "single_supplement": 240, "minimum": 850 }
      }
    }
  ],
  "offers": [
    {
      "name": "Stay 4, pay 3",
      "stay": 4,
      "pay": 3,
      "dates": [
        { "from": "2027-01-04", "to": "2027-06-14" },
        { "from": "2027-11-01", "to": "2027-12-19" }
      ]
    }
  ],
  "channel": {
    "age_bands": [
      { "up_to_age": 2 },
      { "up_to_age": 8 },
      { "up_to_age": 11 },
      { "up_to_age": 15 },
      { "up_to_age": 17 }
    ],
    "plans": [
      { "name": "Standard", "min_stay": 1 },
      { "name": "Four nights", "min_stay": 4 },
      { "name": "Long stay", "min_stay": 8 }
    ]
  },
  "check_up_to_nights": 10
}
