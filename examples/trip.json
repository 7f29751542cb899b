{
  "distance_unit": "km",
  "readings": [
    {"at": "2027-01-07T21:55:00Z", "odometer": 48210.0},
    {"at": "2027-01-07T21:57:00Z", "odometer": 48211.1},
    {"at": "2027-01-07T21:59:30Z", "odometer": 48211.2},
    {"at": "2027-01-07T22:02:00Z", "odometer": 48212.7}
  ],
  "start_zone": "center",
  "crossings": [{"at": "2027-01-07T22:01:00Z", "into": "suburbs"}],
  "extras": {"Bag": 2}
}
