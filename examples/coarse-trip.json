{
  "distance_unit": "km",
  "odometer_tick": 0.1,
  "readings": [
    {"at": "2027-01-07T12:00:00Z", "odometer": 0.0},
    {"at": "2027-01-07T12:01:00Z", "odometer": 1.0},
    {"at": "2027-01-07T12:06:00Z", "odometer": 1.0},
    {"at": "2027-01-07T12:07:00Z", "odometer": 2.0}
  ],
  "start_zone": "suburbs"
}
