{
  "currency": "GBP",
  "distance_unit": "km",
  "time_zone": "Europe/London",
  "zones": ["center", "suburbs", "country", "airport"],
  "rates": [
    {
      "name": "country",
      "zones": ["country"],
      "opening_fare": 4.00,
      "step": {"price": 0.50, "distance": 0.2, "seconds": 45}
    },
    {
      "name": "night",
      "hours": [{"from": "22:00", "until": "06:00"}, {"days": ["sun"]}, {"dates": ["2027-12-25"]}],
      "opening_fare": 4.00,
      "allowance": 0.4,
      "step": {"price": 0.40, "distance": 0.2, "seconds": 40}
    },
    {
      "name": "day",
      "opening_fare": 3.00,
      "allowance": 0.5,
      "step": {"price": 0.40, "distance": 0.25, "seconds": 60}
    }
  ],
  "tolls": [{"name": "Tunnel", "from": "center", "to": "suburbs", "price": 2.50}],
  "zone_charges": [
    {"name": "Congestion charge", "zone": "center", "price": 1.50},
    {"name": "Airport pickup", "zone": "airport", "on": "pickup", "price": 3.00},
    {"name": "Airport drop-off", "zone": "airport", "on": "dropoff", "price": 2.00}
  ],
  "extras": [{"name": "Bag", "price": 0.50}, {"name": "Booking", "price": 2.00}],
  "fixed_fares": [
    {
      "name": "Airport fare",
      "from": "center",
      "to": "airport",
      "both_ways": true,
      "price": 32.00,
      "includes": ["Airport pickup", "Airport drop-off"]
    }
  ]
}
