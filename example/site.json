{
  "gauges": {
    "stations": ["north", "south", "east"],
    "lowest_level": 90,
    "highest_level": 110,
    "max_age_seconds": 600,
    "max_clock_skew_seconds": 30
  }
}
