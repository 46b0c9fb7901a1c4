{
  "gauges": {
    "stations": ["north", "south", "east"],
    "lowest_level": 90,
    "highest_level": 110,
    "max_age_seconds": 600,
    "max_clock_skew_seconds": 30,
    "quorum": 2,
    "tolerance": 0.1
  },
  "rule_curve": [
    {"month": 3, "day": 1, "level": 100},
    {"month": 6, "day": 1, "level": 104},
    {"month": 9, "day": 1, "level": 104},
    {"month": 11, "day": 15, "level": 100}
  ],
  "release": {
    "gates": [{"name": "outlet", "capacity": 12}, {"name": "spillway", "capacity": 200}],
    "minimum_flow": 5,
    "normal_flow": 10,
    "maximum_flow": 150,
    "flow_per_meter": 40,
    "ramp_per_hour": 360,
    "interval_seconds": 10
  }
}
