// The site file, in which the district describes its dam. example/site.json is one.
import bytes { Bytes }
import json { Json }
import ./curve { Curve }
import ./gauges
import ./release

pub data Site { gauges: gauges.Rules, rule_curve: Curve, release: release.Rules }
  where rule_curve.all(point => gauges.lowest_level <= point.level <= gauges.highest_level),
    "the rule curve must lie between lowest_level and highest_level"

pub Site is Json, Bytes
