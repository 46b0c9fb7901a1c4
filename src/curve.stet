// The seasonal rule curve, which gives the level that the lake should have on each day of the year.
import bytes { Bytes }
import json { Json }
import time
import ./units { Level, Meters }

// Days are counted as in a leap year, so a date has the same target every year.
const days_in_year = 366
const days_before_month = [0, 31, 60, 91, 121, 152, 182, 213, 244, 274, 305, 335]

fn position(month: time.Month, day: time.Day) -> Int { days_before_month[month - 1] + day }

pub data Point { month: time.Month, day: time.Day, level: Level }
  where day <= time.days_in_month(2000, month), "that month has no such day"

pub type Curve = List<Point>
  where not it.is_empty(), "needs at least one point",
    is_in_date_order(it), "must be in date order, with no date twice"

pub Point is Json, Bytes

fn Point.position(self) -> Int { position(@month, @day) }

fn is_in_date_order(points: [Point]) -> Bool {
  every i in 1..points.size { points[i - 1].position() < points[i].position() }
}

// The target follows a straight line from each point to the next, and from the last to the first
// across the new year.
pub fn target(curve: Curve, date: time.Date) -> Level {
  // The target never leaves the range of the curve's points.
  claim curve.any(point => point.level <= result) and curve.any(point => point.level >= result)

  today = position(date.month, date.day)
  passed = curve.count(point => point.position() <= today)
  from = curve[(passed - 1).floor_mod(curve.size)]
  to = curve[passed % curve.size]
  days_gone = (today - from.position()).floor_mod(days_in_year)
  if days_gone == 0 { return from.level }

  days_left = (to.position() - today).floor_mod(days_in_year)
  rise = (to.level.units - from.level.units) * days_gone / (days_gone + days_left)
  Meters.units(from.level.units + rise)
}
