// The week runs in ticks of ten minutes, from 08:00 on Monday to the deadline at 17:00 on Friday.

pub const ticks_per_hour = 6
pub const ticks_per_day = 24 * ticks_per_hour
const first_hour = 8
pub const deadline = 4 * ticks_per_day + (17 - first_hour) * ticks_per_hour

pub table Day | label: Str  | rush: Int {
  monday      | "Monday"    | -10
  tuesday     | "Tuesday"   | -5
  wednesday   | "Wednesday" | 0
  thursday    | "Thursday"  | 5
  friday      | "Friday"    | 10
}

pub table Shift | label: Str     | hours: Str {
  day           | "Office hours" | "07:00–22:00"
  night         | "Overnight"    | "22:00–07:00"
}

pub fn tick_at(day: Day, hour: Int) -> Int {
  Int(day) * ticks_per_day + (hour - first_hour) * ticks_per_hour
}

fn hours_since_midnight(tick: Int) -> Int { first_hour + tick / ticks_per_hour }

pub fn day_of(tick: Int) -> Day { Day.all[hours_since_midnight(tick) / 24] }

pub fn hour_of(tick: Int) -> Int { hours_since_midnight(tick) % 24 }

pub fn shift_of(tick: Int) -> Shift {
  if 7 <= hour_of(tick) < 22 { :day } else { :night }
}

// How much of a healthy array's speed the staff could use, as a percentage.
pub fn demand_at(tick: Int) -> Int {
  if shift_of(tick) == :night { 0 } else { usual_demand(hour_of(tick)) + day_of(tick).rush }
}

table usual_demand(hour: Int) -> Int {
  9..=11 or 13..=17 => 90
  8 or 18           => 70
  12 or 19          => 60
  20                => 50
  else              => 35
}

// Such as "14:20".
pub fn time_text(tick: Int) -> Text {
  "{hour_of(tick).zero_pad(2)}:{(tick % ticks_per_hour * 10).zero_pad(2)}"
}

// Such as "Tue 14:20".
pub fn stamp(tick: Int) -> Text { "{day_of(tick).label[..3]} {time_text(tick)}" }

expect [0, 1, 95, 96, deadline].map(stamp)
  == ["Mon 08:00", "Mon 08:10", "Mon 23:50", "Tue 00:00", "Fri 17:00"]

expect stamp(tick_at(:wednesday, 3)) == "Wed 03:00"
expect [6, 7, 12, 21, 22].map(hour => demand_at(tick_at(:tuesday, hour))) == [0, 30, 55, 30, 0]
expect demand_at(tick_at(:friday, 16)) == 100
