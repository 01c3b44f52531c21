// A client's billing calendar: when its days and its billing periods begin.
import time
import tzdata

pub type ZoneName = Text where tzdata.load(it) is not none
pub type DayOfMonth = Int where 1 <= it <= 31

pub data Calendar { zone: ZoneName, day_starts: time.TimeOfDay, period_starts: DayOfMonth }
