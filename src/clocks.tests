pub fn at(seconds: Int) -> Moment { Moment.from_seconds(seconds) }

// The time on this date, by a clock that has never been set back.
pub fn on(date: Moment) -> Now { Now { date, set_back: 0s } }

// The time when that clock would show `date`, had it not just been set back.
pub fn after_step(step: Duration, date: Moment) -> Now { Now { date: date - step, set_back: step } }
