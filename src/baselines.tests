// Saves a baseline as the route does, for tests that have no server. Returns its number.
pub fn save_period(edit state: State, period: Period, now: Moment) -> Int {
  save(edit state, Sample.read(state, period, max_period_bags), "mara", now).baseline
}
