// The date in Alaska, which on any evening there is a day behind UTC's.
import time { Date }
import tzdata

const anchorage = tzdata.load("America/Anchorage") else panic("tzdata has Anchorage")

pub fn date(at: Moment) -> Date { anchorage.to_local(at).date }

test "a day begins at midnight in Anchorage, in winter and in summer" {
  expect "{date(time.parse("2027-03-01T08:59:00Z") else never)}" == "2027-02-28"
  expect "{date(time.parse("2027-03-01T09:00:00Z") else never)}" == "2027-03-01"
  expect "{date(time.parse("2027-07-01T08:00:00Z") else never)}" == "2027-07-01"
}
