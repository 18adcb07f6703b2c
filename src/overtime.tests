import ./entry { Day, worked }

test "the entry that crosses the threshold is split, and all that follows is overtime" {
  week = [worked("bridge", 0, 9, 17), worked("tunnel", 1, 9, 12), worked("bridge", 1, 13, 17)]
  expect count(week, 600).map(it => (it.regular, it.overtime)) == [(480, 0), (120, 60), (0, 240)]
  expect charge(week, 600, "bridge") == 240 and charge(week, 600, "tunnel") == 60
}

test "a week that just reaches the threshold has no overtime" {
  week = [worked("bridge", 0, 9, 17)]
  expect charge(week, 480, "bridge") == 0 and charge(week, 479, "bridge") == 1
  expect charge([], 480, "bridge") == 0
}

type Site = bridge | tunnel | dam
type Shift = Int where 1 <= it <= 720
type SmallThreshold = Int where 1 <= it <= 3000

test "each charge matches a count that's made a minute at a time" (
  shifts: List<(Site, Shift)>,
  threshold: SmallThreshold,
) {
  var week = List<Entry>(), each_minute = List<Site>()
  for i, (site, minutes) in shifts {
    day = Day.of(i / 2) else break
    start = i % 2 * 720
    week.push(Entry {
      id: "{i}",
      project_id: site.name,
      day,
      start,
      stop: start + minutes,
      minutes,
    })

    each_minute.grow_by(minutes, site)
  }

  past_threshold = each_minute[min(threshold, each_minute.size)..]
  for site in Site.all {
    expect charge(week, threshold, site.name) == past_threshold.count(it => it == site)
  }
}
