test "each race has its own time for three stars, and half as long again for two" {
  (load, seconds) = each(
    (Load.everyday, [10, 19, 16, 29, 34]),
    (Load.towels, [11, 22, 18, 32, 42]),
    (Load.duvet, [11, 22, 18, 30, 44]),
  )
  for i, level in Level.all {
    (three, two) = (seconds[i] * 1000, seconds[i] * 1500)
    expect [three, three + 4, two, two + 4].map(time => Race { level, load }.stars(time))
      == [3, 2, 2, 1]
  }
}

test "the races lead through every launderette with each load in turn, and then end" {
  var keys = List<Text>(), next: Race? = Race { level: :quick_wash, load: :everyday }
  while next is some(race) {
    keys.push(race.key())
    next = race.next()
  }

  names = ["quick_wash", "delicates", "burst_pipe", "ironing_day", "saturday_rush"]
  expect keys == ["", "/towels", "/duvet"].flat_map(load => names.map(name => "{name}{load}"))
}
