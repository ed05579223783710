import ./fixtures { burn, control, fertilize, row, thin, treated }

test "each study that rules out a booking is found once" {
  var schedule = Schedule.new(row("aaaaaaa"))
  schedule.add(Study { name: "runoff", bookings: [treated(1, fertilize, 2020, 2022)] })
  schedule.add(Study { name: "birds", bookings: [control(4, 2030, 2035), control(3, 2030, 2035)] })
  schedule.add(Study { name: "finished", bookings: [treated(3, thin, 2000, 2001)] })

  expect schedule.blockers(treated(3, burn, 2030, 2030)).sorted() == [0, 1]
  expect schedule.blockers(treated(5, burn, 2030, 2030)) == [1]
  expect schedule.blockers(control(2, 2030, 2030)) == [0]
  expect schedule.blockers(control(5, 2030, 2030)) == []
}
