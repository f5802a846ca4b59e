// Ambodi and Jambhli each report 9 mm on every one of these days.
fn Logbook.pass_days(edit self, count: Int) {
  for _ in 0..count {
    @close_day([Reading { gauge: :ambodi, mm: 9 }, Reading { gauge: :jambhli, mm: 9 }], [])
  }
}

fn Logbook.days_set_aside(self) -> List<Int> {
  List.filled_by(@today(), day => day).filter(day => @is_set_aside(:ambodi, day))
}

test "silencing a gauge sets aside its last week, and each day until it's trusted again" {
  var logbook = Logbook()
  logbook.pass_days(10)
  logbook.silence(:ambodi)
  logbook.pass_days(2)
  logbook.trust(:ambodi)
  logbook.pass_days(2)
  expect logbook.days_set_aside() == [3, 4, 5, 6, 7, 8, 9, 10, 11]
  expect logbook.trusted_readings(3) == [Reading { gauge: :jambhli, mm: 9 }]
  expect logbook.reported(:ambodi, 3) == 9 and logbook.reported(:ranjni, 3) is none
}

test "a gauge that's silenced by mistake, even twice, can be put right that day" {
  var logbook = Logbook()
  logbook.pass_days(10)
  logbook.silence(:ambodi)
  logbook.silence(:ambodi)
  logbook.trust(:ambodi)
  expect logbook.days_set_aside().is_empty() and not logbook.is_silenced(:ambodi)
}

test "a gauge that's found misreading loses its last week, but one with a flat battery doesn't" {
  var logbook = Logbook()
  logbook.pass_days(9)
  logbook.reach_noon(visits: [
    Visit { day: 9, village: :ambodi, water: [], found: :mended(:flat_battery) },
  ])
  expect logbook.days_set_aside().is_empty()
  fault = Misreading(each(Fault.clogged, Fault.loose))
  found = each(Finding.mended(fault), Finding.came_right(fault))
  logbook.reach_noon(visits: [Visit { day: 9, village: :ambodi, water: [], found }])
  logbook.pass_days(1)
  expect logbook.days_set_aside() == [2, 3, 4, 5, 6, 7, 8]
}

test "two workers go to two villages, and only at dawn" {
  var logbook = Logbook()
  for village in [Village.ambodi, :ambodi, :mogri, :kusmur] { logbook.send_worker(village) }
  expect logbook.workers_out == [:ambodi, :mogri]
  logbook.recall_worker(:ambodi)
  expect logbook.workers_out == [:mogri]
  logbook.reach_noon()
  expect not logbook.has_free_worker()
  logbook.pass_days(1)
  expect logbook.has_free_worker()
}

fn Logbook.asked_fields(self) -> List<FieldId> { @questions.asked.map(question => question.field) }

test "six farmers can be asked in a day, once each, and unused questions lapse" {
  var logbook = Logbook()
  logbook.ask(9)
  logbook.pass_days(1)
  for field in [FieldId(9), 3, 9, 119, 0, 4, 5, 6] { logbook.ask(field) }
  expect logbook.asked_fields() == [9, 3, 119, 0, 4, 5] and logbook.questions.left() == 0
  logbook.pass_days(1)
  expect logbook.questions.left() == 6 and logbook.past[1].questions.left() == 0
}

test "a question holds the day until noon, when no more can be asked" {
  var logbook = Logbook()
  logbook.send_worker(:mogri)
  for field in [FieldId(9), 3] { logbook.ask(field) }
  logbook.recall_worker(:mogri)
  expect logbook.awaits_noon()
  logbook.reach_noon(answers: [none, some(:wet)])
  logbook.ask(4)
  expect logbook.asked_fields() == [9, 3] and not logbook.awaits_noon()
  expect logbook.questions.to(3)?.answer == :wet and logbook.questions.to(9)?.answer is none
}
