import ./testing/moves { call_to }

test "the widest cells fit their columns" {
  var logbook = Logbook.new(4)
  logbook.enter(call_to(128, "14:20", 10, 120))
  expect cell(logbook, 0, :driver) == "#128 Dolly"
  for column in Column.all {
    expect max(cell(logbook, 0, column).char_count(), column.title.size) <= column.width
  }

  expect "slowest {units.speed(1)}".size <= Column.result.width
}

test "an entry says so if someone never reaches the summit" {
  var logbook = Logbook.new(0)
  logbook.enter(call_to(24, "3:00", 10, 120))
  expect cell(logbook, 0, :summit) == "never"
}
