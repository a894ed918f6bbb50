import ./levels

fn drawn(run: Run, cursor: Spot, bump: Int? = none) -> List<Text> {
  var frame = Frame.new((40, rows))
  draw(edit frame, run, cursor, bump)
  frame.text().lines().map(line => "{line}")
}

test "standing trucks are nose to tail" {
  run = Run.new(levels.all[0].road, none)
  expect drawn(run, levels.opening_spot(run))
    == ["                  ██▙██▙ ▂▂▙██▙ ██▙ ██▙", "▔▔    ▔▔▔▔    ▔▔▔▔  ↑ ▔▔▔▔    ▔▔▔▔    ▔▔"]
}

test "the bump shows once it's known" {
  run = Run.new(levels.all[0].road, none)
  cursor = Spot { driver: 1, second: 39 }
  expect drawn(run, cursor, run.road.bump)
    == ["        ██▙       ▒▒▙         ▂▂▙", "▔▔    ▔▔▔▔    ▔▔▔▔  ↑ ▔▔▔▔    ▔▔▔▲    ▔▔"]
  expect not drawn(run, cursor)[1].contains("▲")
}
