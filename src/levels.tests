import ./causes
import ./target { Verdict }

fn verdict(level: Level, call: Call?) -> Verdict {
  target.judge(Run.new(level.road, call), level.target)
}

fn origin_of_standstill(run: Run) -> Spot {
  causes.chain_from(run, opening_spot(run)).last() else panic("the last driver never braked")
}

test "each level's solution meets its target, and can be sent" {
  level = all[each(0..all.size)]
  call = level.solution
  expect verdict(level, call) == :dissolved
  expect level.refusal(call.driver, call.start) is none
  expect slowest_call <= call.speed <= fastest_call and call.speed % speed_step == 0
  expect shortest_call <= call.seconds <= longest_call and call.seconds % seconds_step == 0
}

test "the call that a level's hints give earns one star" {
  level = all[each(0..all.size)]
  outcome = target.outcome_of(Run.new(level.road, level.solution), level.target)
  expect score.Entry { call: level.solution, outcome }.stars(level.star_costs) == 1
}

expect all.map(level => level.star_costs.two) == [450, 700, 450, 750, 1000]
expect all.map(level => level.star_costs.three) == [250, 550, 250, 500, 750]

test "each level opens on a standstill that began at the bump, and that clears before the end" {
  level = all[each(0..all.size)]
  run = Run.new(level.road, none)
  expect target.judge(run, level.target) == :too_slow and target.stopped_count(run) >= 9
  expect target.finish_time(run, level.target.summit) is not none

  opening = causes.state_at(run, opening_spot(run))
  expect opening.speed == 0 and level.foot < opening.position < level.road.bump - mile / 5
  expect causes.state_at(run, origin_of_standstill(run)).cause == :bump
}

test "each level starts far enough back for a delicate load to slow for the bump" {
  road = all[each(0..all.size)].road
  expect Run.new(road, none).tracks.all(track => track[0].position + mile / 10 <= road.bump)
}

test "no level is won by a call that's too slight, too late or too heavy" {
  level = all[each(0..all.size)]
  call = level.solution
  wrong = each(
    Call { ..call, seconds: shortest_call },
    Call { ..call, start: call.start + 60 },
    Call { ..call, speed: slowest_call, seconds: longest_call },
  )
  expect verdict(level, wrong) != :dissolved
}

test "Three Radios has three radios" {
  expect all[1].road.vehicles.count(vehicle => vehicle.has_radio) == 3
  expect all[1].refusal(0, 0) == :no_radio
}

test "in Red Herring, the first driver to brake isn't to blame" {
  run = Run.new(all[2].road, none)
  expect run.tracks[1].any(state => state.cause == :bump)
  expect run.road.vehicles[origin_of_standstill(run).driver].kind == :eggs
}

test "in Out of Range, the radio works from half a minute" {
  expect all[3].refusal(8, 29) == :out_of_range and all[3].refusal(8, 30) is none
}

test "in Miles Back, the jam travels backward for two miles" {
  run = Run.new(all[4].road, none)
  expect run.road.bump - causes.state_at(run, opening_spot(run)).position > 2 * mile
}

test "a line-up gives each vehicle its kind, radio and gap" {
  expect line_up("L..c") == [
    Vehicle { kind: :loaded, spare_gap: 400, has_radio: true },
    Vehicle { kind: :car, spare_gap: 1500, has_radio: false },
  ]
}
