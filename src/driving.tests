// The bump is behind every vehicle in these tests, unless one moves it.
const open_road = Scene { bump: -mile }

// Returns each state of a vehicle whose scene never changes, beginning with `start`.
fn drive(kind: Kind, start: State, scene: Scene, seconds: Int) -> List<State> {
  var states: List<State> = [start]
  for second in 0..seconds { states.push(step(kind, states[second], scene)) }
  states
}

fn seconds_to_cruise(kind: Kind) -> Size? {
  states = drive(kind, State { position: 0, speed: 0 }, open_road, 200)
  states.find_where(state => state.speed == cruising_speed)
}

test "a loaded truck regains speed slowly" {
  expect seconds_to_cruise(:car) == 22
  expect seconds_to_cruise(:empty) == 46
  expect seconds_to_cruise(:loaded) == 110
}

test "the stopping distance is what hard braking covers" {
  for start in 0..=cruising_speed {
    var speed: Int = start, covered = 0
    while speed > 0 {
      speed = max(speed - hardest_braking, 0)
      covered += speed
    }

    expect stopping_distance(start) == covered
  }
}

test "a driver stops behind a standing vehicle, and blames it" {
  scene = Scene { ..open_road, ahead: Ahead { rear: mile, speed: 0 } }
  states = drive(each(Kind.all), State { position: 0 }, scene, 200)
  expect states[200].speed == 0 and states[200].position <= mile - standing_gap
  expect Set.of(states.filter_map(state => state.cause)) == Set.of([Cause.vehicle_ahead])
}

test "only a delicate load slows for the bump" {
  scene = Scene { bump: mile }
  expect drive(:loaded, State { position: 0 }, scene, 200).all(state => state.speed == 55 * mph)

  states = drive(:eggs, State { position: 0 }, scene, 200)
  crossing = states.filter(state => mile <= state.position < mile + Kind.eggs.length)
  expect crossing.size > 0 and crossing.all(state => state.speed == 30 * mph)
  expect Set.of(states.filter_map(state => state.cause)) == Set.of([Cause.bump])
  expect states[200].speed == 55 * mph
}

test "a called driver eases off without the brake pedal" {
  states = drive(:loaded, State { position: 0 }, Scene { ..open_road, asked_speed: 400 }, 60)
  expect states[1] == State { position: 543, speed: 543, cause: :call }
  expect states[60].speed == 40 * mph and states.all(state => not state.is_on_brakes)
}

test "a driver on the brakes ends up slower than the vehicle ahead" {
  scene = Scene { ..open_road, ahead: Ahead { rear: mile, speed: 30 * mph } }
  braking = State { position: 0, speed: 31 * mph, cause: :vehicle_ahead, is_on_brakes: true }
  expect drive(:loaded, braking, scene, 2)[2].speed == 27 * mph
}

test "braking for the bump doesn't make a driver react to a vehicle that's far ahead" {
  scene = Scene { bump: mile, ahead: Ahead { rear: 5 * mile, speed: 10 * mph } }
  states = drive(:eggs, State { position: 0 }, scene, 100)
  expect states.all(state => state.speed >= 30 * mph and state.cause != :vehicle_ahead)
}

test "a loaded truck needs time to find a gear, once the road clears" {
  standing = State { position: 0, speed: 0, gear_wait: 3 }
  blocked = Scene { ..open_road, ahead: Ahead { rear: standing_gap, speed: 0 } }
  expect drive(:loaded, standing, blocked, 10)[10] == standing
  expect drive(:loaded, standing, open_road, 5).map(state => Int(state.speed))
    == [0, 0, 0, 0, 5, 10]
}

test "the tightest limit is the cause, and a tie goes to the vehicle ahead, and then to the bump" {
  // At first, each of the three asks this egg truck for exactly 30 mph.
  now = State { position: 0, speed: 305, cause: :vehicle_ahead, is_on_brakes: true }
  tied = Scene { bump: 0, ahead: Ahead { rear: mile, speed: 330 }, asked_speed: 300 }
  faster_ahead = Scene { ..tied, ahead: Ahead { rear: mile, speed: 331 } }
  (scene, speed, cause) = each(
    (tied, 300, Cause.vehicle_ahead),
    (Scene { ..tied, bump: -mile }, 300, Cause.vehicle_ahead),
    (Scene { ..tied, asked_speed: none }, 300, Cause.vehicle_ahead),
    (faster_ahead, 300, Cause.bump),
    (Scene { ..faster_ahead, bump: -mile }, 300, Cause.call),
    (Scene { ..tied, asked_speed: 299 }, 299, Cause.call),
  )
  next = step(:eggs, now, scene)
  expect next.speed == speed and next.cause == cause
}

test "a delicate load that's gaining speed can reach the bump 0.1 mph too fast, for one second" {
  states = drive(:eggs, State { position: 0, speed: 293 }, Scene { bump: 301 }, 2)
  expect states[1] == State { position: 301, speed: 301 }
  expect states[2] == State { position: 601, speed: 300, cause: :bump }
}

test "the search for a safe speed agrees with trying each speed in turn" {
  for room in -10..=2 * stopping_distance(cruising_speed) {
    var speed: Speed = cruising_speed
    while speed > 0 and speed + stopping_distance(speed) > room { speed -= 1 }
    expect fastest_within(room) == speed
  }
}
