// How one driver gets from one second to the next.
//
// Speeds are in tenths of a mile an hour, and a unit of distance is what that covers in a second,
// so all of the arithmetic is exact.

pub const mph = 10
pub const mile = 36_000
pub const cruising_speed = 55 * mph

// The most speed that any vehicle can lose in a second.
pub const hardest_braking = 8 * mph

// The room that's left between vehicles at a standstill, which is about nine feet.
pub const standing_gap = 60

// Drivers like to stay a second and a half behind the vehicle ahead.
const headway_tenths = 15
const comfortable_braking = 6 * mph
const braking_for_bump = 4 * mph

// A driver who eases off loses this much in a second, which is too little to alarm the next one.
const easing = 7

// To lose more than this in a second takes the brake pedal. A driver who has touched it for the
// vehicle ahead keeps braking firmly until they're `overreaction` slower than that vehicle. That's
// what deepens a slowdown as it passes down the line.
const coasting = 2 * mph
const firm_braking = 22
const overreaction = 3 * mph

pub type Speed = Int where 0 <= it <= cruising_speed

// `acceleration` is the most speed that it can gain in a second on this climb. `gear_change` is how
// many seconds it needs after braking before it can gain any. Only a delicate load has a
// `bump_speed`, and the others take the bump as it comes.
pub table Kind | label: Str | length: Int | acceleration: Int | gear_change: Size
    | bump_speed: Speed? {
  car    | "car"          | 110 | 25 | 1 | none
  empty  | "empty truck"  | 480 | 12 | 1 | none
  loaded | "loaded truck" | 480 | 5  | 3 | none
  eggs   | "egg truck"    | 480 | 8  | 3 | 300
  glass  | "glass truck"  | 480 | 8  | 3 | 250
  horses | "horse truck"  | 480 | 8  | 3 | 350
}

pub type Cause = vehicle_ahead | bump | call

// A vehicle at one moment. `position` is that of its front.
pub data State {
  position: Int,
  speed: Speed = cruising_speed,
  // Why it's slower than it was a second ago, if it is.
  cause: Cause? = none,
  is_on_brakes: Bool = false,
  gear_wait: Size = 0,
}

// What a driver can see of the vehicle ahead.
pub data Ahead { rear: Int, speed: Speed }

// All that a driver responds to in one second.
pub data Scene { bump: Int, ahead: Ahead? = none, asked_speed: Speed? = none }

// The gap at which a driver is content to follow at this speed.
pub fn following_gap(speed: Speed) -> Size { standing_gap + speed * headway_tenths / 10 }

// How far a vehicle still goes if it brakes as hard as it can from now on.
fn stopping_distance(speed: Speed) -> Int {
  seconds = speed / hardest_braking
  seconds * speed - hardest_braking * seconds * (seconds + 1) / 2
}

// Whether a driver is clear of the vehicle ahead, and would stay so if both braked to a stop.
pub spec fn is_safe(now: State, ahead: Ahead) -> Bool {
  now.position + standing_gap <= ahead.rear
    and now.position + stopping_distance(now.speed) + standing_gap
      <= ahead.rear + stopping_distance(ahead.speed)
}

// Whether the vehicle ahead has given a driver no reason to slow down.
pub spec fn is_undisturbed(now: State, ahead: Ahead) -> Bool {
  ahead.speed == cruising_speed
    and ahead.rear - now.position >= following_gap(cruising_speed)
    and now.cause != :vehicle_ahead
}

// Whether the vehicle ahead is a reason to slow down right now: it's slower, or it's too close, or
// the driver is already on the brakes for it and hasn't finished overreacting.
pub spec fn is_in_the_way(now: State, ahead: Ahead) -> Bool {
  ahead.speed < now.speed
    or ahead.rear - now.position <= following_gap(now.speed)
    or (now.is_on_brakes and now.cause == :vehicle_ahead and now.speed > ahead.speed - overreaction)
}

// Whether there's room to slow to the load's speed by the bump. A driver judges that distance
// before gaining speed, so it can be out by one second's gain.
pub spec fn is_ready_for_bump(kind: Kind, now: State, bump: Int) -> Bool {
  crossing = kind.bump_speed else return true
  distance = max(bump - now.position + kind.acceleration, 0)
  now.speed * now.speed <= crossing * crossing + 2 * braking_for_bump * distance
}

// The fastest that a driver can go this second and still stop, whatever the vehicle ahead does.
fn safe_speed(position: Int, ahead: Ahead) -> Speed {
  fastest_within(ahead.rear + stopping_distance(ahead.speed) - standing_gap - position)
}

// The fastest that a vehicle can go for one second, and then stop within `room`.
fn fastest_within(room: Int) -> Speed {
  claim result == 0 or result + stopping_distance(result) <= room
  claim every faster in result + 1..=cruising_speed { faster + stopping_distance(faster) > room }

  // Loading a game replays every saved call, so this skips the speeds that can't be slow enough.
  // Each unit of speed adds at most this much to the distance.
  steepest = cruising_speed / hardest_braking + 1
  var speed: Speed = room.clamp(0, cruising_speed)
  while speed > 0 and speed + stopping_distance(speed) > room {
    speed -= (speed + stopping_distance(speed) - room).ceil_div(steepest)
  }

  speed
}

// The speed that brings the gap smoothly to the one that the driver likes. This is the Krauss
// car-following model.
fn comfortable_speed(now: State, ahead: Ahead) -> Int {
  spare_tenths = (ahead.rear - standing_gap - now.position) * 10 - ahead.speed * headway_tenths
  response = headway_tenths * 2 * comfortable_braking + 10 * (now.speed + ahead.speed)
  ahead.speed + (spare_tenths * 2 * comfortable_braking).floor_div(response)
}

fn limit_from_vehicle_ahead(now: State, ahead: Ahead) -> Int {
  limit = min(safe_speed(now.position, ahead), comfortable_speed(now, ahead))
  relieved_at = ahead.speed - overreaction
  if now.is_on_brakes and now.cause == :vehicle_ahead and now.speed > relieved_at {
    return min(limit, max(relieved_at, now.speed - firm_braking))
  }

  limit
}

fn limit_from_bump(kind: Kind, now: State, bump: Int) -> Int? {
  crossing_speed = try kind.bump_speed
  if now.position - kind.length >= bump { return none }
  distance = max(bump - now.position - now.speed, 0)
  (crossing_speed * crossing_speed + 2 * braking_for_bump * distance).isqrt()
}

// The fastest that this cause lets the driver go, or none if it doesn't apply.
fn limit_from(cause: Cause, kind: Kind, now: State, scene: Scene) -> Int? {
  match cause {
    :vehicle_ahead => limit_from_vehicle_ahead(now, try scene.ahead)
    :bump => limit_from_bump(kind, now, scene.bump)
    :call => max(try scene.asked_speed, now.speed - easing)
  }
}

// Whether this cause, by itself, would let the driver go at `speed`.
spec fn allows(cause: Cause, kind: Kind, now: State, scene: Scene, speed: Int) -> Bool {
  if limit_from(cause, kind, now, scene) is some(limit) { speed <= limit } else { true }
}

// Whether `cause` is what slowed the driver to `speed`. Its limit set that speed, as far as the
// brakes could reach it, and no other is tighter. A tie goes to the vehicle ahead, and then to the
// bump.
pub spec fn is_true_cause(cause: Cause, kind: Kind, now: State, scene: Scene, speed: Int) -> Bool {
  limit = limit_from(cause, kind, now, scene) else return false
  speed == max(limit, max(now.speed - hardest_braking, 0))
    and allows(:vehicle_ahead, kind, now, scene, limit)
    and allows(:bump, kind, now, scene, limit)
    and allows(:call, kind, now, scene, limit)
    and match cause {
      :vehicle_ahead => true
      :bump => allows(:vehicle_ahead, kind, now, scene, limit + 1)
      :call => allows(:vehicle_ahead, kind, now, scene, limit + 1)
        and allows(:bump, kind, now, scene, limit + 1)
    }
}

// The driver goes as fast as the tightest limit allows, and if that means slowing down, that limit
// is the cause.
pub fn step(kind: Kind, now: State, scene: Scene) -> State {
  claim result.position == now.position + result.speed
  claim now.speed - hardest_braking <= result.speed <= now.speed + kind.acceleration

  // Every slowdown has a cause, and it's something that this driver really faced.
  claim (result.cause is not none) == (result.speed < now.speed)
  claim if result.cause == :vehicle_ahead {
    scene.ahead is some(ahead) and is_in_the_way(now, ahead)
  }

  claim if result.cause == :bump {
    kind.bump_speed is some(crossing)
      and result.speed >= crossing
      and now.position - kind.length < scene.bump < now.position + mile / 10
  }

  claim if result.cause == :call { scene.asked_speed is some(asked) and result.speed >= asked }

  // It's the one that set the speed.
  claim if result.cause is some(cause) { is_true_cause(cause, kind, now, scene, result.speed) }

  // A called driver does ease off, and the call alone never takes the brake pedal.
  claim if scene.asked_speed is some(asked) { result.speed <= max(asked, now.speed - easing) }
  claim if result.cause == :call { not result.is_on_brakes }

  // A delicate load that can slow for the bump in time does so, until it has cleared it.
  claim if now.position - kind.length < scene.bump and is_ready_for_bump(kind, now, scene.bump) {
    is_ready_for_bump(kind, result, scene.bump)
  }

  // A vehicle that cruises along at a comfortable distance is never blamed.
  claim if scene.ahead is some(ahead) and is_undisturbed(now, ahead) {
    result.cause != :vehicle_ahead
  }

  // A driver who is safe stays safe, however hard the vehicle ahead brakes in the same second.
  claim if scene.ahead is some(ahead) and is_safe(now, ahead) {
    every later: Ahead {
      if later.rear == ahead.rear + later.speed and later.speed >= ahead.speed - hardest_braking {
        is_safe(result, later)
      }
    }
  }

  gain = if now.gear_wait > 0 { 0 } else { kind.acceleration }
  var wanted: Int = min(now.speed + gain, cruising_speed), tightest: Cause? = none
  for cause in Cause.all {
    if limit_from(cause, kind, now, scene) is some(limit) and limit < wanted {
      (wanted, tightest) = (limit, cause)
    }
  }

  // These two steps spare the proof of the cause a long search.
  prove if tightest is some(cause) { limit_from(cause, kind, now, scene) == wanted }
  prove every cause: Cause { allows(cause, kind, now, scene, wanted) }

  speed = max(wanted, max(now.speed - hardest_braking, 0))
  is_on_brakes = now.speed - speed > coasting
  State {
    position: now.position + speed,
    speed,
    cause: if speed < now.speed { tightest } else { none },
    is_on_brakes,
    gear_wait: if is_on_brakes { kind.gear_change } else { remaining_gear_wait(now, scene) },
  }
}

// A driver only starts to look for a gear once the vehicle ahead is pulling away.
fn remaining_gear_wait(now: State, scene: Scene) -> Size {
  is_held_up = scene.ahead is some(ahead) and ahead.speed <= now.speed
  if is_held_up or now.gear_wait == 0 { now.gear_wait } else { now.gear_wait - 1 }
}
