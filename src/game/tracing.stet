// Following a trail with the cursor, and earning the marks at its end.
part of game

// The trail, if the cursor is still on the link that was followed last.
pub fn Game.trail_at_cursor(self) -> read Trail? {
  trail = try @trail
  if trail.current() == @cursor { trail } else { none }
}

// How the trail ends, if the cursor is at its end.
pub fn Game.trail_ending(self) -> Ending? {
  claim if result is some(ending) {
    @trail is some(trail) and ending == trail.ending(@run(), @original.value)
  }

  trail = try @trail_at_cursor()
  if trail.is_at_origin() { trail.ending(@run(), @original.value) } else { none }
}

// Rewinds to the driver's latest braking, or from there to the braking that prompted it.
pub fn Game.follow_cause(edit self) {
  @motion = :paused
  if @trail_at_cursor() is some(trail) {
    if not trail.is_at_origin() { @go_to_link(trail.at + 1) }
    return
  }

  links = causes.chain_from(@run(), @cursor)
  if links.is_empty() { return }
  is_on_first = links[0] == @cursor and links.size > 1
  @trail = Trail { links, at: 0 }
  @go_to_link(if is_on_first { 1 } else { 0 })
}

// Follows the rest of the chain, a link at each tick.
pub fn Game.follow_to_origin(edit self) {
  @follow_cause()
  if @trail_at_cursor() is some(trail) and not trail.is_at_origin() { @motion = :tracing }
}

// Goes back along the trail, or returns to it if the cursor has wandered off.
pub fn Game.retrace(edit self) {
  @motion = :paused
  trail = @trail else return
  @go_to_link(if trail.current() == @cursor { max(trail.at - 1, 0) } else { trail.at })
}

fn Game.go_to_link(edit self, at: Size) {
  // Following a trail from a stop to the bump does find the cause, unless the call affected it.
  claim if @trail is some(trail)
      and trails.is_at_bump(@run(), trail, @cursor)
      and trails.explains_a_stop(@run(), @original.value, trail) {
    @progress_by_level[@level_index].has_found_cause
  }

  edit trail = @trail else panic("there's no trail to follow")
  trail.at = at
  @cursor = trail.links[at]
  ending = @trail_ending() else return

  edit progress = @progress_by_level[@level_index]
  if ending.reveals_bump() { progress.has_seen_bump = true }
  if ending.finds_cause() { progress.has_found_cause = true }
}
