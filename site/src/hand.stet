// What the pointer is doing on the mat. A gesture works on a copy of its scrap, and the game only
// changes when it ends, so one that's interrupted leaves no trace.
import ./dial { Dial }
import ./game
import ./layout { Layout }
import ./rules/bear
import ./rules/geometry { Point }
import ./rules/mending { Plan }
import ./rules/scrap { Scrap }
import ./scissors

// Each grip keeps the offset that stops the scrap from jumping to the pointer.
type Grip = carry(offset: Point) | turn(offset: Int)
data Gesture { grip: Grip, scrap: Scrap }

// The id of the pointer that's down. Any other is ignored until it lifts.
var active_pointer: Int? = none
var gesture: Gesture? = none

// The chosen scrap as it would be if the pointer lifted now. A patch is never held.
pub live held: Scrap? =
  @gesture?.scrap else game.chosen_scrap.map(scrap => scissors.preview?.pieces.kept else scrap)

// What sewing would do, for the piece that a cut would keep or else for the scrap that's held.
pub live plan: Plan? = scissors.preview?.plan else plan_for(@held)

fn plan_for(held: Scrap?) -> Plan? {
  scrap = try held
  if scrap.at is none { none } else { game.bench.plan(scrap) }
}

pub fn press(pointer: Int, point: Point, layout: Layout) {
  if @active_pointer is some(other) and other != pointer { return }

  @active_pointer = pointer
  if game.bench.loose.any(scrap => scrap.at is none and layout.is_under(scrap, point)) {
    scissors.put_away()
  }

  if scissors.is_out {
    scissors.start_at(point)
  } else if grip_at(point, layout) is some((grip, scrap)) {
    game.choose(scrap.id)
    @gesture = Gesture { grip, scrap }
  } else {
    game.choose(patch_at(point))
  }
}

fn patch_at(point: Point) -> Int? {
  game.bench.mending.patches.first_where(patch => patch.outline.contains(point))?.scrap.id
}

// The chosen scrap is painted in front of the rest of the pile.
fn scrap_at(point: Point, layout: Layout) -> Scrap? {
  under = game.bench.loose.filter(scrap => layout.is_under(scrap, point))
  under.first_where(scrap => scrap.id == game.chosen and scrap.at is not none) else under.last()
}

fn grip_at(point: Point, layout: Layout) -> (Grip, Scrap)? {
  if @held is some(held) and Dial.around(held) is some(dial) {
    if dial.has_knob_at(point) and not held.outline().contains(point) {
      return (:turn(held.degrees - dial.ring.center.degrees_to(point)), held)
    }
  }

  if scrap_at(point, layout) is some(scrap) {
    return (:carry((scrap.at else layout.home(scrap.id).center).minus(point)), scrap)
  }

  // After a tap on a scrap that's on the table, a tap on the bear fetches it.
  waiting = try @held
  if waiting.at is not none or not bear.is_cloth(point) or patch_at(point) is not none {
    return none
  }

  (:carry(Point(0, 0)), waiting.moved_to(point))
}

pub fn move(pointer: Int, point: Point) {
  if @active_pointer != pointer { return }

  scissors.draw_to(point)
  if @gesture is some(gesture) {
    @gesture = Gesture { ..gesture, scrap: dragged(gesture, point) }
  }
}

fn dragged(gesture: Gesture, point: Point) -> Scrap {
  scrap = gesture.scrap
  match gesture.grip {
    :carry(offset) => scrap.moved_to(point.plus(offset))
    :turn(offset) => scrap.turned((scrap.at else point).degrees_to(point) + offset - scrap.degrees)
  }
}

pub fn release(pointer: Int) {
  if @active_pointer != pointer { return }

  @active_pointer = none
  scissors.close()
  put_down()
}

pub fn cancel(pointer: Int) {
  if @active_pointer == pointer { let_go() }
}

pub fn put_down() {
  Gesture { grip, scrap } = @gesture.take() else return
  if scrap == game.chosen_scrap { return }

  is_on_bear = scrap.at is some(center) and bear.is_cloth(center)
  goes_back = grip is :carry(_) and not is_on_bear
  game.lay(if goes_back { scrap.moved_to(none) } else { game.bench.settled(scrap) })
}

pub fn let_go() {
  @active_pointer = none
  @gesture = none
  scissors.lift()
}

// If the bench changes under a gesture, as it may from another tab, its copy of the scrap is stale.
task let_go_on_change {
  restart on game.bench

  let_go()
}

// A button that's released in another window is never reported.
task let_go_on_blur {
  loop {
    await Window.wait_for(["blur"])
    let_go()
  }
}

// A scrap can be turned while it's being carried.
pub fn turn(degrees: Int) {
  if @gesture is some(gesture) {
    @gesture = Gesture { ..gesture, scrap: gesture.scrap.turned(degrees) }
  } else if game.chosen_scrap is some(scrap) {
    game.adjust(scrap.turned(degrees))
  }
}
