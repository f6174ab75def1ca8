// What the buttons and the keys can ask for.
import ./focus
import ./game
import ./hand
import ./hints
import ./history
import ./needle
import ./rules/geometry { Point }
import ./scissors

pub type Command =
  | choose_next
  | fetch_or_return
  | nudge(Point)
  | turn(degrees: Int)
  | let_go
  | toggle_scissors
  | cut
  | sew
  | unpick
  | undo
  | redo
  | start_over
  | hint
  | open(Overlay)

pub type Overlay = homecoming | album | help | nothing

pub var overlay = Overlay.nothing

pub fn close_overlay() { @overlay = :nothing }

pub fn is_available(command: Command) -> Bool {
  match command {
    :fetch_or_return => hand.held is not none
    :nudge(_) => hand.held is not none or scissors.is_out
    :turn(_) => hand.held is not none or scissors.blade is not none
    :toggle_scissors => scissors.has_cloth
    :cut => scissors.can_cut
    :sew => hand.plan is some(plan) and plan.snag is none and scissors.preview is none
    :unpick => game.chosen_patch is not none
    :undo => history.can_undo
    :redo => history.can_redo
    :start_over => game.is_started
    :open(:homecoming) => game.bench.mending.is_done() and not needle.is_going
    :choose_next | :let_go | :hint | :open(_) => true
  }
}

pub fn run(command: Command) {
  // Most commands act on the game, so a scrap that's in mid-air has to land first.
  if command is not :turn(_) and command != :let_go { hand.put_down() }
  if not is_available(command) { return }

  focus.note_run(command)
  match command {
    :choose_next => game.choose_next()
    :fetch_or_return => game.fetch_or_return()
    :nudge(offset) if scissors.is_out => scissors.aim(offset: offset)
    :nudge(offset) => game.nudge(offset)
    :turn(degrees) if scissors.blade is not none => scissors.aim(degrees: degrees)
    :turn(degrees) => hand.turn(degrees)
    :let_go => let_go()
    :toggle_scissors => scissors.toggle()
    :cut => scissors.close()
    :sew => game.sew()
    :unpick => game.unpick()
    :undo => game.undo()
    :redo => game.redo()
    :start_over => game.start_over()
    :hint => hints.toggle()
    :open(wanted) => @overlay = wanted
  }
}

fn let_go() {
  hand.let_go()
  if scissors.is_out { scissors.put_away() } else { game.choose(none) }
}
