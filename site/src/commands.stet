// What the buttons can ask for.
import ./game
import ./hand
import ./hints
import ./scissors

pub type Command = turn(degrees: Int) | trim | sew | unpick | undo | redo | start_over | hint | send_home
pub type Overlay = homecoming | nothing

pub var overlay = Overlay.nothing

pub fn close_overlay() { @overlay = :nothing }

pub fn is_available(command: Command) -> Bool {
  match command {
    :turn(_) => hand.held is not none
    :trim => scissors.can_trim
    :sew => hand.plan is some(plan) and plan.snag is none and scissors.cut is none
    :unpick => game.chosen_patch is not none
    :undo => game.can_undo
    :redo => game.can_redo
    :start_over => game.is_started
    :hint => true
    :send_home => game.bench.mending.is_done() and not game.is_sewing
  }
}

pub fn run(command: Command) {
  if command is not :turn(_) { hand.put_down() }
  if not is_available(command) { return }

  match command {
    :turn(degrees) => hand.turn(degrees)
    :trim => scissors.toggle()
    :sew => game.sew()
    :unpick => game.unpick()
    :undo => game.undo()
    :redo => game.redo()
    :start_over => game.start_over()
    :hint => hints.toggle()
    :send_home => @overlay = :homecoming
  }
}
