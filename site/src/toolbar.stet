// The advice and the tools that are under the mat.
import browser
import icons { Icon }
import ./advice { Advice }
import ./commands { Command }
import ./focus
import ./game
import ./hand
import ./hints
import ./needle
import ./scissors

fn current_advice() -> Advice {
  work = game.bench.mending
  if scissors.preview is some(preview) {
    advice.on_cut(preview, work)
  } else if hand.plan is some(plan) {
    advice.on_plan(plan, work)
  } else if hand.held is some(scrap) {
    Advice { text: "Now lay the {scrap.fabric.label} on him." }
  } else if game.chosen_patch is some(patch) {
    advice.on_patch(patch, scissors.is_out)
  } else if needle.is_going {
    Advice { text: "In and out, all the way round…" }
  } else {
    advice.on_progress(work, game.bench.loose.size)
  }
}

pub view Toolbar() {
  live shown = current_advice()

  <div class="toolbar">
    <p role="status" class="advice {@shown.tone.name}-news">{@shown.text}</p>
    <div class="tools">
      <div>
        <IconTool command={:start_over} label="Start this visit over">
          <Icon name={icons.eraser}/>
        </IconTool>
        <IconTool command={:undo} label="Undo"><Icon name={icons.undo_2}/></IconTool>
        <IconTool command={:redo} label="Redo"><Icon name={icons.redo_2}/></IconTool>
      </div>
      <div>
        <IconTool command={:turn(-15)} label="Turn left">
          <Icon name={icons.rotate_ccw_square}/>
        </IconTool>
        <IconTool command={:turn(15)} label="Turn right">
          <Icon name={icons.rotate_cw_square}/>
        </IconTool>
        <Tool command={:toggle_scissors} aria-pressed={scissors.is_out}>
          <Icon name={icons.scissors}/>"Trim"
        </Tool>
      </div>
      <div>
        <Tool command={:hint} aria-pressed={hints.is_on}><Icon name={icons.lightbulb}/>"Hint"</Tool>
        <Tool command={:unpick}><Icon name={icons.unlink}/>"Unpick"</Tool>
        if commands.is_available(:open(:homecoming)) {
          <SendHome/>
        } else {
          <Tool command={:sew} class="main primary"><Icon name={icons.spool}/>"Sew it on"</Tool>
        }
      </div>
    </div>
  </div>
}

view SendHome() {
  var takes_focus = focus.may_be_taken()

  <Tool command={:open(:homecoming)} class="main primary" autofocus={@takes_focus}>
    <Icon name={icons.house_heart}/>"Send him home"
  </Tool>
}

view IconTool(command: Command, label: Str, children: view()) {
  <Tool command={command} class="icon" aria-label={label} data-tip={label}>children()</Tool>
}

view Tool(command: Command, children: view(), ...button) {
  <button
    type="button"
    class="tool"
    disabled={not commands.is_available(command)}
    on.mount={focus.note_button(command, element)}
    on.click={commands.run(command)}
    ...
  >
    children()
  </button>
}
