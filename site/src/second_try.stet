// Starting a second try, and giving one up.
import icons { Icon }
import widgets/dialog
import ./commands
import ./game
import ./rules/story
import ./save
import ./visits

pub live year_in_hand = story.chapter(save.repairs.size).year

// Asks first if there's a try that has work in it.
fn may_give_up() -> Bool {
  if not (visits.is_second_try and game.is_started) { return true }

  asked_about = (visits.current, game.bench)
  is_accepted = await dialog.confirm(
    "Give up this try at {visits.chapter.year}?",
    detail: "Its work will be lost. The album stays as it is.",
    accept: "Give it up",
    is_destructive: true,
  )

  // The answer doesn't cover what another tab has done since the question was asked.
  is_accepted and asked_about == (visits.current, game.bench)
}

pub action start(visit: Size) {
  skip if running

  if await may_give_up() {
    visits.start_try(visit)
    commands.close_overlay()

    // A phone on its side has been scrolled away from the counts, to reach the album.
    await next_draw()
    Window.scroll("html", 0, 0)
  }
}

action give_up() {
  skip if running

  if await may_give_up() { visits.give_up_try() }
}

pub view WayBack() {
  if visits.is_second_try {
    <button type="button" class="tool way-back" on.click={give_up()}>
      <Icon name={icons.arrow_left}/>"Back to {@year_in_hand}"
    </button>
  }
}
