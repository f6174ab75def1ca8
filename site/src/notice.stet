// Tells the player that their save, or some of it, couldn't be read.
import icons { Icon }
import ./rules/progress { Loss }
import ./save
import ./visits

// It's kept until the player closes the message.
pub var loss: Loss? = none

// This checks the save that the page opens with, and one that goes bad without changing the game.
task watch_save {
  restart on save.is_unreadable

  // A screen reader announces only what's added to a page that's already there.
  await next_draw()
  check_save()
}

pub fn check_save() {
  if save.is_unreadable { @loss = :game } else { check_work() }
}

// A visit in hand that's set aside isn't read until it's back on the mat.
pub fn check_work() {
  on_mat = save.work()?.loss(visits.puzzle)
  if save.has_bad_try() {
    @loss = if on_mat is none { :second_try } else { :try_and_work }
  } else if on_mat is not none {
    @loss = on_mat
  }
}

table explain(loss: Loss) -> Str {
  :game         => "Your saved game couldn't be read, so his story is starting again. The old save is still kept in this browser."
  :visit        => "This visit's work couldn't be read, so the visit is starting again. Your album is safe."
  :sewing       => "Some of this visit's stitches couldn't be read, and need sewing again. Your album is safe."
  :second_try   => "Your second try couldn't be read. Only the try was lost: your album and this visit are safe."
  :try_and_work => "Your second try was lost, and so was some of this visit's work. Your album is safe."
}

// The alert is there even while it's empty, so that a screen reader is listening to it.
pub view Notice() {
  <div class.notice={@loss is not none}>
    <p role="alert">
      if @loss is some(loss) { {explain(loss)} }
    </p>
    if @loss is not none {
      <button
        type="button"
        class="ghost icon"
        aria-label="Close the message"
        on.click={@loss = none}
      >
        <Icon name={icons.x}/>
      </button>
    }
  </div>
}
