// Tells the player that their save, or some of it, couldn't be read.
import icons { Icon }
import ./game
import ./rules/progress { Loss }

table explain(loss: Loss) -> Str {
  :game         => "Your saved game couldn't be read, so his story is starting again. The old save is still kept in this browser."
  :visit        => "This visit's work couldn't be read, so the visit is starting again. Your album is safe."
  :sewing       => "Some of this visit's stitches couldn't be read, and need sewing again. Your album is safe."
  :second_try   => "Your second try couldn't be read. Only the try was lost: your album and this visit are safe."
  :try_and_work => "Your second try was lost, and so was some of this visit's work. Your album is safe."
}

// The alert is there even while it's empty, so that a screen reader is listening to it.
pub view Notice() {
  <div class.notice={game.loss is not none}>
    <p role="alert">
      if game.loss is some(loss) { {explain(loss)} }
    </p>
    if game.loss is not none {
      <button
        type="button"
        class="ghost icon"
        aria-label="Close the message"
        on.click={game.dismiss_loss()}
      >
        <Icon name={icons.x}/>
      </button>
    }
  </div>
}
