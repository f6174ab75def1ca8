// The thank-you card that comes once the bear is home.
import widgets/dialog
import ./game
import ./photo { Photo }
import ./rules/progress { Repair }
import ./rules/story
import ./save
import ./second_try
import ./sound
import ./visits

fn verdict(thread_used: Int, par: Int, thimble_limit: Int) -> Text {
  if thread_used <= thimble_limit { return "Not a stitch wasted. You've earned a gold thimble." }

  (limit, prize) = if thread_used <= par {
    (thimble_limit, "a gold thimble")
  } else {
    (par, "three hearts")
  }

  "With {(thread_used - limit).with_noun("stitch", "stitches")} fewer, this would earn {prize}."
}

fn comparison(tried: Repair, photo: Repair) -> Text {
  counts = "This try took {tried.thread_used} stitches, against {photo.thread_used} in the album."
  if tried.beats(photo) {
    "{counts} The new photo is kept."
  } else if tried.thread_used < photo.thread_used {
    "{counts} The old photo is kept, since it has more hearts."
  } else {
    "{counts} The old photo is kept."
  }
}

pub view Homecoming(on.close) {
  var opened_for = visits.current

  live repair = Repair.of(game.bench.mending, visits.puzzle)
  live years_away = story.chapter(visits.current + 1).year - visits.chapter.year

  task celebrate { sound.play_lullaby() }

  // The card goes when another visit takes the mat, here or in another tab. After a second try,
  // that may be one that's already mended.
  task close_once_over {
    run while visits.current != @opened_for or not game.bench.mending.is_done()

    on.close()
  }

  <dialog.Dialog class="homecoming" aria-label="Home again" on.close={on.close()}>
    <div class="card-sides">
      <Photo
        earlier={save.repairs[..visits.current]}
        repair={@repair}
        has_thimble={@repair.thread_used <= visits.thimble_limit}
      />
      <div>
        <h2>"Home again"</h2>
        <blockquote>{visits.chapter.thanks}</blockquote>
        <p class="writer">"— {visits.chapter.writer}"</p>
        if visits.photo_to_beat is some(photo) {
          <p id="comparison">{comparison(@repair, photo)}</p>
        }
        <p id="verdict">{verdict(@repair.thread_used, visits.puzzle.par, visits.thimble_limit)}</p>
        <div class="row">
          <button type="button" class="primary" autofocus on.click={visits.finish()}>
            if visits.is_second_try {
              "Return to {second_try.year_in_hand}"
            } else {
              "{@years_away.with_noun("year", "years")} later…"
            }
          </button>
          <button type="button" on.click={on.close()}>"Keep working"</button>
        </div>
      </div>
    </div>
  </dialog.Dialog>
}

expect verdict(70, 69, 62) == "With 1 stitch fewer, this would earn three hearts."
expect verdict(69, 69, 62) == "With 7 stitches fewer, this would earn a gold thimble."
