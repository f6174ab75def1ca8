// The family's album, with a photo from each visit.
import widgets/dialog
import ./close_up { CloseUp }
import ./photo { Photo }
import ./rules/story
import ./save
import ./thimble
import ./visits

// Each photo paints a whole bear, so only this many show at once.
const photos_per_page = 8

pub view Album(on.close) {
  var page = 0
  var chosen: Size? = none

  live first = @page * photos_per_page
  live hearts = save.repairs.sum(repair => Int(repair.hearts))

  // A count that no spool could hold comes from an edited save, and is left out.
  live stitches =
    save.repairs.map(repair => repair.thread_used).filter(count => 0 <= count < 10_000).sum()

  task count_thimbles {
    restart on save.repairs.size

    await thimble.find_limits(photos_per_page)
  }

  action begin_again() {
    skip if running

    detail = "This empties the album, and takes off all of his patches. It can't be undone."
    if await dialog.confirm(
      "Go back to 1961?",
      detail: detail,
      accept: "Empty the album",
      is_destructive: true,
    ) {
      visits.begin_again()
      await on.close()
    }
  }

  <dialog.Dialog class="roomy" aria-label="Humphrey's album" on.close={on.close()}>
    <header>
      <h2>"Humphrey's album"</h2>
      <button type="button" on.click={on.close()}>"Close"</button>
    </header>
    if save.repairs.is_empty() {
      <p class="empty">
        "There are no photos yet. The family sends one each time that he goes home."
      </p>
    } else {
      <div class="photos">
        for visit in @first..min(@first + photos_per_page, save.repairs.size) {
          repair = save.repairs.get(visit) else continue
          <div class="mount">
            <Photo
              earlier={save.repairs[..visit]}
              repair={repair}
              has_thimble={thimble.is_earned(visit)}
            />
            <button
              type="button"
              class="plain"
              aria-label="See {story.chapter(visit).year} close up"
              on.click={@chosen = visit}
            ></button>
          </div>
        }
      </div>
      <div class="row">
        <p id="totals">
          "{@stitches.with_commas()} stitches, and {@hearts} of {3 * save.repairs.size} hearts"
        </p>
        <p id="thimbles">
          {thimble.count?.with_noun("gold thimble", "gold thimbles") else "Counting thimbles…"}
        </p>
        if @page > 0 {
          <button type="button" on.click={@page -= 1}>"Earlier"</button>
        }
        if @first + photos_per_page < save.repairs.size {
          <button type="button" on.click={@page += 1}>"Later"</button>
        }
        <button type="button" class="ghost end" on.click={begin_again()}>
          "Begin his story again"
        </button>
      </div>
    }
  </dialog.Dialog>
  if @chosen is some(visit) and save.repairs.get(visit) is some(repair) {
    <CloseUp visit={visit} repair={repair} on.close={@chosen = none}/>
  }
}
