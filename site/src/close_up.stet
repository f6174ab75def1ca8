// One of the album's photos, large, with that visit's tag and thanks.
import widgets/dialog
import ./photo { Photo }
import ./rules/progress { Repair }
import ./rules/story
import ./save
import ./second_try
import ./thimble

pub view CloseUp(visit: Size, repair: Repair, on.close) {
  live chapter = story.chapter(visit)

  <dialog.Dialog class="close-up" aria-label="The photo from {@chapter.year}" on.close={on.close()}>
    <div class="sides">
      <Photo
        earlier={save.repairs[..visit]}
        repair={repair}
        has_thimble={thimble.is_earned(visit)}
      />
      <div class="words">
        <header>
          <h2>"Visit {visit + 1} · {@chapter.year}"</h2>
          <button type="button" aria-label="Close the photo" on.click={on.close()}>"Close"</button>
        </header>
        <h3>"The tag on his paw"</h3>
        <blockquote>{@chapter.note}</blockquote>
        <h3>"Home again"</h3>
        <blockquote>{@chapter.thanks}</blockquote>
        <p class="writer">"— {@chapter.writer}"</p>
        <button type="button" class="primary again" on.click={second_try.start(visit)}>
          "Mend this visit again"
        </button>
      </div>
    </div>
  </dialog.Dialog>
}
