// What's beside the mat: the bear's tag, and how the work is going.
import icons { Icon }
import ./commands
import ./game
import ./needle
import ./sound
import ./visits

pub view Tag() {
  <section
    class="tag"
    class.read={game.is_started or visits.is_second_try}
    aria-label="The tag on his paw"
    key={visits.current}
  >
    <h2>"Visit {visits.current + 1} · {visits.chapter.year}"</h2>
    <blockquote>{visits.chapter.note}</blockquote>
    <p class="writer">"— {visits.chapter.writer}"</p>
  </section>
}

pub view Gauges() {
  live work = game.bench.mending
  live thread_left = needle.work.thread_left

  <section class="gauges" aria-label="Progress">
    if visits.photo_to_beat is some(photo) {
      <p class="target">
        <span id="to-beat">
          "Second try at {visits.chapter.year}: {photo.thread_used} stitches to beat"
        </span>
        if photo.thread_to_leave(@work.spool) is some(least) {
          ". " <span id="to-leave">"Leave {least}."</span>
        }
      </p>
    }
    <div>
      <p id="holes"><b>"{@work.mended_count()}"</b> " of {@work.holes.size} holes mended"</p>
      <div class="pips" aria-hidden="true">
        for i in 0..@work.holes.size { <span class.mended={i < @work.mended_count()}></span> }
      </div>
    </div>
    <div>
      <p id="thread"><b>"{@thread_left}"</b> " of {@work.spool} stitches left"</p>
      <div class="spool" aria-hidden="true">
        <span style.width="{100 * @thread_left / max(@work.spool, 1)}%"></span>
      </div>
    </div>
    <small class="aims">
      <span class="par">
        "Finish with {@work.spool - visits.puzzle.par} left for three hearts."
      </span>
      <span id="thimble-aim">"Leave {@work.spool - visits.thimble_limit} for a thimble."</span>
    </small>
  </section>
}

pub view Extras() {
  live sound_label = if sound.is_muted { "Turn the sound on" } else { "Turn the sound off" }

  <nav class="extras" aria-label="More">
    <button type="button" class="ghost" on.click={commands.run(:open(:help))}>
      <Icon name={icons.book_open}/>"How to play"
    </button>
    <button type="button" class="ghost" on.click={commands.run(:open(:album))}>
      <Icon name={icons.images}/>"Album"
    </button>
    <button
      type="button"
      class="ghost icon"
      aria-label={@sound_label}
      data-tip={@sound_label}
      on.click={sound.toggle()}
    >
      <Icon name={if sound.is_muted { icons.volume_x } else { icons.volume_2 }}/>
    </button>
  </nav>
}
