// What's beside the mat: the bear's tag, and how the work is going.
import ./game

pub view Tag() {
  <section class="tag" aria-label="The tag on his paw" key={game.visit}>
    <h2>"Visit {game.visit + 1} · {game.chapter.year}"</h2>
    <blockquote>{game.chapter.note}</blockquote>
    <p>"— {game.chapter.writer}"</p>
  </section>
}
