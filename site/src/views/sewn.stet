// The assembled cloth, with the blocks carried on one side of each strip, and the ideas on the
// other.
import ../rules/cloth { Attempt, Cloth }
import ./band { Band, band_length }
import ./block { block_height }

pub view SewnCloth(cloth: Cloth) {
  <figure class.paired={cloth.kind == :paired}>
    <div class="line heads" aria-hidden="true">
      <span class="blocks">"Blocks"</span><span></span><span>"Ideas"</span>
    </div>
    <ol class="cloth">
      for i, attempt in cloth.strips key i { <SewnStrip attempt={attempt}/> }
    </ol>
    <figcaption>
      "Bare threads are blocks that didn't make it across, and + marks an extra one. "
      "Each bead is an idea, filled in if you carried it."
    </figcaption>
  </figure>
}

view SewnStrip(attempt: Attempt) {
  live score = attempt.score()

  <li class="line">
    <span class="blocks">
      "{@score.blocks_carried()}/{attempt.model.size}"<span class="sr-only">" blocks"</span>
      if attempt.is_guided { " " <strong class="guided">"Guided"</strong> }
    </span>
    <div class="fringed">
      <svg viewBox="0 0 {band_length} {block_height}" preserveAspectRatio="none" aria-hidden="true">
        <Band marks={@score.marks}/>
      </svg>
    </div>
    <span class="ideas">
      <span>
        "{@score.ideas_carried()}/{@score.ideas.size}"<span class="sr-only">" ideas"</span>
      </span>
      <span class="beads">
        for idea in @score.ideas key idea.placed.start {
          <span class.carried={idea.is_carried}></span>
        }
      </span>
    </span>
  </li>
}
