// The apprentice's side of the courtyard. Of the model's blocks, it's told only how many there are.
import widgets/dialog
import ../bench
import ../game
import ./workbench { Workbench }

pub view Weave(length: Int) {
  <section class="panel">
    <header>
      <hgroup>
        <h2 tabindex="-1" autofocus>"Weave it from memory"</h2>
        <p id="progress">"{bench.loom.blocks.size} of {length} blocks woven"</p>
      </hgroup>
      <button class="primary" on.click={game.finish()}>"Finish the strip"</button>
    </header>
    <Workbench/>
    if game.is_finishing { <HandIn length={length}/> }
  </section>
}

// The question about noticing comes before the score, which would color the answer.
view HandIn(length: Int) {
  <dialog.Dialog aria-label="Before you compare" on.close={game.keep_weaving()}>
    <div class="stack">
      if game.is_guided {
        <h2>"Hand in this strip?"</h2>
        <LengthWarning length={length}/>
        <button on.click={game.sew(noticed: false)}>"Hand it in"</button>
      } else {
        <h2>"Did you notice a structure?"</h2>
        <p class="muted">
          "That's any repeat, reversal or recoloring that helped you remember. What you say won't change your score."
        </p>
        <LengthWarning length={length}/>
        <button on.click={game.sew(noticed: true)}>"Yes, I saw how it was made"</button>
        <button on.click={game.sew(noticed: false)}>"No, I went block by block"</button>
      }
      <button class="ghost" on.click={game.keep_weaving()}>"Keep weaving"</button>
    </div>
  </dialog.Dialog>
}

view LengthWarning(length: Int) {
  woven = bench.loom.blocks.size

  if woven != length {
    <p class="alert warning">
      "Your strip has {woven.with_noun("block", "blocks")}, and the weaver's had {length}."
    </p>
  }
}
