// The cloth so far, and the finished one.
import widgets/dialog
import ../game
import ./charts { Charts }
import ./sewn { SewnCloth }
import ./words { describe_totals }

pub view ClothSoFar() {
  action start_over() {
    skip if running

    // Another tab may change the cloth while the question is open.
    seen = copy game.cloth
    detail = "The strips that you've sewn into this cloth will be lost."
    if await dialog.confirm(
      "Start over?",
      detail: detail,
      accept: "Discard the cloth",
      is_destructive: true,
    ) {
      game.start_cloth(seen)
    }
  }

  <section class="panel framed">
    <header>
      <hgroup>
        <h2>"Your cloth so far"</h2>
        <p id="totals">"You've carried {describe_totals(game.cloth)}."</p>
      </hgroup>
      <button on.click={start_over()}>"Start over"</button>
    </header>
    <SewnCloth cloth={game.cloth}/>
  </section>
}

pub view Finished() {
  <section class="panel">
    <hgroup>
      <h2 tabindex="-1" autofocus>"Your cloth is finished"</h2>
      <p id="totals">"You carried {describe_totals(game.cloth)}."</p>
    </hgroup>
    <SewnCloth cloth={game.cloth}/>
    <Charts cloth={game.cloth}/>
    <footer>
      <button class="primary" on.click={game.start_cloth(game.cloth)}>"Weave another cloth"</button>
      if game.cloth.kind == :nine { <PairedOffer/> }
    </footer>
  </section>
}

view PairedOffer() {
  <div class="row">
    <span id="offer">
      "What is seeing the structure worth? Try four strips with a guide, and four without."
    </span>
    <button aria-describedby="offer" on.click={game.start_cloth(game.cloth, kind: :paired)}>
      "Weave a paired cloth"
    </button>
  </div>
}
