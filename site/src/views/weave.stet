// The apprentice's side of the courtyard. It's told the model's length, and nothing more.
import ../bench
import ./workbench { Workbench }

pub view Weave(length: Int) {
  <section class="panel">
    <header>
      <hgroup>
        <h2 tabindex="-1" autofocus>"Weave it from memory"</h2>
        <p id="progress">"{bench.loom.blocks.size} of {length} blocks woven"</p>
      </hgroup>
    </header>
    <Workbench/>
  </section>
}
