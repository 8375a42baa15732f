// Asks which dye of the group to change, and shows each copy that could be made.
import widgets/dialog
import ../bench
import ../rules/dye { Dye }
import ../rules/step { Count, Step }
import ./block { Swatch }
import ./words { describe_dyes }

pub view RecolorDialog(woven: [Dye], group: Count) {
  live blocks: List<Dye> = woven[woven.size - group..]
  var from = woven[woven.size - group]

  <dialog.Dialog aria-label="Recolor the group" on.close={bench.stop_choosing_dyes()}>
    <div class="stack">
      <h2>"Recolor the group"</h2>
      <Swatch blocks={@blocks}/>
      <h3 id="which-dye">"Which color changes?"</h3>
      <div class="row" role="group" aria-labelledby="which-dye">
        for dye in Dye.all.filter(dye => @blocks.has(dye)) {
          <button
            aria-label="Change {dye.name}"
            aria-pressed={dye == @from}
            autofocus={dye == @from}
            on.click={@from = dye}
          >
            {dye.label}
          </button>
        }
      </div>
      <h3>"Which copy do you add?"</h3>
      <div class="choices">
        for to in Dye.all.filter(dye => dye != @from) {
          <button on.click={bench.recolor_group(@from, to)}>
            {describe_dyes(@blocks, @from, to)}
            <Swatch blocks={Step.recolor(group, @from, to).blocks_after(woven)}/>
          </button>
        }
      </div>
      <button class="ghost" on.click={bench.stop_choosing_dyes()}>"Cancel"</button>
    </div>
  </dialog.Dialog>
}
