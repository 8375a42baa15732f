// The cloths that were finished earlier.
import ../game
import ../rules/chest { max_finished }
import ../rules/cloth { Cloth }
import ./band { Bands, band_length }
import ./block { block_height }
import ./charts { Charts }
import ./sewn { SewnCloth }
import ./words { describe_totals }

pub view Shelf(cloths: [Cloth]) {
  <section class="panel framed">
    <hgroup>
      <h2>"Earlier cloths"</h2>
      <p>"This browser keeps your latest {max_finished}."</p>
    </hgroup>
    <div class="shelf">
      for i, cloth in cloths key i {
        <button on.click={game.look_back(cloth)}>
          <svg viewBox="0 0 {band_length} {cloth.strips.size * block_height}" aria-hidden="true">
            <Bands cloth={cloth}/>
          </svg>
          <strong>{cloth.kind.label()}</strong>
          <span>{describe_totals(cloth)}</span>
          <small class="muted">{cloth.pace.label}</small>
        </button>
      }
    </div>
  </section>
}

pub view EarlierCloth(cloth: Cloth) {
  <section class="panel">
    <header>
      <hgroup>
        <h2 tabindex="-1" autofocus>"An earlier cloth"</h2>
        <p id="totals">"You carried {describe_totals(cloth)}."</p>
      </hgroup>
      <button class="primary" on.click={game.move_on()}>"Back to weaving"</button>
    </header>
    <SewnCloth cloth={cloth}/>
    <Charts cloth={cloth}/>
  </section>
}
