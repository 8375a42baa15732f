// Compares the share of blocks carried by length and steps, or with a guide and without, and by
// whether a structure was noticed.
import ../game
import ../rules/cloth { Cloth, Pace }
import ../rules/contrast { Contrast, Pool, pairs_of }
import ../rules/findings { Findings }
import ../rules/plan { lengths, step_counts }
import ../rules/tally { Tally, tally_by_notice }
import ./words { describe_burden, describe_tally, describe_worth }

// The cloth is a finished one.
pub view Charts(cloth: Cloth) {
  match cloth.kind {
    :nine => <ChartsOfNine cloth={cloth}/>
    :paired => <ChartsOfPairs cloth={cloth}/>
  }
}

view ChartsOfNine(cloth: Cloth) {
  live findings = Findings(cloth)

  <hgroup>
    <h3 id="finding">{describe_burden(@findings.burden())}</h3>
    <HowToRead evidence="Nine strips"/>
  </hgroup>
  <div class="charts">
    <Chart id="by-length" title="Longer, with the same steps">
      for i, length in lengths key i {
        <Bar label="{length} blocks" tally={@findings.by_length[i]}/>
      }
    </Chart>
    <Chart id="by-steps" title="More steps, at the same lengths">
      for i, steps in step_counts key i {
        <Bar label="{steps} steps" tally={@findings.by_steps[i]}/>
      }
    </Chart>
    <NoticeChart title="Did you notice a structure?" cloth={cloth}/>
  </div>
}

view ChartsOfPairs(cloth: Cloth) {
  live contrast = Contrast(pairs_of(cloth))

  <hgroup>
    <h3 id="finding">{describe_worth(@contrast.worth())}</h3>
    if @contrast.worth() == :too_easy and cloth.pace.quicker() is some(pace) {
      <p id="advice">"Try a paired cloth with less time: {pace.label} for each strip."</p>
    }
    <HowToRead evidence="Four pairs"/>
  </hgroup>
  <div id="this-cloth" class="charts">
    <Sides contrast={@contrast}/>
    <NoticeChart title="On plain strips, did you notice a structure?" cloth={cloth}/>
  </div>
  if game.pool(cloth) is some(pool) { <PooledCharts pool={pool} pace={cloth.pace}/> }
}

view HowToRead(evidence: Str) {
  <p>
    "Each bar is the share of blocks that you carried. Random guesses carry about 40% of the blocks. "
    "{evidence} give a hint, and not a measurement."
  </p>
}

view PooledCharts(pool: Pool, pace: Pace) {
  <hgroup>
    <h3 id="pool-size">"Over {pool.cloths} paired cloths"</h3>
    <p>
      "That's every finished one that this browser keeps at this pace ({pace.label.lower_ascii()}), including this one."
    </p>
  </hgroup>
  <div id="pooled" class="charts"><Sides contrast={pool.contrast}/></div>
}

view Sides(contrast: Contrast) {
  <Chart class="by-guide" title="With a guide, and without">
    <Bar label="Guided" tally={contrast.guided}/>
    <dd class="carried muted">{describe_tally(contrast.guided)}</dd>
    <Bar label="Plain" tally={contrast.plain}/>
    <dd class="carried muted">{describe_tally(contrast.plain)}</dd>
  </Chart>
  <Chart class="by-pair" title="Which strip of a pair carried more blocks?">
    <PairCount label="Guided" count={contrast.guided_ahead}/>
    <PairCount label="Plain" count={contrast.plain_ahead}/>
    <PairCount label="The same" count={contrast.level}/>
  </Chart>
}

view PairCount(label: Str, count: Int) {
  <dt>{label}</dt>
  <dd class="count">{count.with_noun("pair", "pairs")}</dd>
}

view NoticeChart(title: Str, cloth: Cloth) {
  (yes, no) = (tally_by_notice(cloth, true), tally_by_notice(cloth, false))

  <Chart id="by-notice" title={title}>
    <Bar label="Yes, {yes.strips.with_noun("strip", "strips")}" tally={yes}/>
    <Bar label="No, {no.strips.with_noun("strip", "strips")}" tally={no}/>
  </Chart>
}

view Chart(title: Str, children: view(), ...figure) {
  <figure ...>
    <figcaption>{title}</figcaption>
    <dl>children()</dl>
  </figure>
}

view Bar(label: Str, tally: Tally) {
  <dt>{label}</dt>
  <dd>
    if tally.percent() is some(percent) {
      <span class="track"><span class="fill" style.width="{percent}%"></span></span>
      <strong>"{percent}%"</strong>
    } else {
      <span class="muted">"No strips"</span>
    }
  </dd>
}
