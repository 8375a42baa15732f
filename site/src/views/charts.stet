// Compares the share of blocks carried by length and steps, or with a guide and without, and by
// whether a structure was noticed.
import ../game
import ../rules/cloth { Cloth, Pace }
import ../rules/contrast { Contrast, Pool, Worth, pairs_of, tally_by_notice }
import ../rules/findings { Burden, Findings }
import ../rules/plan { lengths, step_counts }
import ../rules/tally { Tally }
import ./words { describe_tally }

// The cloth is a finished one.
pub view Charts(cloth: Cloth) {
  match cloth.kind {
    :nine => <ChartsOfNine cloth={cloth}/>
    :paired => <ChartsOfPairs cloth={cloth}/>
  }
}

table headline(burden: Burden) -> Str {
  :nothing_dropped => "You didn't drop a single block"
  :too_little      => "Too little came across to tell what weighed on you"
  :neither         => "Neither length nor steps weighed you down"
  :steps           => "Steps weighed on you more than length did"
  :length          => "Length weighed on you more than steps did"
  :both            => "Both length and steps weighed on you"
}

view ChartsOfNine(cloth: Cloth) {
  live findings = Findings(cloth)

  <hgroup>
    <h3 id="finding">{headline(@findings.burden())}</h3>
    <p>
      "Each bar is the share of blocks that you carried. Random guesses carry about 40% of the blocks. "
      "Nine strips give a hint, and not a measurement."
    </p>
  </hgroup>
  <div class="charts">
    <Chart id="by-length" title="Longer, with the same steps">
      for i, length in lengths key i {
        <Bar label="{length} blocks" tally={@findings.by_length[i]}/>
      }
    </Chart>
    <Chart id="by-steps" title="More steps, at the same lengths">
      for i, steps in step_counts key i {
        <Bar label="{steps} steps" tally={@findings.by_steps[i]}/>
      }
    </Chart>
    <NoticeChart
      title="Did you notice a structure?"
      yes={@findings.noticed}
      no={@findings.unnoticed}
    />
  </div>
}

fn describe_worth(worth: Worth) -> Text {
  match worth {
    :more_guided(blocks) => "You carried {blocks} more blocks with a guide"
    :more_plain(blocks) => "You carried {blocks} more blocks without a guide"
    :too_little => "Too little came across to tell"
    :too_easy => "These strips were too easy to tell"
    :unclear => "No clear difference this time"
  }
}

view ChartsOfPairs(cloth: Cloth) {
  live contrast = Contrast(pairs_of(cloth))

  <hgroup>
    <h3 id="finding">{describe_worth(@contrast.worth())}</h3>
    if @contrast.worth() == :too_easy and cloth.pace.quicker() is some(pace) {
      <p id="advice">"Try a paired cloth with less time: {pace.label} for each strip."</p>
    }
    <p>
      "Each bar is the share of blocks that you carried. Random guesses carry about 40% of the blocks. "
      "Four pairs give a hint, and not a measurement."
    </p>
  </hgroup>
  <div id="this-cloth" class="charts">
    <Sides contrast={@contrast}/>
    <NoticeChart
      title="On plain strips, did you notice a structure?"
      yes={tally_by_notice(cloth, true)}
      no={tally_by_notice(cloth, false)}
    />
  </div>
  if game.pool(cloth) is some(pool) { <PooledCharts pool={pool} pace={cloth.pace}/> }
}

view PooledCharts(pool: Pool, pace: Pace) {
  <hgroup>
    <h3 id="pool-size">"Over {pool.cloths} paired cloths"</h3>
    <p>
      "That's every finished one that this browser keeps at this pace ({pace.label.lower_ascii()}), including this one."
    </p>
  </hgroup>
  <div id="pooled" class="charts"><Sides contrast={pool.contrast}/></div>
}

view Sides(contrast: Contrast) {
  <Chart class="by-guide" title="With a guide, and without">
    <Bar label="Guided" tally={contrast.guided}/>
    <dd class="carried muted">{describe_tally(contrast.guided)}</dd>
    <Bar label="Plain" tally={contrast.plain}/>
    <dd class="carried muted">{describe_tally(contrast.plain)}</dd>
  </Chart>
  <Chart class="by-pair" title="Which strip of a pair carried more blocks?">
    <PairCount label="Guided" count={contrast.guided_ahead}/>
    <PairCount label="Plain" count={contrast.plain_ahead}/>
    <PairCount label="The same" count={contrast.level}/>
  </Chart>
}

view PairCount(label: Str, count: Int) {
  <dt>{label}</dt>
  <dd class="count">{count.with_noun("pair", "pairs")}</dd>
}

view NoticeChart(title: Str, yes: Tally, no: Tally) {
  <Chart id="by-notice" title={title}>
    <Bar label="Yes, {yes.strips.with_noun("strip", "strips")}" tally={yes}/>
    <Bar label="No, {no.strips.with_noun("strip", "strips")}" tally={no}/>
  </Chart>
}

view Chart(title: Str, children: view(), ...figure) {
  <figure ...>
    <figcaption>{title}</figcaption>
    <dl>children()</dl>
  </figure>
}

view Bar(label: Str, tally: Tally) {
  <dt>{label}</dt>
  <dd>
    if tally.percent() is some(percent) {
      <span class="track"><span class="fill" style.width="{percent}%"></span></span>
      <strong>"{percent}%"</strong>
    } else {
      <span class="muted">"No strips"</span>
    }
  </dd>
}
