// Compares the share of blocks carried by length, by steps, and by whether a structure was noticed.
import ../rules/cloth { Cloth }
import ../rules/findings { Burden, Findings }
import ../rules/plan { lengths, step_counts }
import ../rules/tally { Tally }

table headline(burden: Burden) -> Str {
  :nothing_dropped => "You didn't drop a single block"
  :too_little      => "Too little came across to tell what weighed on you"
  :neither         => "Neither length nor steps weighed you down"
  :steps           => "Steps weighed on you more than length did"
  :length          => "Length weighed on you more than steps did"
  :both            => "Both length and steps weighed on you"
}

pub view Charts(cloth: Cloth) {
  live findings = Findings(cloth)

  <hgroup>
    <h3 id="finding">{headline(@findings.burden())}</h3>
    <p>
      "Each bar is the share of blocks that you carried. Random guesses carry about 40% of the blocks. "
      "Nine strips give a hint, and not a measurement."
    </p>
  </hgroup>
  <div class="charts">
    <Chart id="by-length" title="Longer, with the same steps">
      for i, length in lengths key i {
        <Bar label="{length} blocks" tally={@findings.by_length[i]}/>
      }
    </Chart>
    <Chart id="by-steps" title="More steps, at the same lengths">
      for i, steps in step_counts key i {
        <Bar label="{steps} steps" tally={@findings.by_steps[i]}/>
      }
    </Chart>
    <Chart id="by-notice" title="Did you notice a structure?">
      <Bar
        label="Yes, {@findings.noticed.strips.with_noun("strip", "strips")}"
        tally={@findings.noticed}
      />
      <Bar
        label="No, {@findings.unnoticed.strips.with_noun("strip", "strips")}"
        tally={@findings.unnoticed}
      />
    </Chart>
  </div>
}

view Chart(title: Str, children: view(), ...figure) {
  <figure ...>
    <figcaption>{title}</figcaption>
    <dl>children()</dl>
  </figure>
}

view Bar(label: Str, tally: Tally) {
  <dt>{label}</dt>
  <dd>
    if tally.percent() is some(percent) {
      <span class="track"><span class="fill" style.width="{percent}%"></span></span>
      <strong>"{percent}%"</strong>
    } else {
      <span class="muted">"No strips"</span>
    }
  </dd>
}
