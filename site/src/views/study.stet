// The weaver's side of the courtyard: the covered strip, a look at it, and the walk away.
import ../game
import ../rules/cloth { Pace }
import ../rules/dye { Strip }
import ../rules/guide { Guide, guide_to }
import ../rules/plan { Assignment, Kind, difficulty }
import ../timers
import ./block { Swatch }
import ./frame { CoveredModel, Model, model_id, scroll_to_model }
import ./guided { GuidedStrip }
import ./notices { HintOrNotice }

pub view Ready(assignment: Assignment) {
  live sewn = game.cloth.strips.size
  live is_paired = game.cloth.kind == :paired

  <section class="panel">
    <header>
      <hgroup>
        <h2>"Strip {@sewn + 1} of {game.cloth.kind.plan.size}"</h2>
        <p id="assignment">
          <strong>"{difficulty(assignment.steps)}: "</strong>
          "{assignment.length} blocks, made in {assignment.steps} steps."
        </p>
        if @is_paired { <Guidance is_guided={assignment.is_guided}/> }
      </hgroup>
      <button
        class="primary"
        autofocus
        aria-describedby={if @is_paired { "guidance" } else { none }}
        on.click={game.uncover()}
      >
        "Uncover the strip"
      </button>
    </header>
    <CoveredModel length={assignment.length} words="Ready when you are"/>
    if @sewn == 0 {
      if @is_paired { <SampleGuide/> } else { <Welcome/> }
    }
    <footer>
      if @sewn == 0 { <KindChoice/><PaceChoice/> }
      <button on.click={game.practice(:repeat)}>"Practice at the loom"</button>
    </footer>
  </section>
}

view Guidance(is_guided: Bool) {
  <p id="guidance">
    if is_guided {
      <strong>"Guided: "</strong>"marks will show how it's made."
    } else {
      <strong>"Plain: "</strong>"this one has no guide."
    }
  </p>
}

// No cloth has a strip of fifteen blocks, so this gives none away.
const sample: Strip = [
  :gold, :green, :red, :gold, :blue, :red, :red, :blue, :gold, :red, :blue, :gold, :red, :blue,
  :gold,
]

view SampleGuide() {
  <hgroup>
    <h3>"A sample guide"</h3>
    <p>
      "A paired cloth has four pairs of strips. One of each pair has a guide like this while you study it, and the other is plain. "
      "A solid red bracket marks a group, as it does at your loom, and a striped bar marks each copy of it."
    </p>
  </hgroup>
  <GuidedStrip id="sample" name="A sample strip" blocks={sample} guide={guide_to(sample)}/>
}

view Welcome() {
  motif: Strip = [:gold, :green, :red]
  half = motif + motif.reversed()

  <ol class="how">
    <li>
      <h3>"Study"</h3>
      <div class="example"><Swatch blocks={half + half}/></div>
      "You're an apprentice in Bonwire. Take one good look at the weaver's strip."
    </li>
    <li>
      <h3>"Carry"</h3>
      <div class="example"><Swatch blocks={motif}/><em>"…reverse it, repeat it all"</em></div>
      "Cross to your own loom. Twelve blocks are heavy, but five ideas are light."
    </li>
    <li>
      <h3>"Weave"</h3>
      <div class="example">
        <Swatch blocks={motif}/><Swatch blocks={motif.reversed()}/><Swatch blocks={half}/>
      </div>
      "Lay a few blocks, then repeat, reverse or recolor them. Nine strips make a cloth."
    </li>
  </ol>
}

view KindChoice() {
  <div class="segmented" role="group" aria-label="Kind of cloth">
    for kind in Kind.all {
      <button aria-pressed={game.cloth.kind == kind} on.click={game.set_kind(kind)}>
        {kind.label()}
      </button>
    }
  </div>
}

view PaceChoice() {
  <div class="row">
    <span id="pace">"Time to study each strip"</span>
    <div class="segmented" role="group" aria-labelledby="pace">
      for pace in Pace.all {
        <button aria-pressed={game.cloth.pace == pace} on.click={game.set_pace(pace)}>
          {pace.label}
        </button>
      }
    </div>
  </div>
}

pub view Study(model: Strip, guide: Guide?) {
  task bring_into_sight { scroll_to_model() }

  <section class="panel">
    <header>
      <hgroup>
        <h2>"Study the strip"</h2>
        <p>
          if guide is none {
            <HintOrNotice hint="Does anything repeat, reverse or change color?"/>
          } else {
            <HintOrNotice hint="The marks under it show how it's made."/>
          }
        </p>
      </hgroup>
      <button
        class="primary"
        disabled={not timers.can_cross}
        autofocus={timers.can_cross}
        on.click={game.cross()}
      >
        "Cross the courtyard"
      </button>
    </header>
    if guide is some(hints) {
      <GuidedStrip id={model_id} name="The weaver's strip" blocks={model} guide={hints}/>
    } else {
      <Model blocks={model}/>
    }
    if (timers.seconds_left, game.cloth.pace.seconds) is (some(left), some(total)) {
      <Countdown left={left} total={total}/>
    }
  </section>
}

view Countdown(left: Int, total: Int) {
  <p class="countdown" role="timer">
    <span class="ticks">
      for second in 0..total { <span class.spent={second >= left}></span> }
    </span>
    "{left.with_noun("second", "seconds")} left"
  </p>
}

pub view Crossing(length: Int) {
  <section class="panel">
    <header>
      <hgroup>
        <h2 tabindex="-1" autofocus>"Crossing the courtyard…"</h2>
        <p><HintOrNotice hint="The strip stays behind."/></p>
      </hgroup>
    </header>
    <CoveredModel length={length} words="Hold it in mind"/>
  </section>
}
