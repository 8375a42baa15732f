// The two strips side by side, and the steps that made the weaver's.
import icons { Icon }
import ../game
import ../rules/cloth { Attempt }
import ../rules/compare { Mark }
import ../rules/dye { Dye, spell }
import ../rules/score { Idea }
import ./block { Block, Gap }
import ./words { describe_errors, describe_stand_ins, describe_step }

pub view Review(attempt: Attempt) {
  live score = attempt.score()

  <section class="panel">
    <header>
      <hgroup>
        <h2 id="verdict">
          "You carried {@score.blocks_carried()} of {attempt.model.size} blocks "
          "and {@score.ideas_carried()} of {@score.ideas.size} ideas"
        </h2>
        <p id="errors">{describe_errors(@score)}</p>
      </hgroup>
      <button class="primary" autofocus aria-describedby="verdict errors" on.click={game.move_on()}>
        if game.cloth.is_finished() { "See your cloth" } else { "Next strip" }
      </button>
    </header>
    <Comparison attempt={attempt} marks={@score.marks}/>
    <hgroup>
      <h3 id="recipe">
        if @score.ideas.size < attempt.model.size {
          "How it was made"
        } else {
          "This one had no shortcut"
        }
      </h3>
      <p>
        "Each step is an idea, which you carried if you wove it without an error. "
        "A repeat, reversal or recoloring may also keep a wrong color from an earlier step, if you only ever used that color in place of the same one. "
        "No fewer steps can make this strip."
      </p>
    </hgroup>
    <ol class="ideas">
      for idea in @score.ideas key idea.placed.start {
        <IdeaRow idea={idea} model={attempt.model}/>
      }
    </ol>
  </section>
}

view Comparison(attempt: Attempt, marks: [Mark]) {
  <div class="comparison" style.--columns={marks.size}>
    <span class="owner">"The weaver's"</span>
    <div id="wanted" role="img" aria-label={spell(attempt.model)}>
      for i, mark in marks key i { <Place dye={mark.wanted()}/> }
    </div>
    <div id="marks" aria-hidden="true">
      for i, mark in marks key i {
        <span class.error={mark.is_error()}>{symbol(mark)}</span>
      }
    </div>
    <div id="woven" role="img" aria-label="Yours: {spell(attempt.answer)}">
      for i, mark in marks key i { <Place dye={mark.woven()}/> }
    </div>
    <span class="owner">"Yours"</span>
  </div>
}

fn symbol(mark: Mark) -> Text {
  match mark {
    :kept(_) => "✓"
    :changed(_, _) => "×"
    :omitted(_) => "−"
    :extra(_) => "+"
  }
}

view Place(dye: Dye?) {
  if dye is some(woven) { <Block dye={woven}/> } else { <Gap/> }
}

// Shows the strip as it was after this step, with a line under the group that the step copied.
view IdeaRow(idea: Idea, model: [Dye]) {
  <li class.lost={not idea.is_carried}>
    <span class="outcome" role="img" aria-label={if idea.is_carried { "Carried" } else { "Lost" }}>
      <Icon name={if idea.is_carried { icons.check } else { icons.x }}/>
    </span>
    <span class="step">
      {describe_step(idea.placed.step, model[..idea.placed.start])}
      if not idea.stand_ins.is_empty() {
        " " <small class="stand-ins muted">"Carried {describe_stand_ins(idea.stand_ins)}"</small>
      }
    </span>
    <span class="so-far">
      for i, dye in model[..idea.placed.end()] key i {
        <span
          class.earlier={i < idea.placed.start}
          class.source={idea.placed.group_start() <= i < idea.placed.start}
        >
          <Block dye={dye}/>
        </span>
      }
    </span>
  </li>
}
