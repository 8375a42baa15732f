// A lesson in the loom's buttons. Nothing here is scored or saved.
import ../bench
import ../game
import ../rules/lesson { Lesson }
import ../rules/loom { spare_room }
import ../rules/recipe { shortest_recipe }
import ./frame { Model }
import ./workbench { Workbench }

pub view Practice(lesson: Lesson) {
  live model = lesson.model()
  live is_copied = bench.loom.blocks == @model

  <section class="panel">
    <header>
      <hgroup>
        <h2 tabindex="-1" autofocus>
          "Practice {Int(lesson) + 1} of {Lesson.all.size}: {lesson.title}"
        </h2>
        <p id="hint" role="status">
          if @is_copied {
            <strong class="success">
              "That's it: {@model.size} blocks from {shortest_recipe(@model).size} ideas."
            </strong>
          } else {
            {lesson.hint}
          }
        </p>
      </hgroup>
      if not @is_copied {
        <button on.click={game.move_on()}>"Leave practice"</button>
      } else if lesson.next() is some(next) {
        <button class="primary" autofocus on.click={game.practice(next)}>"Next lesson"</button>
      } else {
        <button class="primary" autofocus on.click={game.move_on()}>"Now from memory"</button>
      }
    </header>
    <Model blocks={@model} spare={spare_room}/>
    <Workbench/>
  </section>
}
