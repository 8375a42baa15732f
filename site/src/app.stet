import widgets/dialog
import widgets/shortcuts
import ./game
import ./keys
import ./rules/apprentice { Apprentice }
import ./saves
import ./views/courtyard { Courtyard, Spot }
import ./views/notices { Notices }
import ./views/practice { Practice }
import ./views/results { ClothSoFar, Finished }
import ./views/review { Review }
import ./views/shelf { EarlierCloth, Shelf }
import ./views/study { Crossing, Ready, Study }
import ./views/weave { Weave }

// Nothing else can write over what's saved. The first four each call the Chest method of the same
// name, and the last three save only the unfinished strip, or which one it is.
claim never uses Storage.set except [
  game.set_pace,
  game.set_kind,
  game.sew,
  game.start_cloth,
  saves.change_copy,
  saves.set_mark,
  saves.drop_copy,
]

// Nothing else can bring the weaver's strip into sight.
claim never uses Apprentice.study except [game.show_saved_strip]
claim never uses Apprentice.hand_in except [game.sew]

// Practice shows two looms, which leaves no room for the courtyard.
live spot: Spot? = match game.stage {
  :ready | :studying(_, _) | :looking_back(_) => :by_weaver
  :crossing(_) => :walking
  :weaving(_) | :reviewing(_) => :at_own_loom
  :practicing(_) => none
}

view Page() {
  var listener = shortcuts.Listener()

  <main on.keydown={if @listener.press(event, keys.commands) is some(move) { keys.make(move) }}>
    <header>
      <h1>"Carry the Pattern Across"</h1>
      <p>"How much more can you remember once you see how it's made?"</p>
    </header>
    <div class="framed scene">
      if @spot is some(spot) { <Courtyard spot={spot} cloth={game.cloth}/> }
      <Notices/>
      <Stage/>
    </div>
    if game.stage is :ready {
      if not game.cloth.strips.is_empty() and not game.cloth.is_finished() { <ClothSoFar/> }
      if not game.earlier_cloths.is_empty() { <Shelf cloths={game.earlier_cloths}/> }
    }
    <footer>
      "Kente is woven in narrow strips that are then sewn together, and Bonwire, in Ghana's Ashanti Region, is famous for it. "
      "Real kente designs have names and meanings. The strips here are invented by the page, and have neither."
    </footer>
    <dialog.ConfirmDialog/>
  </main>
}

view Stage() {
  match game.stage {
    :ready => if game.cloth.next_assignment() is some(next) {
      <Ready assignment={next}/>
    } else {
      <Finished/>
    }
    :studying(model, guide) => <Study model={model} guide={guide}/>
    :crossing(length) => <Crossing length={length}/>
    :weaving(length) => <Weave length={length}/>
    :reviewing(attempt) => <Review attempt={attempt}/>
    :practicing(lesson) => <Practice key={lesson} lesson={lesson}/>
    :looking_back(cloth) => <EarlierCloth cloth={cloth}/>
  }
}
