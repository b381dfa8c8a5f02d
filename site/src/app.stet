import widgets/toasts
import ./game
import ./input/real_keys
import ./saved
import ./sound
import ./views/best { StarsAndScore }
import ./views/ending { Ending }
import ./views/gauges { Gauges }
import ./views/helm { Helm }
import ./views/logbook { Logbook }
import ./views/stage { Stage }
import ./views/toolbar { Toolbar }

// Nothing is saved but the choice of sound, and the result of a voyage as its last word is
// finished. `storage.records` writes its files from a task of its own, which no claim can name, so
// package.stet limits who may use it, and the type VoyageResult limits what it can be given.
claim never uses Storage.set except [saved.note, sound.toggle, Storage.set_file]
claim never uses saved.note except [game.finish_word]

view Page() {
  <main
    id="game"
    class="dark"
    tabindex="-1"
    autofocus
    on.keydown={
      sound.wake()
      real_keys.hear(event)
    }
    on.pointerup={sound.wake()}
  >
    <header>
      <hgroup>
        <h1>"Low Bridge, Small Letters"</h1>
        <p>{game.course.title()}</p>
        if game.best.has_result() { <p><StarsAndScore best={game.best}/></p> }
      </hgroup>
      <Gauges/>
      <Toolbar/>
    </header>
    <Stage key={game.launches}/>
    <section class="helm" aria-label="Helm">
      <Logbook/>
      if game.voyage.is_over() { <Ending/> } else { <Helm/> }
    </section>
    <toasts.ToastList/>
  </main>
}
