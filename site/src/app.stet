import widgets/dialog
import widgets/shortcuts
import widgets/tooltips
import ./clock
import ./game
import ./keys
import ./learning
import ./playback
import ./preview  // Nothing calls it, but its task starts with the page.
import ./questions
import ./rules/night { Night }
import ./saved
import ./speakers { Speakers, WebAudio }
import ./story/notebook { Notebook }
import ./views/album { Album }
import ./views/booth { Booth }
import ./views/crate { Crate }
import ./views/hall { Hall }
import ./views/napkins { Napkins }
import ./views/notes { Notes }
import ./views/top_bar { TopBar }
import ./views/welcome { Welcome }

with Speakers = WebAudio {}

// Every note goes through the one function that sends none while the page is muted.
claim never uses Speakers.play_beat except [playback.sound_beat]

// Only the night's own clock moves the guests or finds a memory, so the headphones never do.
claim never uses Night.advance except [clock.keep_time]
claim never uses Notebook.watch except [clock.keep_time]
claim never uses Notebook.learn except [clock.keep_time, learning.follow_other_tabs]
claim never uses saved.keep except [clock.keep_time]

// A memory stays found until the player says yes to forgetting it, in this tab or in another.
claim before saved.erase() { dialog.confirm returned true }
claim never uses Storage.set except [saved.keep, saved.erase]
claim never uses Notebook.forget except [questions.offer_to_forget, learning.follow_other_tabs]

view Page() {
  var listener = shortcuts.Listener()

  <div
    on.keydown={
      if game.phase == :over { return }
      shortcut = @listener.press(event, keys.commands) else return
      if not event.repeat or shortcut.repeats() { keys.run(shortcut) }
    }
  >
    if game.phase == :over { <Album/> } else { <Wedding/> }
    if game.shows_help { <Welcome/> }
    <dialog.ConfirmDialog/>
    <tooltips.Tooltips/>
  </div>
}

view Wedding() {
  <main class="night" on.mount={Window.scroll("html", 0, 0)}>
    <TopBar/>
    <Hall/>
    <Booth/>
    <Crate/>
    <aside><Napkins/><Notes/></aside>
  </main>
}
