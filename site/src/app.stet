import widgets/dialog
import ./game
import ./speakers { Speakers, WebAudio }
import ./views/album { Album }
import ./views/booth { Booth }
import ./views/crate { Crate }
import ./views/hall { Hall }
import ./views/napkins { Napkins }
import ./views/notes { Notes }
import ./views/top_bar { TopBar }

with Speakers = WebAudio {}

view Page() {
  if game.phase == :over { <Album/> } else { <Wedding/> }
  <dialog.ConfirmDialog/>
}

view Wedding() {
  <main class="night">
    <TopBar/>
    <Hall/>
    <Booth/>
    <Crate/>
    <aside><Napkins/><Notes/></aside>
  </main>
}
