import ../game
import ./blend_panel { BlendPanel }
import ./turntable { EmptyTurntable, Turntable }

pub view Booth() {
  <section class="booth" aria-label="Your booth">
    <Turntable
      name="playing"
      deck={game.night.mixer.playing}
      on.tempo={game.make(:set_playing_tempo(value))}
    />
    if game.night.mixer.cued is some(deck) {
      <Turntable name="next" deck={deck} on.tempo={game.make(:set_cued_tempo(value))}/>
    } else {
      <EmptyTurntable/>
    }
    <BlendPanel/>
  </section>
}
