import icons { Icon }
import ../game
import ./blend_panel { BlendPanel }
import ./turntable { EmptyTurntable, Turntable }

pub view Booth() {
  <section class="booth" aria-label="Your booth">
    <Turntable
      name="playing"
      deck={game.night.mixer.playing}
      on.tempo={game.make(:set_playing_tempo(value))}
    />
    if game.night.mixer.cued is some(deck) {
      <Turntable name="next" deck={deck} on.tempo={game.make(:set_cued_tempo(value))}>
        <button
          class="small icon"
          aria-label="Listen in the headphones"
          data-tip="Listen in the headphones. The guests can’t hear it."
          data-tip-keys="H"
          aria-pressed={game.wears_headphones}
          disabled={not game.can_blend}
          on.click={game.toggle_headphones()}
        >
          <Icon name={icons.headphones}/>
        </button>
      </Turntable>
    } else {
      <EmptyTurntable/>
    }
    <BlendPanel/>
  </section>
}
