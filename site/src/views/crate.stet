import ../game
import ../learning
import ../rules/guests { Guest, mood_of }
import ../rules/records { Record }
import ./colors { color_of }
import ./figure { Portrait }
import ./moods { mood_color }
import ./sleeve { Sleeve, cover_of }

pub view Crate() {
  <section class="crate" aria-label="Your crate">
    for record in Record.all { <Slot record={record}/> }
  </section>
}

view Slot(record: Record) {
  live is_playing = game.night.mixer.playing.record == record
  live is_cued = game.night.mixer.cued?.record == record

  <button
    class="plain slot"
    class.out={@is_playing or @is_cued}
    aria-label="Cue {record.title}"
    aria-description="{record.year} {record.style}, {record.bpm} bpm, with {cover_of(record)} on the cover"
    aria-pressed={@is_cued}
    disabled={@is_playing or game.night.mixer.blend is not none}
    style.--record={color_of(record)}
    on.click={game.make(:cue(record))}
  >
    <span class="cover">
      <Sleeve record={record}/>
      if @is_playing { <span class="sticker">"Playing"</span> }
      if @is_cued { <span class="sticker">"Next"</span> }
    </span>
    <Faces record={record}/>
    <strong>{record.title}</strong>
    <small>"{record.year} · {record.bpm} bpm"</small>
  </button>
}

// The guests who have been seen to respond to a record, each in the mood that it put them in.
view Faces(record: Record) {
  <span class="faces">
    for guest in Guest.all {
      mood = mood_of(guest, record) else continue
      if learning.notebook.knows(guest, record) {
        <span class="face" data-tip="{guest.called}: {mood.name}" style.--mood={mood_color(mood)}>
          <Portrait guest={guest} mood={mood}/>
        </span>
      } else {
        <span class="face unknown"></span>
      }
    }
  </span>
}
