import widgets/tabs
import ../game
import ../rules/guests { Tie }
import ../rules/talk { mended_count }
import ./guest_list { GuestList }
import ./overheard { Overheard }

type Section = pairs | overheard

pub view Notes() {
  var section = Section.pairs

  <section class="notes" aria-label="Your notes">
    <tabs.Tabs
      id="notes"
      aria-label="Notes"
      items={Section.all}
      selected={@section}
      on.select={@section = value}
    >
      view label(choice) {
        match choice {
          :pairs => "Who should talk ({mended_count(game.night.finished_talks())} of {Tie.all.size})"
          :overheard => "Overheard"
        }
      }
    </tabs.Tabs>
    <tabs.Panel id="notes">
      match @section {
        :pairs => <GuestList/>
        :overheard => <Overheard/>
      }
    </tabs.Panel>
  </section>
}
