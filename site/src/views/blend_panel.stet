// The controls for a blend, and a chart of how far its two records will drift apart.
import ../game
import ../rules/advice { Advice, advise, safe_drift }
import ../rules/mixer { Blend, Length }
import ../rules/records { phrase_beats }

pub view BlendPanel() {
  live blend = game.night.mixer.blend
  live outlook = advise(game.night.mixer, game.length)

  <div class="blend-panel">
    <div class="lengths" role="group" aria-label="Length of the blend">
      for length in Length.all {
        <button
          class="small"
          aria-pressed={length == game.length}
          disabled={@blend is not none and length != game.length}
          on.click={game.choose_length(length)}
        >
          {length.label}
        </button>
      }
    </div>
    <div class="chart">
      <div class="scale" aria-hidden="true">
        <span>"ahead"</span><span>"in step"</span><span>"behind"</span>
      </div>
      <DriftChart/>
    </div>
    <p
      class="advice"
      class.bad={@outlook.is_warning()}
      class.good={@outlook is :matched | :close_enough}
    >
      {wording(@outlook)}
    </p>
    <button
      class="primary go"
      class.busy={@blend is not none}
      disabled={not game.can_blend}
      on.click={game.start_blend()}
    >
      if @blend is some(blend) { {progress(blend)} } else { "Bring it in" }
    </button>
  </div>
}

fn progress(blend: Blend) -> Text {
  if blend.elapsed < 0 { return "In {-blend.elapsed}…" }
  "Phrase {blend.elapsed / phrase_beats + 1} of {blend.length.beats / phrase_beats}"
}

fn wording(outlook: Advice) -> Text {
  match outlook {
    :nothing_cued => "People talk only while two records are blending."
    :just_a_cut => "A cut works at any speed, but nobody gets to talk."
    :matched => "The speeds match."
    :close_enough => "Close enough for a blend this long."
    :out_of_step => "The speeds match, but the beats aren’t back in step yet."
    :out_of_reach => "These can’t be matched. Cut, or go by way of another record."
    :clash(_, true, true) => "Too slow. You’ll have to slow the playing record too."
    :clash(_, false, true) => "Too fast. You’ll have to speed up the playing record too."
    :clash(in_beats, is_slow, false) => {
      effect = if in_beats == 0 {
        "Dancers are sitting down!"
      } else {
        "It will clash in {in_beats.with_noun("beat", "beats")}."
      }

      "The next record is too {if is_slow { "slow" } else { "fast" }}. {effect}"
    }
  }
}

const chart_width = 320
const chart_height = 48

// The chart's top and bottom edges are this much drift.
const chart_reach = 2 * safe_drift

fn chart_y(drift: Int) -> Int {
  (chart_reach - drift.clamp(-chart_reach, chart_reach)) * chart_height / (2 * chart_reach)
}

// Time runs across, and the line climbs as the next record gets ahead.
view DriftChart() {
  // A cut has no beats to plot, so its chart is one empty column.
  beats = max(game.length.beats, 1)
  drifts = game.night.mixer.forecast(game.length)
  done = max(game.night.mixer.blend?.elapsed else 0, 0)
  step = chart_width / beats
  width = step * beats

  <svg
    viewBox="0 -3 {width} {chart_height + 6}"
    preserveAspectRatio="none"
    role="img"
    aria-label="Forecast of the drift"
  >
    <rect class="in-step" y={chart_y(safe_drift)} width={width} height={chart_height / 2}/>
    <rect class="done" y="-3" width={done * step} height={chart_height + 6}/>
    for beat in phrase_beats..beats by phrase_beats {
      <path class="phrase" d="M{beat * step} -3v{chart_height + 6}"/>
    }
    for index, drift in drifts key index {
      <path
        class="beat"
        class.clashing={drift.abs() > safe_drift}
        d="M{(done + index) * step + step / 2} {chart_y(drift)}h0.01"
      />
    }
  </svg>
}
