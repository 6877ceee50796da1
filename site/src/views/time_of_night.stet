import ../rules/records { bar_beats }

// The night begins at eight, and a bar takes a minute.
pub fn time_at(beat: Int) -> Text {
  minutes = beat / bar_beats
  if minutes >= 4 * 60 { return "Midnight" }
  "{8 + minutes / 60}:{(minutes % 60).zero_pad(2)} pm"
}

expect [0, 7, 240, 959, 960].map(time_at)
  == ["8:00 pm", "8:01 pm", "9:00 pm", "11:59 pm", "Midnight"]
