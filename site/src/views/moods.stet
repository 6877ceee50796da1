import ../rules/guests { Mood }

pub table mood_color(mood: Mood) -> Literal {
  :tender  => "#ffb3cf"
  :giddy   => "#ffd65c"
  :wistful => "#9fd0ff"
  :sore    => "#ff7d66"
}
