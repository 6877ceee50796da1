// What each guest looks like.
import ../rules/guests { Guest }

// Hair is two outlines, behind and in front of a head that has a radius of 12.
pub table Hair | back: Str                               | front: Str {
  short        | ""                                      | "M-12.6 1A12.6 13.5 0 1 1 12.6 1Q11-6 6-7Q-4-4-10-6Z"
  quiff        | ""                                      | "M-12.5 0Q-15-13-4-16Q6-21 13-14Q15-7 12.5 0Q10-8 5-7Q-6-5-10-7Z"
  bald         | "M-11-7Q-17-3-12 5H12Q17-3 11-7Z"       | ""
  bob          | "M-15 10Q-19-15 0-15Q19-15 15 10Q0 13-15 10Z" | "M-12-3Q-11-14 0-14Q11-14 12-3Q0-7-12-3Z"
  long         | "M-15 22Q-20-15 0-15Q20-15 15 22Z"      | "M-12.5 1Q-13-14 0-14Q13-14 12.5 1Q5-3 1-9Q-4-3-12.5 1Z"
  bun          | "M-6-15A6 6 0 1 1 6-15A6 6 0 1 1-6-15Z" | "M-12.6 1A12.6 13.5 0 1 1 12.6 1Q9-7 0-8Q-9-7-12.6 1Z"
  curls        | "M-12 9A7 7 0 0 1-17-2A8 8 0 0 1-9-15A11 11 0 0 1 9-15A8 8 0 0 1 17-2A7 7 0 0 1 12 9Z" | "M-12-3Q-11-14 0-14Q11-14 12-3Q8-9 4-7Q0-10-4-7Q-8-9-12-3Z"
}

pub type Outfit = suit | dress
pub type Extra = nothing | glasses | mustache | beard | hat | veil

pub data Look {
  skin: Literal,
  hair: Hair,
  hair_color: Literal,
  outfit: Outfit,
  cloth: Literal,
  extra: Extra,
}

fn look(
  skin: Literal,
  hair: Hair,
  hair_color: Literal,
  outfit: Outfit,
  cloth: Literal,
  extra: Extra = :nothing,
) -> Look {
  Look { skin, hair, hair_color, outfit, cloth, extra }
}

const pale: Literal = "#f6d3b8"
const tan: Literal = "#e0ac82"
const brown: Literal = "#b57a4f"
const deep: Literal = "#96603f"

pub fn look_of(guest: Guest) -> Look {
  match guest {
    :mo => look(pale, :bob, "#dcb667", :dress, "#e0538a", extra: :hat)
    :geoff => look(pale, :bald, "#a9a4a0", :suit, "#e9e1cf", extra: :mustache)
    :priya => look(brown, :long, "#241820", :dress, "#27b3a2")
    :tom => look(pale, :quiff, "#c9632e", :suit, "#4673c9")
    :bev => look(tan, :curls, "#cc3f3a", :dress, "#f29b30")
    :carol => look(pale, :bob, "#8d7f7a", :dress, "#8fa9d9", extra: :glasses)
    :juno => look(tan, :bob, "#4fc3e8", :suit, "#b05fd6")
    :kit => look(brown, :curls, "#2b1c1c", :suit, "#7dbb5c", extra: :glasses)
    :winston => look(deep, :short, "#d8d4d0", :suit, "#a8763e", extra: :mustache)
    :dez => look(deep, :short, "#1e1518", :suit, "#d1495b", extra: :beard)
    :ray => look(brown, :long, "#6d625f", :suit, "#7b68ee", extra: :beard)
    :lenny => look(tan, :quiff, "#3b3440", :suit, "#e3c23c", extra: :glasses)
    :walt => look(pale, :bald, "#f4f1ec", :suit, "#5f8f7b", extra: :glasses)
    :odette => look(deep, :bun, "#f1ede8", :dress, "#c58be0")
  }
}

pub const bride = look(pale, :long, "#9a5a34", :dress, "#fffaf2", extra: :veil)
pub const groom = look(deep, :short, "#1e1518", :suit, "#39508f")
