// What the newlyweds have told the DJ about their guests.
import ../rules/guests { Tie }

pub table gossip_about(tie: Tie) -> Str {
  :parents     => "Nell’s parents. Divorced, and speak only through the dog."
  :friends     => "Maid of honor and best man. One kiss, never mentioned since."
  :sisters     => "Nell’s aunts. Not a word since the business of the piano."
  :pen_pals    => "Friends online all through lockdown. They have no idea."
  :bakers      => "Idris’s father and brother. Dez walked out of the family bakery."
  :bandmates   => "They had a band. Then one of them had a van."
  :sweethearts => "In 1961, each of them was stood up by the other."
}
