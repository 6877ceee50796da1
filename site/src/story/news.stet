// What's announced as guests come and go.
import ../rules/guests { Guest, Tie }
import ../rules/night { Night }
import ../rules/talk { has_got_on }

// Why a pair's latecomer is late. It has to do at any hour, and if they never get there.
pub table excuse(tie: Tie) -> Str {
  :parents     => "The hat wouldn’t fit in the car."
  :friends     => "Somebody had to fetch Nell’s other shoes."
  :sisters     => "The piano tuner wouldn’t stop talking."
  :pen_pals    => "Rehearsing “hello” took longer than planned."
  :bakers      => "Every road seemed to go past the bakery."
  :bandmates   => "The van needed a push."
  :sweethearts => "The town turns out to have two halls."
}

// Why the other takes their taxi.
pub table reason(tie: Tie) -> Str {
  :parents     => "The suit has taken all that it can."
  :friends     => "There’s a ham to be won at karaoke."
  :sisters     => "There’s a third club to be thrown out of."
  :pen_pals    => "A castle online won’t defend itself."
  :bakers      => "The ovens go on at four."
  :bandmates   => "A man is selling an amplifier, tonight only."
  :sweethearts => "His knees have called it a night."
}

pub data Notice { beat: Int, words: Text }

// All that has been announced tonight, oldest first.
pub fn notices(night: Night) -> List<Notice> {
  var all = List<Notice>()
  for guest in Guest.all {
    if night.evening.arrival(guest) is some(beat) {
      all.push(Notice { beat, words: "{guest.called} walks in. {excuse(guest.tie())}" })
    }

    // A taxi that was sent away before it was due never comes.
    if night.evening.taxi_due(guest) is some(beat)
        and not has_got_on(guest, night.talks.filter(talk => talk.has_ended_by(beat))) {
      all.push(Notice { beat, words: "{guest.called}’s taxi is here." })
    }

    if night.departure(guest) is some(beat) {
      all.push(Notice { beat, words: "{guest.called} goes. {reason(guest.tie())}" })
    }
  }

  all.filter(notice => notice.beat <= night.beat()).sorted_by(notice => notice.beat)
}
