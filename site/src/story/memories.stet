// What each guest says that a record means to them.
import ../rules/guests { Guest }
import ../rules/records { Record }

pub table memory_of(guest: Guest, record: Record) -> Str? {
  :mo      | :telephone  => "We once got nine girls in a phone booth to this. I was the ceiling."
  :mo      | :thunder    => "Our first dance. He watched the buffet the whole way through."
  :mo      | :foxes      => "Nell played this all the way to college. I drove home with it off."
  :geoff   | :mirrorball => "I bought this suit for this song. It very nearly still closes!"
  :geoff   | :thunder    => "I packed my boxes to this. She’d labeled them for me."
  :geoff   | :umbrella   => "I carried Nell home through the rain to this. She held my ears."
  :priya   | :sunrise    => "My ex played this every morning at six. For three years."
  :priya   | :pineapple  => "School disco! I still know the whole routine. Stand back."
  :priya   | :foxes      => "A field, a borrowed sweater, and this. I kept the sweater."
  :tom     | :lighthouse => "My nan sang this on the porch until I was in. Every night."
  :tom     | :telephone  => "I won a ham singing this at karaoke. An entire ham!"
  :tom     | :pineapple  => "I split my pants to this at the school disco. Somebody laughed."
  :bev     | :cherry     => "Mom did the dishes to this. Only ever with her hips."
  :bev     | :mirrorball => "I was thrown out of two clubs to this song. On one night!"
  :bev     | :houseplant => "This was on while I cleared Mom’s house. By myself."
  :carol   | :whistle    => "We had bunk beds. Whoever was awake would whistle this."
  :carol   | :umbrella   => "When I was ill, my sister drove all night with only this tape."
  :carol   | :houseplant => "This was the hold music at Mom’s hospital. I know every note."
  :juno    | :lighthouse => "Gran left me this one. It still skips where she danced."
  :juno    | :mirrorball => "I learned to roller-skate to this! I never learned to stop."
  :juno    | :houseplant => "In lockdown, someone stayed online with me till I fell asleep to this."
  :kit     | :cherry     => "My grandpa taught me to dance to this. I stood on his slippers."
  :kit     | :thunder    => "Dad’s car had one tape. I miss being driven places."
  :kit     | :sunrise    => "They played this at the party where nobody came. My party."
  :winston | :cherry     => "My boy used to do the twist to this on the flour sacks!"
  :winston | :ferry      => "Four in the morning, my first loaves, and this on the radio."
  :winston | :foxes      => "This was playing when he hung up his apron. Didn’t even fold it."
  :dez     | :umbrella   => "Saturday deliveries in Dad’s van. He let me work the wipers."
  :dez     | :pineapple  => "I iced four hundred buns to this, and ate about ninety."
  :dez     | :houseplant => "A year alone in one room with this. The phone never rang."
  :ray     | :ferry      => "First bass line I ever learned. I had someone to play it with, then."
  :ray     | :thunder    => "We covered this at our only gig! Eleven people! One fainted!"
  :ray     | :sunrise    => "This is our riff. Somebody sold it for the price of a van."
  :lenny   | :whistle    => "A kid next door whistled this, so I knocked. Best thing I ever did."
  :lenny   | :telephone  => "I played this on a keytar. In a cape. I regret nothing."
  :lenny   | :sunrise    => "One signature, thirty-five years ago, and I’m still the villain."
  :walt    | :lighthouse => "I waited on the north pier till they turned the lamps off."
  :walt    | :cherry     => "I rode a scooter into a duck pond to this. On purpose!"
  :walt    | :whistle    => "I whistled Mo to sleep with this, when I had the teeth for it."
  :odette  | :lighthouse => "Three hours I stood on the south pier. In new shoes."
  :odette  | :ferry      => "They played this on the boat, the day I left. I looked back once."
  :odette  | :pineapple  => "I learned to swim at sixty to this. The instructor needed a rest."
  _        | _           => none
}

// There's a line for every memory, and none for a record that means nothing to the guest.
claim every guest: Guest {
  every record: Record {
    (memory_of(guest, record) is not none) == guest.remembers(record)
  }
}
