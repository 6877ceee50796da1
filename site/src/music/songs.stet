// What's pressed on each record. They all keep to the piano's white keys, so any two can be
// blended.
import ../rules/records { Record }
import ./instruments { Instrument }

// One bar of sixteenth notes, in which "." is a rest and "-" holds the note before it.
pub type Pattern = Text where it.size == 16

pub data Song {
  // The root of each bar's chord.
  chords: Text,
  // Eight bars of eighth notes, with a space after each but the last. "C" to "B" is the octave from
  // middle C, and "c" to "b" is the one above.
  tune: Text,
  lead: Instrument,
  // In these two, "1", "3", "5" and "8" are notes of the chord, "x" is all of it and "7" adds the
  // seventh.
  backing: (Instrument, Pattern),
  bass: (Instrument, Pattern),
  // The drums are k for kick, s for snare, c for clap, r for rim, h for hat and o for open hat.
  drums: [Pattern; 3],
  // How far through a beat its second eighth note comes, in thousandths.
  swing: Int = 500,
}

pub const songs = Record.all.map(song_of)

fn song_of(record: Record) -> Song {
  match record {
    :lighthouse => Song {
      chords: "CAFGCAFG",
      tune: "G--Ec-B- A---..EG A--Fc-A- G-----.. G--Ec-d- e--dc-A- c-A-F-A- G-D-G-..",
      lead: :voice,
      backing: (:piano, "x.x.x.x.x.x.x.x."),
      bass: (:round_bass, "1-----1.3---5---"),
      drums: ["k.....k.k.......", "....r.......r...", "h.h.h.h.h.h.h.h."],
      swing: 660,
    }
    :cherry => Song {
      chords: "CFCGCFGC",
      tune: "..eedcd- c-A-..cA G-EG-Ac- d---.... ..eedcd- c-A-..cd e-d-BAGA c---....",
      lead: :brass,
      backing: (:organ, "....x-......x-.x"),
      bass: (:round_bass, "1--.1-3-5--.5-3-"),
      drums: ["k.....k.k.....k.", "s...s...s...s...", "h.h.o.h.h.h.o.h."],
    }
    :whistle => Song {
      chords: "CGAFCGFC",
      tune: "e-g-e-dc d--BG--. c-e-a-ge f--ec--. e-g-e-dc d-g-b-ag a-f-d-fe c-----..",
      lead: :whistle,
      backing: (:guitar, "1-5-x-5-3-5-x-8-"),
      bass: (:round_bass, "1-----..5-----.."),
      drums: ["k.......k.......", "....r.......r...", "..h...h...h...h."],
      swing: 550,
    }
    :ferry => Song {
      chords: "DGDGDGAD",
      tune: "d-.fa-f. g-.d-B.. d-.fa-ga g---.... a-.af-d. g-.gd-B. A-cd-fe- d---....",
      lead: :reed,
      backing: (:organ, "..xx..x...xx..x."),
      bass: (:round_bass, "1-.1..3-5-..3-1."),
      drums: ["....k.......k...", "....r......rr...", "h.hhh.h.h.hhh.o."],
    }
    :mirrorball => Song {
      chords: "ADGCADGC",
      tune: "e--a-ge- f--d-.Ac d--g-fd- e---.cde a--a-ge- f-a-f-d- B-d-g-fd e---....",
      lead: :brass,
      backing: (:strings, "7-----7-..7-----"),
      bass: (:synth_bass, "1-8.1-8.1-8.1-88"),
      drums: ["k...k...k...k...", "....c.......c...", "h.o.h.o.h.o.hho."],
    }
    :telephone => Song {
      chords: "AFCGAFCG",
      tune: "AAe-AAd- c-A-..AB ccg-cce- d-B-G-.. AAe-AAa- g-f-c-.. e-g-e-c- d--B--G-",
      lead: :reed,
      backing: (:guitar, "1585158515851853"),
      bass: (:synth_bass, "1.1.1.1.1.1.1.8."),
      drums: ["k.......k.k.....", "....s.......s...", "h.hhh.hhh.hhh.hh"],
    }
    :thunder => Song {
      chords: "AFCGFGAA",
      tune: "A--Bc-e- f--ec--- e--dc-G- d-----.. c--df-a- g--fd-B- c-B-A--- A---....",
      lead: :lead_guitar,
      backing: (:strings, "x---------------"),
      bass: (:synth_bass, "1-----1-1-----1-"),
      drums: ["k.....k.k.......", "....s.......s...", "o.h.h.h.h.h.h.h."],
    }
    :sunrise => Song {
      chords: "DAFGDAFG",
      tune: "a..a..g. e..e..c. f..f..a. g-.d-.e. a..a..g. e..g..a. a..g..f. d---....",
      lead: :reed,
      backing: (:piano, "7-.7-.7-..7-.7-."),
      bass: (:synth_bass, "..1-..1-..1-.18."),
      drums: ["k...k...k...k...", "....c.......c..c", "hho.hho.hho.hho."],
    }
    :umbrella => Song {
      chords: "CEFFCEDG",
      tune: "G-GAG-E- G-B-B-G- A-c-c-dc A---.... G-GAG-e- e-d-B-G- A-d-f-ed d---B-G-",
      lead: :lead_guitar,
      backing: (:guitar, "x---x-x--xx-x-xx"),
      bass: (:round_bass, "1-1-1-1-1-1-5-3-"),
      drums: ["k.k.....k.k.....", "....s..s.s..s...", "o.h.o.h.o.h.o.h."],
    }
    :pineapple => Song {
      chords: "FGCAFGCA",
      tune: "a.fa.fc. g.dg.dB. e.ce.ga. e-.c-... a.fa.fc. b.gb.gd. g.eg.ed. c-.A-...",
      lead: :chime,
      backing: (:guitar, "x-.x-.x.x-.x-.x."),
      bass: (:round_bass, "1--1--5-1--1--5-"),
      drums: ["k...k...k...k...", "...r..c....r..c.", "h.h.h.hhh.h.h.hh"],
    }
    :foxes => Song {
      chords: "FCAGFCAG",
      tune: "c-c-A-cd e---c-G- A-A-c-ed d---B-G- c-c-A-cd e-g-e-c- e-d-c-A- G---....",
      lead: :voice,
      backing: (:guitar, "x-58x-58x-58x-85"),
      bass: (:round_bass, "1--.5--.1--.5--."),
      drums: ["k...k...k...k...", "....c.......c.c.", "..o...o...o...o."],
    }
    :houseplant => Song {
      chords: "FEDCFEDC",
      tune: "..e-c-A- B--G-... ..c-A-F- G--E-... ..A-c-e- g--e-d.. f-e-c-A- B---G---",
      lead: :chime,
      backing: (:piano, "7---------7-----"),
      bass: (:round_bass, "1-----....1-5---"),
      drums: ["k......k..k.....", "....r.......r...", "h.h.h.h.h.h.h.hh"],
      swing: 590,
    }
  }
}
