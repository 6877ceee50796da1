// Who is at the wedding, and what each record means to them.
import ./records { Record }

// `hesitation` is how many beats of their tune it takes to get someone up. `tolerance` is how far
// two records can drift apart before they sit down, in thousandths of a beat.
pub table Nerve | hesitation: Int | tolerance: Int {
  eager         | 2               | 320
  steady        | 6               | 260
  shy           | 20              | 200
}

pub table Guest | called: Str | role: Str                 | nerve: Nerve {
  mo            | "Mo"        | "the bride's mother"      | :eager
  geoff         | "Geoff"     | "the bride's father"      | :steady
  priya         | "Priya"     | "the maid of honor"       | :eager
  tom           | "Tom"       | "the best man"            | :steady
  bev           | "Bev"       | "the bride's loud aunt"   | :eager
  carol         | "Carol"     | "the bride's quiet aunt"  | :steady
  juno          | "Juno"      | "the bride's cousin"      | :steady
  kit           | "Kit"       | "the groom's godchild"    | :shy
  winston       | "Winston"   | "the groom's father"      | :shy
  dez           | "Dez"       | "the groom's brother"     | :steady
  ray           | "Ray"       | "the groom's uncle"       | :eager
  lenny         | "Lenny"     | "the neighbor"            | :steady
  walt          | "Walt"      | "the bride's grandfather" | :shy
  odette        | "Odette"    | "the groom's great-aunt"  | :steady
}

type Family = nell | idris

table family_of(guest: Guest) -> Family? {
  :mo or :geoff or :bev or :carol or :juno or :walt => :nell
  :winston or :dez or :ray or :odette               => :idris
  :priya or :tom or :kit or :lenny                  => none
}

pub fn are_related(one: Guest, other: Guest) -> Bool {
  family_of(one) is not none and family_of(one) == family_of(other)
}

pub type Mood = tender | giddy | wistful | sore

// The mood that a record puts a guest in, or none if it has no place in their history.
pub table mood_of(guest: Guest, record: Record) -> Mood? {
  :mo      | :telephone  => :giddy
  :mo      | :thunder    => :sore
  :mo      | :foxes      => :wistful
  :geoff   | :mirrorball => :giddy
  :geoff   | :thunder    => :sore
  :geoff   | :umbrella   => :tender
  :priya   | :sunrise    => :sore
  :priya   | :pineapple  => :giddy
  :priya   | :foxes      => :tender
  :tom     | :lighthouse => :wistful
  :tom     | :telephone  => :giddy
  :tom     | :pineapple  => :sore
  :bev     | :cherry     => :wistful
  :bev     | :mirrorball => :giddy
  :bev     | :houseplant => :sore
  :carol   | :whistle    => :wistful
  :carol   | :umbrella   => :tender
  :carol   | :houseplant => :sore
  :juno    | :lighthouse => :wistful
  :juno    | :mirrorball => :giddy
  :juno    | :houseplant => :tender
  :kit     | :cherry     => :tender
  :kit     | :thunder    => :wistful
  :kit     | :sunrise    => :sore
  :winston | :cherry     => :giddy
  :winston | :ferry      => :tender
  :winston | :foxes      => :sore
  :dez     | :umbrella   => :wistful
  :dez     | :pineapple  => :giddy
  :dez     | :houseplant => :sore
  :ray     | :ferry      => :wistful
  :ray     | :thunder    => :giddy
  :ray     | :sunrise    => :sore
  :lenny   | :whistle    => :tender
  :lenny   | :telephone  => :giddy
  :lenny   | :sunrise    => :sore
  :walt    | :lighthouse => :wistful
  :walt    | :cherry     => :giddy
  :walt    | :whistle    => :tender
  :odette  | :lighthouse => :sore
  :odette  | :ferry      => :wistful
  :odette  | :pineapple  => :giddy
  _        | _           => none
}

pub fn Guest.remembers(self, record: Record) -> Bool { mood_of(self, record) is not none }

// Every record means something to a few of the guests, and nobody is left out.
claim every record: Record { 3 <= Guest.all.count(guest => guest.remembers(record)) <= 4 }
claim every guest: Guest { Record.all.count(record => guest.remembers(record)) == 3 }

// Two guests who have unfinished business.
pub table Tie | first: Guest | second: Guest {
  parents     | :mo          | :geoff
  friends     | :priya       | :tom
  sisters     | :bev         | :carol
  pen_pals    | :juno        | :kit
  bakers      | :winston     | :dez
  bandmates   | :ray         | :lenny
  sweethearts | :walt        | :odette
}

pub fn Tie.has(self, guest: Guest) -> Bool { @first == guest or @second == guest }

claim every guest: Guest { Tie.all.count(tie => tie.has(guest)) == 1 }

pub fn Guest.tie(self) -> Tie {
  Tie.all.first_where(tie => tie.has(self)) else panic("every guest has a tie")
}

pub fn tie_between(one: Guest, other: Guest) -> Tie? {
  Tie.all.first_where(tie => one != other and tie.has(one) and tie.has(other))
}

expect tie_between(:geoff, :mo) == :parents
expect tie_between(:mo, :walt) is none
expect tie_between(:mo, :mo) is none
