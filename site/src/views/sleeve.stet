// The records' covers. Requests often describe these, so each is one plain picture.
import ../rules/records { Record }
import ./colors { color_of }

// What's on the cover, in words.
pub table cover_of(record: Record) -> Str {
  :lighthouse => "a lighthouse"
  :cherry     => "two cherries"
  :whistle    => "a songbird"
  :ferry      => "a boat"
  :mirrorball => "a mirror ball"
  :telephone  => "a telephone"
  :thunder    => "a lightning bolt"
  :sunrise    => "a rising sun"
  :umbrella   => "an umbrella"
  :pineapple  => "a pineapple"
  :foxes      => "a fox"
  :houseplant => "a potted plant"
}

// Each cover is printed in two inks. These are its dark shapes, dark lines and light shapes.
table artwork(record: Record) -> (Str, Str, Str) {
  :lighthouse => ("M23 52L26 22H34L37 52ZM24 14L30 8L36 14ZM8 54Q30 46 52 54Z", "M26 14V22M34 14V22M23 22H37", "M30 18L2 8V26ZM30 18L58 8V26ZM25.2 29H34.8L35.4 35H24.6ZM24.1 41H35.9L36.4 46H23.6Z")
  :cherry     => ("M10 42a10 10 0 1 0 0-.1ZM32 44a10 10 0 1 0 0-.1ZM35 10Q46 4 53 14Q43 19 35 10Z", "M20 33Q24 18 35 10Q41 22 42 35", "M14 39a2.5 2.5 0 1 0 0-.1ZM36 41a2.5 2.5 0 1 0 0-.1Z")
  :whistle    => ("M4 24L17 29Q24 28 26 20Q32 11 39 19L46 21L39 24Q40 43 25 43Q12 42 4 24Z", "M24 43V51M30 42V51M8 51H50M52 15V6L57 8", "M33 20a1.5 1.5 0 1 0 0-.1ZM16 33Q26 30 31 31Q28 41 16 33ZM46 15a3 3 0 1 0 0-.1Z")
  :ferry      => ("M6 34H54L47 46H13ZM25 12H33V23H25Z", "M5 52q5-5 10 0t10 0t10 0t10 0t10 0M20 28h2M29 28h2M38 28h2", "M14 23H44L47 34H14ZM33 8a3 3 0 1 0 0-.1ZM41 7a4 4 0 1 0 0-.1Z")
  :mirrorball => ("", "M30 2V14M11 33a19 19 0 1 0 0-.1M30 14V52M30 14Q10 33 30 52Q50 33 30 14M11 33H49M14 23H46M14 43H46", "M11 33a19 19 0 1 0 0-.1ZM50 4l2 5l5 2l-5 2l-2 5l-2-5l-5-2l5-2Z")
  :telephone  => ("M6 24Q6 11 30 11T54 24L43 26L41 19H19L17 26ZM22 24H38L50 41V50H10V41Z", "M28 38h4", "M22 38a8 8 0 1 0 0-.1Z")
  :thunder    => ("M14 30A9 9 0 0 1 15 13A14 14 0 0 1 40 11A10 10 0 0 1 47 30Z", "M14 37L11 45M48 37L45 45", "M31 20H41L33 34H41L22 57L27 40H20Z")
  :sunrise    => ("M0 42H60V60H0Z", "M30 8V16M12 16L17 22M48 16L43 22M4 33L10 35M56 33L50 35", "M13 42A17 17 0 0 1 47 42ZM16 46H44V48H16ZM23 52H37V54H23Z")
  :umbrella   => ("M7 32A23 22 0 0 1 53 32Q45 26 38 32Q30 26 22 32Q15 26 7 32Z", "M30 6V48Q30 53 25 53T20 48", "M10 38q4 7 0 8q-4-1 0-8ZM42 40q4 7 0 8q-4-1 0-8ZM52 46q4 7 0 8q-4-1 0-8ZM8 6q4 7 0 8q-4-1 0-8Z")
  :pineapple  => ("M26 25L15 14L25 17L22 6L28 13L30 2L32 13L38 6L35 17L45 14L34 25Z", "M17 40a13 16 0 1 0 0-.1M21 29L41 48M17 39L33 55M39 29L19 48M43 39L27 55", "M17 40a13 16 0 1 0 0-.1Z")
  :foxes      => ("M10 8L24 19H36L50 8L53 34L30 53L7 34Z", "M19 37h.1M41 37h.1", "M9 33Q25 29 27 48ZM51 33Q35 29 33 48ZM13 14L20 20L13 25ZM47 14L40 20L47 25Z")
  :houseplant => ("M30 26Q20 14 30 3Q40 14 30 26ZM27 32Q11 32 8 16Q24 16 27 32ZM33 32Q49 32 52 16Q36 16 33 32Z", "M30 24V38M26 30L30 36L34 30M18 38H42L38 55H22Z", "M18 38H42L38 55H22Z")
}

pub view Sleeve(record: Record) {
  (shapes, lines, highlights) = artwork(record)

  <svg class="sleeve" viewBox="0 0 60 60" role="img" aria-label="A cover with {cover_of(record)}">
    <rect width="60" height="60" fill={color_of(record)}/>
    <path d={shapes} fill="#2a1622"/>
    <path d={highlights} fill="#fff8ec"/>
    <path d={lines} fill="none" stroke="#2a1622" stroke-width="2" stroke-linecap="round"/>
  </svg>
}
