import ../rules/records { Record }

// A record has the same color on its sleeve, its turntable and the dance floor.
pub table color_of(record: Record) -> Literal {
  :lighthouse => "#7fd1e0"
  :cherry     => "#ff7a85"
  :whistle    => "#c9d97a"
  :ferry      => "#52d19b"
  :mirrorball => "#c9a2ff"
  :telephone  => "#ff7ad9"
  :thunder    => "#9fb2ff"
  :sunrise    => "#ffa24d"
  :umbrella   => "#5cb8ff"
  :pineapple  => "#ffdb4d"
  :foxes      => "#f0b48a"
  :houseplant => "#8fe07f"
}
