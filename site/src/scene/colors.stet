import ../rules/flocks { Species }

// The color that marks a flock wherever it's shown. Dark text can be read on each of these.
pub table color_of(species: Species) -> Literal {
  :black_back => "#ff8272"
  :herring    => "#ffc93f"
  :iceland    => "#e9edf5"
  :common     => "#62c4ff"
  :laughing   => "#ff9fdc"
  :ring_bill  => "#c3e84f"
  :kittiwake  => "#b79cff"
  :little     => "#4fe3c1"
}
