import ./label { Label }

// Why a call was refused. Each Text is the name of an axis.
pub type Problem = duplicate_label(Text, Label) | no_such_position(Text, Int)

Problem is Shown {
  fn text(self) -> Text {
    match self {
      :duplicate_label(axis, label) => "the label {label} appears twice on the axis {axis}"
      :no_such_position(axis, position) => "the axis {axis} has no position {position}"
    }
  }
}
