// What marks a position along an axis.

import ./safe_text { as_in_table }

// The number 1 and the text "1" are different labels. A folded axis has pairs.
pub type Label = text(Text) | number(Int) | pair(Label, Label)

// Lets a caller write "north" or 2026 where a label is wanted. Your own types can opt in too.
pub trait AsLabel { as_label(self) -> Label uses nothing }

pub Label is AsLabel {
  fn as_label(self) -> Label { self }
}

Str is AsLabel {
  fn as_label(self) -> Label { :text(self) }
}

Text is AsLabel {
  fn as_label(self) -> Label { :text(self) }
}

Int is AsLabel {
  fn as_label(self) -> Label { :number(self) }
}

Label is Shown {
  fn text(self) -> Text {
    match self {
      :text(text) => text
      :number(number) => "{number}"
      :pair(outer, inner) => "({outer}, {inner})"
    }
  }
}

// How a table or a refusal shows this label. A text that would look like a number is in quotes.
internal fn Label.printed(self) -> Text {
  match self {
    :text(text) => {
      shown = as_in_table(text)
      if looks_like_number(shown) { "\"{shown}\"" } else { shown }
    }
    :number(number) => "{number}"
    :pair(outer, inner) => "({outer.printed()}, {inner.printed()})"
  }
}

fn looks_like_number(text: Str) -> Bool {
  digits = text.trim_prefix("-")
  not digits.is_empty() and digits.bytes.all(byte => byte.is_digit())
}

pub fn Label.new(value: any AsLabel) -> Label { value.as_label() }

// The label that folding gives to a label of the outer axis and one of the inner.
pub fn Label.of_pair(outer: any AsLabel, inner: any AsLabel) -> Label {
  :pair(outer.as_label(), inner.as_label())
}

// A label, with the name of its axis. A list of these is a point, which picks out a cell.
pub data Coordinate { axis: Text, label: Label }
