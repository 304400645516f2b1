part of axis

// No two labels have the same position.
proof fn place_leads_back(axis: Axis, label: Label) {
  about axis.place(label)
  claim if axis.place(label) >= 0 { axis.label_of(axis.place(label)) == label }

  if axis.has(label) and axis.layout is :every_pair(fold) and label is :pair(outer, inner) {
    place_leads_back(fold.outer, outer)
    place_leads_back(fold.inner, inner)
  }
}
