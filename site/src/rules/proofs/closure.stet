part of closure

// No other stretch starts anywhere along this one.
proof fn is_the_only_stretch(street: Street, barricades: [Step], stretch: Stretch, start: Int) {
  require starts_at(street, barricades, stretch, start)
  claim is_stretch_of(street, barricades, stretch)
  claim every i in start..start + stretch.points.size {
    every other: Stretch {
      if starts_at(street, barricades, other, i) { other == stretch }
    }
  }
}
