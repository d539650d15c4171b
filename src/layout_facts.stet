// What the proofs need to know about the table of layouts.
part of cards

spec fn is_well_formed(layout: [u8]) -> Bool {
  shortest_layout <= layout.size <= longest_layout
    and (every i in 0..shortest_first_group { layout[i] == '*' })
    and every i, mark in layout {
      match mark {
        '*' => not is_in_separator(layout, 0, i) and not layout[..i].has('#')
        '#' => true
        ' ' => layout.get(i + 1) is some('*' | '#')
        '%' => layout[i..].starts_with("%20") and layout.get(i + 3) is some('*' | '#')
        '2' | '0' => is_in_separator(layout, 0, i)
        else => false
      }
    }
}

proof fn layouts_are_well_formed() {
  claim every layout in layouts { is_well_formed(layout) }
}

proof fn plain_layouts_are_those_without_escapes() {
  claim every layout in plain_layouts { layouts.has(layout) }
  claim every layout in layouts { plain_layouts.has(layout) or layout.has('%') }
}

proof fn encoded_number_has_escape(text: [u8], start: Int, layout: [u8]) {
  require is_well_formed(layout), is_likely_number(text, start, layout), layout.has('%')
  claim text[start..].first_items(longest_layout).contains("%20")
}

// The digits that `mask_listed` hides are the layout's stars.
spec fn hides_the_stars(number: Number, text: [u8], layout: [u8]) -> Bool {
  every at in number.start..number.end {
    (layout.get(at - number.start) == '*')
      == (has_digit_at(text, at)
        and at < number.hidden_end
        and not is_in_separator(text, number.start, at))
  }
}

proof fn found_numbers_hide_their_stars(found: [Number], text: [u8]) {
  claim every number in found {
    every layout in layouts {
      if is_likely_number(text, number.start, layout) and describes(number, number.start, layout) {
        hides_the_stars(number, text, layout)
      }
    }
  } by {
    layouts_are_well_formed()
  }
}
