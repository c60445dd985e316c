// Lemmas for the proof of `beyond_tolerance`.
part of comparison

proof fn counts_add_up(core: Core, top: Metres, middle: Metres, bottom: Metres) {
  require top <= middle <= bottom
  claim core.centimetres_logged(top, bottom)
    == core.centimetres_logged(top, middle) + core.centimetres_logged(middle, bottom)
  claim if core.is_lost(middle, bottom) { core.centimetres_logged(middle, bottom) == 0 }
}

proof fn counts_all_logged(core: Core, top: Metres, bottom: Metres) {
  require top <= bottom,
    every depth: Metres {
      if top <= depth < bottom { core.is_logged_at(depth) }
    }

  claim core.centimetres_logged(top, bottom) == bottom.units - top.units
}

// If all that was logged from `top` to `bottom` is between `from` and `to`, they have as much.
proof fn counts_no_more(core: Core, top: Metres, bottom: Metres, from: Metres, to: Metres) {
  require top < to, from < bottom, from <= to, core.is_lost(top, from), core.is_lost(to, bottom)
  claim core.centimetres_logged(top, bottom) <= core.centimetres_logged(from, to)

  if top < bottom {
    (upper, lower) = (max(top, from), min(bottom, to))
    counts_add_up(core, top, top, upper)
    counts_add_up(core, top, upper, lower)
    counts_add_up(core, top, lower, bottom)
    counts_add_up(core, from, upper, lower)
  }
}

// One stretch ends and another may begin just before this index.
spec fn is_break(list: [Disagreement], core: Core, index: Int) -> Bool {
  index <= 0 or index >= list.size or not core.is_lost(list[index - 1].to, list[index].from)
}

spec fn is_only_in_thin(
  found: Disagreement,
  list: [Disagreement],
  core: Core,
  tolerance: Depth,
) -> Bool {
  every top: Depth {
    every bottom: Depth {
      if top < found.to and found.from < bottom {
        not is_thick_in(list, core, top, bottom, tolerance)
      }
    }
  }
}

// No stretch reaches past a break, so none that meets a thin one is any thicker.
proof fn thin_stretch_stays_thin(
  list: [Disagreement],
  core: Core,
  first: Int,
  last: Int,
  tolerance: Depth,
) {
  require is_in_order(list), 0 <= first <= last < list.size
  require is_break(list, core, first), is_break(list, core, last + 1)
  require core.centimetres_logged(list[first].from, list[last].to) <= tolerance.units

  claim every found in list[first..=last] { is_only_in_thin(found, list, core, tolerance) }

  prove every top: Depth {
    every bottom: Depth {
      if top < list[last].to
          and list[first].from < bottom
          and has_all_logged(list, core, top, bottom) {
        core.centimetres_logged(top, bottom) <= tolerance.units
      }
    }
  } by {
    counts_no_more(core, top, bottom, list[first].from, list[last].to)
  }
}
