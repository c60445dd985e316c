// Terms and lemmas for the proof of `beyond_tolerance`. None of them states a rule of the user's.
// That function sees no history, only a `list` of all that differs, so these speak of the list.
part of comparison

spec fn is_within_log(list: [Disagreement], core: Core) -> Bool {
  every found in list {
    any logged in core.log { logged.from <= found.from and found.to <= logged.to }
  }
}

// This stands in for the rule `is_thick_stretch`, and `examine` proves that they agree.
spec fn is_thick_by_list(
  list: [Disagreement],
  core: Core,
  top: Depth,
  bottom: Depth,
  tolerance: Depth,
) -> Bool {
  has_all_logged(list, core, top, bottom) and core.centimetres_logged(top, bottom) > tolerance.units
}

// Some thick stretch has all of this disagreement.
spec fn is_inside_thick(
  found: Disagreement,
  list: [Disagreement],
  core: Core,
  tolerance: Depth,
) -> Bool {
  any top: Depth {
    any bottom: Depth {
      top <= found.from
        and found.to <= bottom
        and is_thick_by_list(list, core, top, bottom, tolerance)
    }
  }
}

// No thick stretch has any of this disagreement.
spec fn touches_no_thick(
  found: Disagreement,
  list: [Disagreement],
  core: Core,
  tolerance: Depth,
) -> Bool {
  every top: Depth {
    every bottom: Depth {
      if top < found.to and found.from < bottom {
        not is_thick_by_list(list, core, top, bottom, tolerance)
      }
    }
  }
}

// One stretch ends and another may begin just before this index.
spec fn is_break(list: [Disagreement], core: Core, index: Int) -> Bool {
  index <= 0 or index >= list.size or not core.is_lost(list[index - 1].to, list[index].from)
}

// Nothing agrees from the disagreement at `first` to the one at `last`, and this much was logged.
spec fn is_unbroken(
  list: [Disagreement],
  core: Core,
  first: Int,
  last: Int,
  thickness: Metres,
) -> Bool {
  0 <= first <= last < list.size
    and has_all_logged(list, core, list[first].from, list[last].to)
    and core.centimetres_logged(list[first].from, list[last].to) == thickness.units
}

// A stretch begins at `first`, and each disagreement above it was rightly kept or dropped.
spec fn is_settled_above(
  first: Int,
  kept: [Disagreement],
  list: [Disagreement],
  core: Core,
  tolerance: Depth,
) -> Bool {
  0 <= first <= list.size
    and is_break(list, core, first)
    and is_in_order(kept)
    and (every found in kept {
      list[..first].has(found) and is_inside_thick(found, list, core, tolerance)
    })
    and (every found in list[..first] {
      kept.has(found) or touches_no_thick(found, list, core, tolerance)
    })
    and if tolerance == 0 { kept == list[..first] }
}

proof fn counts_add_up(core: Core, top: Metres, middle: Metres, bottom: Metres) {
  require top <= middle <= bottom
  claim core.centimetres_logged(top, bottom)
    == core.centimetres_logged(top, middle) + core.centimetres_logged(middle, bottom)
  claim if core.is_lost(middle, bottom) { core.centimetres_logged(middle, bottom) == 0 }
}

proof fn counts_all_logged(core: Core, top: Metres, bottom: Metres) {
  require top <= bottom,
    every depth: Metres {
      if top <= depth < bottom { core.is_logged_at(depth) }
    }

  claim core.centimetres_logged(top, bottom) == bottom.units - top.units
}

// If all that was logged from `top` to `bottom` is between `from` and `to`, they have as much.
proof fn counts_no_more(core: Core, top: Metres, bottom: Metres, from: Metres, to: Metres) {
  require top < to, from < bottom, from <= to, core.is_lost(top, from), core.is_lost(to, bottom)
  claim core.centimetres_logged(top, bottom) <= core.centimetres_logged(from, to)

  if top < bottom {
    (upper, lower) = (max(top, from), min(bottom, to))
    counts_add_up(core, top, top, upper)
    counts_add_up(core, top, upper, lower)
    counts_add_up(core, top, lower, bottom)
    counts_add_up(core, from, upper, lower)
  }
}

// An unbroken stretch takes in the next disagreement, if all the core between them was lost.
proof fn stretch_goes_on(
  list: [Disagreement],
  core: Core,
  first: Int,
  last: Int,
  thickness: Metres,
) {
  require is_in_order(list), is_within_log(list, core)
  require is_unbroken(list, core, first, last, thickness), not is_break(list, core, last + 1)

  spec next = list[last + 1]
  claim has_all_logged(list, core, list[first].from, next.to)
  claim core.centimetres_logged(list[first].from, next.to)
    == thickness.units + next.to.units - next.from.units

  counts_all_logged(core, next.from, next.to)
}

// No stretch reaches past a break, so none that meets a thin one is any thicker.
proof fn thin_stretch_stays_thin(
  list: [Disagreement],
  core: Core,
  first: Int,
  last: Int,
  tolerance: Depth,
) {
  require is_in_order(list), 0 <= first <= last < list.size
  require is_break(list, core, first), is_break(list, core, last + 1)
  require core.centimetres_logged(list[first].from, list[last].to) <= tolerance.units

  claim every found in list[first..=last] { touches_no_thick(found, list, core, tolerance) }

  prove every top: Depth {
    every bottom: Depth {
      if top < list[last].to
          and list[first].from < bottom
          and has_all_logged(list, core, top, bottom) {
        core.centimetres_logged(top, bottom) <= tolerance.units
      }
    }
  } by {
    counts_no_more(core, top, bottom, list[first].from, list[last].to)
  }
}
