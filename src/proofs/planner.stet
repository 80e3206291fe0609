// Why the planner runs out of time only if the cues overrun.
//
// It stays on course: however far ahead you look, it's missing no more of the pictures up to there
// than it has time left to load. A load keeps it so by bringing one of them in, unless they're all
// in already, or they fill the memory. And if they fill it, any more that are missing would be an
// overrun.
part of planner

// The first stretch, at `from` or later, that needs the picture.
spec fn next_need(cues: [Cue], from: Int, picture: Size) -> Int? {
  claim if result is some(stretch) { from <= stretch <= pauses_in(cues) and stretch >= 0 }

  cue = cues.last() else return none
  earlier = cues[..cues.size - 1]
  if next_need(earlier, from, picture) is some(stretch) { return stretch }
  if cue.view.on_screen() == picture and pauses_in(cues) >= from {
    max(from, pauses_in(earlier))
  } else {
    none
  }
}

proof fn next_needs_agree(cues: [Cue], from: Int, later: Int, picture: Size) {
  about next_need(cues, from, picture), next_need(cues, later, picture)
  claim if from <= later {
    if next_need(cues, from, picture) is some(stretch) {
      stretch < later or next_need(cues, later, picture) == stretch
    } else {
      next_need(cues, later, picture) is none
    }
  }
}

proof fn needed_pictures_are_shown(cues: [Cue], first: Int, last: Int, picture: Size) {
  claim pictures_in(cues, first, last).has(picture)
    == (next_need(cues, first, picture) is some(stretch) and stretch <= last)
}

spec fn Need.is_next(self, cues: [Cue], from: Int, never_needed: Int) -> Bool {
  @stretch == (next_need(cues, from, @picture) else never_needed)
}

// Whether `after` has each picture of the stretch once, with its next need after it.
spec fn is_after(after: [Need], cues: [Cue], stretch: Int, never_needed: Int) -> Bool {
  every need: Need {
    after.count_of(need) == Int(
      next_need(cues, stretch, need.picture) == stretch
        and need.is_next(cues, stretch + 1, never_needed)
    )
  }
}

proof fn needs_are_counted(after: [Need], cues: [Cue], stretch: Int, never_needed: Size) {
  require is_after(after, cues, stretch, never_needed), pauses_in(cues) < never_needed
  claim after.size == pictures_in(cues, stretch, stretch).size

  shown = pictures_in(cues, stretch, stretch)
  prove every need in after { after.count_of(need) == 1 and shown.has(need.picture) } by {
    needed_pictures_are_shown(cues, stretch, stretch, need.picture)
  }

  lacking_and_loaded_fit(after, [], shown, never_needed)
  pictures = after.map(need => need.picture)
  prove every picture in shown { pictures.has(picture) } by {
    needed_pictures_are_shown(cues, stretch, stretch, picture)
    need = Need { stretch: next_need(cues, stretch + 1, picture) else never_needed, picture }
    prove after.count_of(need) == 1
  }

  pigeonhole(shown, picture => picture, pictures)
}

spec fn are_needs_of(
  stretches: [Stretch],
  first_needs: [Need],
  cues: [Cue],
  never_needed: Int,
) -> Bool {
  (every at, stretch in stretches { is_after(stretch.after, cues, at, never_needed) })
    and every need: Need {
      first_needs.count_of(need) == Int(next_need(cues, 0, need.picture) == need.stretch)
    }
}

spec fn are_last_uses(
  uses: Map<Size, (Size, Size)>,
  stretches: [Stretch],
  cues: [Cue],
  never_needed: Int,
) -> Bool {
  every picture: Size {
    if uses.get(picture) is some((stretch, index)) {
      stretch < stretches.size
        and stretches[stretch].after.get(index) is some(need)
        and need.picture == picture
        and need.stretch == never_needed
        and next_need(cues, stretch, picture) == stretch
        and next_need(cues, stretch + 1, picture) is none
    } else {
      next_need(cues, 0, picture) is none
    }
  }
}

proof fn no_loads_within(cues: [Cue], first: Int, last: Int, screen: Screen) {
  require min(last, pauses_in(cues)) <= first
  claim loads_between(cues, first, last, screen) == 0
}

proof fn cue_is_in_stretch(cues: [Cue], at: Size) {
  require at < cues.size

  spec current = pauses_in(cues[..at])
  claim current + Int(cues[at].view is :pause(_)) <= pauses_in(cues)
  claim if cues[at].view.on_screen() is some(picture) {
    next_need(cues, current, picture) == current
      and if cues[at].view is :pause(_) { next_need(cues, current + 1, picture) == current + 1 }
  }
}

// No later cue adds to a stretch, once the pause after it has begun.
proof fn stretch_is_over(cues: [Cue], at: Size) {
  spec current = pauses_in(cues[..at])

  require at < cues.size, cues[at].view is :pause(_)

  claim every picture: Size {
    if next_need(cues, current, picture) == current {
      next_need(cues[..at], current, picture) == current or cues[at].view.on_screen() == picture
    }
  }

  decreases cues.size

  if at < cues.size - 1 { stretch_is_over(cues[..cues.size - 1], at) }
}

proof fn pause_comes_first(cues: [Cue], at: Size, last: Int, screen: Screen) {
  spec current = pauses_in(cues[..at])

  require at < cues.size, cues[at].view is :pause(_), current < last

  claim loads_between(cues, current, last, screen)
    == playlist.loads_in(cues[at].span, screen) + loads_between(cues, current + 1, last, screen)

  decreases cues.size

  earlier = cues[..cues.size - 1]
  if at < earlier.size {
    pause_comes_first(earlier, at, last, screen)
  } else {
    no_loads_within(earlier, current, last, screen)
  }
}

// Whether no plan could play the cues, so that the planner needn't be in time.
spec fn Planner.is_hopeless(self) -> Bool {
  playlist.overruns(@cues, @list.screen, @list.picture_bytes)
}

spec fn Planner.need_of(self, picture: Size) -> Int {
  next_need(@cues, @current, picture) else @never_needed
}

// Whether the two heaps have what the comments on Planner say.
spec fn Planner.knows_needs(self) -> Bool {
  (missing, replaceable) = (@missing.items(), @replaceable.items())
  @current < @never_needed
    and @never_needed == pauses_in(@cues) + 1
    and (every need: Need {
      is_next = next_need(@cues, @current, need.picture) == need.stretch
      missing.count_of(need) == Int(is_next and not @list.is_loaded(need.picture))
    })
    and every need: Need {
      copies = replaceable.count_of(need)
      if @list.is_loaded(need.picture) and need.stretch == @need_of(need.picture) {
        copies == 1 or (copies == 0 and every other in missing { need.stretch <= other.stretch })
      } else {
        copies == 0 or need.stretch < @current
      }
    }
}

// Whether any picture on the screen is needed by the current stretch, and so is never replaced.
spec fn Planner.needs_screen(self) -> Bool {
  if @list.on_screen is some(picture) { next_need(@cues, @current, picture) == @current }
}

// Whether every picture that the current stretch has shown so far is still loaded.
spec fn Planner.has_stretch_loaded(self, played: [Cue]) -> Bool {
  every picture: Size {
    if next_need(played, @current, picture) is not none { @list.is_loaded(picture) }
  }
}

// How many of the pictures that are needed by the stretch `last` aren't loaded.
spec fn Planner.lacking(self, last: Int) -> Int {
  @missing.items().count(need => need.stretch <= last)
}

// How many loads there's time for once the current stretch has played, and before `last` does.
spec fn Planner.loads_until(self, last: Int) -> Int {
  loads_between(@cues, @current, last, @list.screen)
}

// Whether there's time for all that's missing, given `spare` more loads before the current stretch.
spec fn Planner.is_on_course(self, spare: Int?) -> Bool {
  @knows_needs()
    and if not @is_hopeless() and spare is some(loads) {
      loads >= 0
        and every last in @current..@never_needed { @lacking(last) <= loads + @loads_until(last) }
    }
}

// Whether the memory is full, and nothing that could be replaced is needed after the stretch
// `last`.
spec fn Planner.is_full_until(self, last: Int) -> Bool {
  @list.slots.size >= @list.capacity()
    and if @replaceable.peek() is some(latest) { latest.stretch <= last }
}

spec fn Planner.has_task_of(self, other: Planner) -> Bool {
  identical(@cues, other.cues)
    and @never_needed == other.never_needed
    and @list.screen == other.list.screen
    and @list.picture_bytes == other.list.picture_bytes
}

proof fn on_course_is_ready(planner: Planner) {
  require planner.is_on_course(0)
  claim planner.is_hopeless() or every picture: Size {
    if planner.need_of(picture) == planner.current { planner.list.is_loaded(picture) }
  }

  if planner.is_hopeless() { return }
  no_loads_within(planner.cues, planner.current, planner.current, planner.list.screen)
  prove every picture: Size {
    planner.missing.items().count_of(Need { stretch: planner.current, picture }) == 0
  }
}

// The cue at `at` is the pause that ends a stretch, and `needs` are that stretch's.
proof fn pause_keeps_course(before: Planner, after: Planner, at: Size, needs: [Need]) {
  spec cues = before.cues

  require at < cues.size, cues[at].view is :pause(_), before.current == pauses_in(cues[..at])
  require before.is_on_course(0), is_after(needs, cues, before.current, before.never_needed)
  require after.has_task_of(before), after.current == before.current + 1
  require identical(after.missing.items(), before.missing.items())
  require is_permutation(after.replaceable.items(), before.replaceable.items() + needs)
  require every picture: Size {
    after.list.is_loaded(picture) == before.list.is_loaded(picture)
  }

  require every picture: Size {
    if next_need(cues, before.current, picture) == before.current { before.list.is_loaded(picture) }
  }

  spec spare = playlist.loads_in(cues[at].span, before.list.screen)
  claim after.is_on_course(spare)

  prove after.knows_needs()
  if before.is_hopeless() { return }
  prove every last in after.current..after.never_needed {
    after.lacking(last) <= spare + after.loads_until(last)
  } by {
    pause_comes_first(cues, at, last, before.list.screen)
  }
}

proof fn lacking_and_loaded_fit(missing: [Need], loaded: [Size], shown: [Size], last: Int) {
  require loaded.all_distinct(picture => picture), every picture in loaded { shown.has(picture) }
  require every need in missing {
    missing.count_of(need) == 1
      and not loaded.has(need.picture)
      and (need.stretch > last or shown.has(need.picture))
  }

  require every a in missing, b in missing { a.picture != b.picture or a == b }
  claim missing.count(need => need.stretch <= last) + loaded.size <= shown.size
  decreases missing.size

  if missing.last() is some(need) {
    rest = missing[..missing.size - 1]
    lacking_and_loaded_fit(
      rest,
      if need.stretch <= last { loaded + [need.picture] } else { loaded },
      shown,
      last,
    )
  } else {
    pigeonhole(loaded, picture => picture, shown)
  }
}

// Looking only as far as `last`, nothing is missing, or else all that's loaded is needed. Either
// way, the later pauses have time for the rest.
proof fn nothing_to_gain(planner: Planner, wanted: Need, last: Int) {
  require not planner.is_hopeless(), planner.knows_needs(), planner.missing.peek() == wanted
  require planner.current <= last < planner.never_needed
  require last < wanted.stretch or planner.is_full_until(last)
  claim planner.lacking(last) <= planner.loads_until(last)

  missing = planner.missing.items()
  if last < wanted.stretch { return }

  shown = pictures_in(planner.cues, planner.current, last)
  prove every picture in planner.list.slots { shown.has(picture) } by {
    need = Need { stretch: planner.need_of(picture), picture }
    prove planner.replaceable.items().count_of(need) == 1 or need.stretch <= wanted.stretch
    needed_pictures_are_shown(planner.cues, planner.current, last, picture)
  }

  prove every need in missing { missing.count_of(need) == 1 }

  // The missing pictures are shown in those stretches too, besides all those that are loaded.
  prove every need in missing { need.stretch > last or shown.has(need.picture) }

  lacking_and_loaded_fit(missing, planner.list.slots, shown, last)
}

// So it's safe to stop once no load would bring a sooner picture in.
proof fn best_is_on_course(planner: Planner, wanted: Need) {
  require planner.is_on_course(none), planner.missing.peek() == wanted
  claim if planner.is_full_until(wanted.stretch) { planner.is_on_course(0) }

  if planner.is_hopeless() or not planner.is_full_until(wanted.stretch) { return }
  prove every last in planner.current..planner.never_needed {
    planner.lacking(last) <= planner.loads_until(last)
  } by {
    nothing_to_gain(planner, wanted, last)
  }
}

// Only a picture that's needed after the current stretch is replaced, so never the one on the
// screen.
proof fn screen_is_spared(planner: Planner, wanted: Need, latest: Need) {
  require planner.knows_needs(), planner.needs_screen(), wanted.stretch < latest.stretch
  require planner.missing.peek() == wanted, planner.replaceable.peek() == latest
  claim planner.list.on_screen != latest.picture
}

// `wanted` has been loaded. If the memory was full, it took the place of the latest need.
proof fn load_keeps_course(before: Planner, after: Planner, wanted: Need) {
  spec is_full = before.list.slots.size >= before.list.capacity()
  spec dropped = if is_full { before.replaceable.items().first_items(1) } else { [] }
  spec needed_again = dropped.filter(need => need.stretch < before.never_needed)

  require before.is_on_course(before.list.spare_loads()), before.list.has_time_to_load()
  require before.missing.peek() == wanted, not before.is_full_until(wanted.stretch)
  require after.has_task_of(before), after.current == before.current
  require is_permutation(after.missing.items() + [wanted], before.missing.items() + needed_again)
  require is_permutation(after.replaceable.items() + dropped, before.replaceable.items())
  require after.list.spare_loads() == before.list.spare_loads().map(spare => spare - 1)
  require every picture: Size {
    is_kept = before.list.is_loaded(picture) and dropped.first()?.picture != picture
    after.list.is_loaded(picture) == (is_kept or picture == wanted.picture)
  }

  claim after.is_on_course(after.list.spare_loads())

  prove is_minimum(wanted, before.missing.items(), is_sooner)
  prove before.missing.items().count_of(wanted) == 1
  prove every need in dropped { before.replaceable.items().count_of(need) == 1 }
  prove every need: Need {
    after.missing.items().count_of(need) + Int(need == wanted)
      == before.missing.items().count_of(need) + Int(needed_again.has(need))
  }

  prove every need: Need {
    after.replaceable.items().count_of(need) + Int(dropped.has(need))
      == before.replaceable.items().count_of(need)
  }

  prove every need in after.missing.items() { wanted.stretch <= need.stretch }
  prove after.knows_needs()
  if before.is_hopeless() { return }
  prove every last in before.current..before.never_needed {
    after.lacking(last) < before.lacking(last) or after.lacking(last) <= before.loads_until(last)
  } by {
    is_lost = dropped.any(need => need.stretch <= last)
    prove after.lacking(last) + Int(wanted.stretch <= last) == before.lacking(last) + Int(is_lost)
    if last < wanted.stretch or is_lost { nothing_to_gain(before, wanted, last) }
  }
}
