// Why `reel_of`, which jumps from one change to the next, gives every frame what's due in it.
part of reel

spec fn is_sprite_of(sprite: Sprite, runs: [Run]) -> Bool {
  run = runs.get(sprite.depth) else return false
  is_same_subject = match sprite.subject {
    :shown(show) => run.event.action.kind is :show(own, _) and own == show
    :held(hold) => run.event.action.kind is :hold(own, _) and own == hold
  }

  is_same_subject
    and run.span == sprite.span
    and run.cycles == sprite.cycles
    and sprite.span.first < sprite.span.end
}

// Whether there's just one sprite for each run of a show or a hold, and no other.
spec fn are_sprites_of(sprites: [Sprite], runs: [Run]) -> Bool {
  (every sprite in sprites { is_sprite_of(sprite, runs) })
    and (every depth, run in runs {
      run.event.action.kind is :pause(_) or any sprite in sprites { sprite.depth == depth }
    })
    and every i in 0..sprites.size, j in 0..i { sprites[i].depth != sprites[j].depth }
}

spec fn is_back_to_front(sprites: [Sprite]) -> Bool {
  every i in 0..sprites.size, j in 0..i { sprites[j].depth < sprites[i].depth }
}

// Whether `in_play` has only sprites that have entered, and all of those that haven't ended.
spec fn tracks_entered(in_play: [Sprite], sprites: [Sprite], entered: Int, frame: Int) -> Bool {
  0 <= entered <= sprites.size
    and is_back_to_front(in_play)
    and (every sprite in in_play {
      any i in 0..entered { sprites[i] == sprite }
    })
    and every i in 0..entered { sprites[i].span.end <= frame or in_play.has(sprites[i]) }
}

// Whether each picture's id is its position.
spec fn is_numbered(ids: Map<Picture, Size>) -> Bool {
  every picture, id in ids { id < ids.size and ids.keys()[id] == picture }
}

spec fn Sprite.due(self, frame: Int) -> Layer? {
  match @subject {
    :shown(show) => shown_layer(show, @span, @cycles, frame)
    :held(hold) => held_layer(hold, @span, frame)
  }
}

spec fn layers_of(sprites: [Sprite], frame: Int) -> [Layer] {
  sprites.filter_map(sprite => sprite.due(frame))
}

// Whether the cue was put at the end, or else made the last one longer.
spec fn is_added(before: [Cue], cue: Cue, after: [Cue]) -> Bool {
  if before.last() is some(last) and last.view == cue.view {
    at = before.size - 1
    after.size == before.size
      and after[..at] == before[..at]
      and after[at].view == cue.view
      and after[at].span.first == last.span.first
      and after[at].span.end == cue.span.end
  } else {
    after == before + [cue]
  }
}

proof fn stays_right(cue: Cue, pictures: [Picture], more: [Picture], runs: [Run], canvas: Extent) {
  require is_right(cue, pictures, runs, canvas), pictures.is_prefix_of(more)
  claim is_right(cue, more, runs, canvas)
}

// Whether the sprites are just those of the runs that are in play in the frame.
spec fn are_in_play(in_play: [Sprite], runs: [Run], frame: Int) -> Bool {
  is_back_to_front(in_play)
    and (every sprite in in_play {
      is_sprite_of(sprite, runs) and sprite.span.first <= frame < sprite.span.end
    })
    and every depth, run in runs {
      not is_in_play(run, frame) or any sprite in in_play { sprite.depth == depth }
    }
}

proof fn layers_are_due(in_play: [Sprite], runs: [Run], frame: Frame) {
  require are_in_play(in_play, runs, frame)
  claim layers_of(in_play, frame) == layers_due(runs, frame)
  decreases runs.size

  if runs.is_empty() { return }
  earlier = runs[..runs.size - 1]
  if in_play.last() is some(front) and front.depth == earlier.size {
    layers_are_due(in_play[..in_play.size - 1], earlier, frame)
  } else {
    layers_are_due(in_play, earlier, frame)
  }
}

proof fn drawn_layers_are_due(sprites: [Sprite], frame: Frame) {
  require every sprite in sprites { sprite.span.first <= frame < sprite.span.end }
  claim identical(sprites.filter_map(sprite => sprite.layer_at(frame)), layers_of(sprites, frame))
  decreases sprites.size

  if not sprites.is_empty() { drawn_layers_are_due(sprites[..sprites.size - 1], frame) }
}

proof fn same_layers(sprites: [Sprite], a: Frame, b: Frame) {
  require every sprite in sprites { sprite.due(a) == sprite.due(b) }
  claim layers_of(sprites, a) == layers_of(sprites, b)
  decreases sprites.size

  if not sprites.is_empty() { same_layers(sprites[..sprites.size - 1], a, b) }
}

// Nothing enters, leaves or changes during the cue, so what's right in its first frame stays so.
proof fn cue_is_right(
  cue: Cue,
  pictures: [Picture],
  in_play: [Sprite],
  sprites: [Sprite],
  entered: Int,
  runs: [Run],
  canvas: Extent,
) {
  require are_sprites_of(sprites, runs), tracks_entered(in_play, sprites, entered, cue.span.first)
  require every i in entered..sprites.size { sprites[i].span.first >= cue.span.end }
  require every sprite in in_play {
    sprite.span.first <= cue.span.first < sprite.span.end
      and cue.span.end <= sprite.next_change(cue.span.first)
  }

  require is_view_of(
    cue.view,
    pictures,
    in_play.any(sprite => sprite.subject is :shown(_)),
    on_canvas(layers_of(in_play, cue.span.first), canvas),
  )
  claim is_right(cue, pictures, runs, canvas)

  prove every frame in cue.span.first..cue.span.end {
    is_busy = has_show_in_play(runs, frame)
    is_view_of(cue.view, pictures, is_busy, on_canvas(layers_due(runs, frame), canvas))
  } by {
    layers_are_due(in_play, runs, frame)
    same_layers(in_play, frame, cue.span.first)
  }
}

proof fn frame_is_covered(cues: [Cue], end: Int, frame: Int) {
  require covers(cues, end), 0 <= frame < end
  claim any cue in cues { cue.span.first <= frame < cue.span.end }
  decreases cues.size

  if cues.last() is some(last) and frame < last.span.first {
    frame_is_covered(cues[..cues.size - 1], last.span.first, frame)
  }
}
