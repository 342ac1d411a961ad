// Making the block for a request, along its plan's route.

part of arena

// The block at the end of a route.
internal data Carved { place: Place, size: Size, splits: u32 }

// Takes the best free block, and follows its route. Each split frees one piece.
internal inline fn Arena.carve(
  edit self,
  shape: Shape,
  plan: Plan,
  kinds: [Kind],
  sizes: [Size],
) -> Carved? {
  proved require @has_shape(shape), @can_carve(plan, kinds, sizes)
  claim never panics
  claim terminates
  claim if result is none { identical(self, old self) and @has_nothing_for(plan.goal) }
  claim if result is some(carved) { @has_carved(old @forest, plan.goal, carved) }
  claim Arena.split.calls.size == (result?.splits else 0)

  spec (before, goal, ladder) = (@forest, plan.goal, @tables.design.ladder)
  proof @free_blocks_are_stocked(goal)
  root = try plan.best_start(@free_index.words)
  rung = @free_index.roots[root].rung
  prove is_best_start(@tables, before, goal, rung)
  start = @take_first(shape, root)
  spec origin = @span_of(start)
  proof route_goes_on(ladder, goal.need, goal.routes, rung)
  proof @tables.facts_of_kind(start.kind)
  var kind = plan.step_from(rung) else {
    carved = Carved { place: start.place, size: sizes[rung], splits: 0 }
    prove @forest.is_carved(before, origin, origin)
      and is_best_route(@tables, before, goal, origin, carved)
    return carved
  }

  var place = start.place, role = kinds[start.kind].role, splits: u32 = 1
  spec var block = origin
  spec var route = goal.routes[rung]
  @hold(proof_only(origin))
  loop {
    invariant @is_held_at(block, place)
      and @forest.holds_only(block)
      and @tables.kind(@forest, block)?.role == role
    invariant @forest.is_same_outside(before, origin)
      and origin.covers(block)
      and @forest.uses_as(before, none)
    invariant goal.need <= @tables.rung(@forest, block)
      and goal.routes.get(@tables.rung(@forest, block)) == route
    invariant route.first is some(step) and goal.numbers.piece(step) == kind
    invariant route.end == goal.routes[rung].end
      and splits - 1 + route.splits == goal.routes[rung].splits
    invariant Arena.split.calls.size == splits - 1
    decreases u32.max_value() - splits

    spec step = route.first else Step { way: 0, kept: :left }
    proof {
      route_goes_on(ladder, goal.need, goal.routes, @tables.rung(@forest, block))
      @tables.facts_of(@contents(), block)
      @tables.facts_of_kind(@forest.node(block).kind)
      @tables.facts_of_way(step.way)
      @tables.facts_of_kind(kind)
    }

    kept = kinds[kind]
    right = @split(
      shape,
      place,
      after: kept.to_buddy.abs(),
      role,
      proof_only(block),
      proof_only(step.way),
    )
    spare = if kept.to_buddy > 0 { right } else { place }
    place = if kept.to_buddy > 0 { place } else { right }
    spec spare_block = if kept.to_buddy > 0 { @forest.right(block) } else { @forest.left(block) }
    spec block = @forest.buddy(spare_block)
    spec route = goal.routes[kept.rung]
    proof route_goes_on(ladder, goal.need, goal.routes, kept.rung)
    @shelve(shape, kept.buddy_shelf, spare, kept.buddy_state, proof_only(spare_block))
    kind = plan.step_from(kept.rung) else {
      @hand_out(shape, place, kept.state, proof_only(block))
      carved = Carved { place, size: sizes[kept.rung], splits }
      prove block == Span { offset: @tags.format.offset_of(place), size: carved.size }
          and place >= 0 by {
        @tags.format.place_has_parts(block.offset, @tags.roles[@tables.slot(block.offset)])
      }

      prove @forest.is_carved(before, origin, block)
        and is_best_route(@tables, before, goal, origin, carved)
      return carved
    }

    role = kept.role
    splits += 1
  }
}

internal simd fn Arena.carve_in_any_shape(
  edit self,
  plan: Plan,
  kinds: [Kind],
  sizes: [Size],
) -> Carved? {
  proved require @can_carve(plan, kinds, sizes)

  @carve(@shape(), plan, kinds, sizes)
}

internal spec fn Arena.can_carve(self, plan: Plan, kinds: [Kind], sizes: [Size]) -> Bool {
  @forest.is_at_rest()
    and kinds == @tables.kinds
    and sizes == @tables.design.ladder.sizes
    and is_goal_for(@tables, plan.goal)
}

internal spec fn is_goal_for(tables: Tables, goal: Goal) -> Bool {
  goal.need < tables.design.ladder.sizes.size
    and are_best(tables.design.ladder, goal.need, goal.routes)
    and goal.numbers == tables.design.numbers
    and goal.layout == tables.layout
}

internal spec fn Arena.has_nothing_for(self, goal: Goal) -> Bool {
  every span: Span {
    if @forest.status(span) is :free { @tables.rung(@forest, span) < goal.need }
  }
}

// No free block that's large enough has a better route than this rung's.
internal spec fn is_best_start(tables: Tables, forest: Forest, goal: Goal, rung: Int) -> Bool {
  rung >= goal.need and every span: Span {
    if forest.status(span) is :free and tables.rung(forest, span) >= goal.need {
      goal.is_no_worse(rung, tables.rung(forest, span))
    }
  }
}

internal spec fn Arena.has_carved(self, before: Forest, goal: Goal, carved: Carved) -> Bool {
  block = Span { offset: @tags.format.offset_of(carved.place), size: carved.size }
  carved.place >= 0
    and @forest.is_at_rest()
    and @forest.uses_as(before, block)
    and any origin: Span {
      @forest.is_carved(before, origin, block)
        and is_best_route(@tables, before, goal, origin, carved)
    }
}

// The block was made from the best free one, by that one's route.
internal spec fn is_best_route(
  tables: Tables,
  forest: Forest,
  goal: Goal,
  origin: Span,
  carved: Carved,
) -> Bool {
  opaque

  route = goal.routes.get(tables.rung(forest, origin)) else return false
  is_best_start(tables, forest, goal, tables.rung(forest, origin))
    and tables.design.ladder.sizes.get(route.end) == carved.size
    and route.splits == carved.splits
}

// Each free block that's large enough has a root whose bit is set.
proof fn Arena.free_blocks_are_stocked(self, goal: Goal) {
  require is_goal_for(@tables, goal)
  claim @tables.layout.shelves.size == @tables.design.ladder.sizes.size < 1 << 32
  claim every span: Span {
    if @forest.status(span) is :free and @tables.rung(@forest, span) >= goal.need {
      any root in 0..@tables.layout.end_of_roots() {
        goal.can_use(root)
          and is_set(@free_index.words, root)
          and @tables.layout.rung_of(root) == @tables.rung(@forest, span)
      }
    }
  } by {
    @tables.facts_of(@contents(), span)
    @free_index.anchor_is_stocked(@tables.anchor(@forest, span))
  }

  @tables.sizes_agree()
}
