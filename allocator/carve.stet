// Making the block for a request, along its plan's route.

part of arena

// The block at the end of a route.
pub data Carved { place: Place, size: Size, splits: u32 }

// Takes the best free block, and follows its route. Each split frees one piece.
pub inline fn Arena.carve(
  edit self,
  shape: Shape,
  plan: Plan,
  kinds: List<Kind>,
  ladder: Ladder,
) -> Carved? {
  proved require @has_shape(shape), @can_carve(plan, kinds, ladder)
  claim never panics
  claim terminates
  claim if result is none { identical(self, old self) and @has_nothing_for(plan.goal) }
  claim if result is some(carved) { @has_carved(old @forest, plan.goal, carved) }
  claim Arena.split.calls.size == (result?.splits else 0)

  spec (before, goal) = (@forest, plan.goal)
  proof @free_blocks_are_stocked(goal)
  root = try plan.best_start(@free_index.words)
  rung = @free_index.roots[root].rung
  prove is_best_start(@tables, before, goal, rung)
  start = @take_first(shape, root)
  spec origin = @span_of(start)
  proof route_goes_on(ladder, goal.need, goal.routes, rung)
  proof @tables.facts_of_kind(start.kind)
  var kind = plan.step_from(rung) else {
    carved = Carved { place: start.place, size: ladder.sizes[rung], splits: 0 }
    prove @forest.is_carved(before, origin, origin)
      and is_best_route(@tables, before, goal, origin, carved)
    return carved
  }

  var place = start.place, role = kinds[start.kind].role, splits: u32 = 1
  spec var block = origin
  spec var route = goal.routes[rung]
  @hold(proof_only(origin))
  loop {
    invariant @is_held_at(block, place)
      and @forest.holds_only(block)
      and @tables.kind(@forest, block)?.role == role
    invariant @forest.is_same_outside(before, origin)
      and origin.covers(block)
      and @forest.uses_as(before, none)
    invariant goal.need <= @tables.rung(@forest, block)
      and goal.routes.get(@tables.rung(@forest, block)) == route
    invariant route.first is some(step) and goal.numbers.piece(step) == kind
    invariant route.end == goal.routes[rung].end
      and splits - 1 + route.splits == goal.routes[rung].splits
    invariant Arena.split.calls.size == splits - 1

    // Only claims show that the route gets shorter, and an importer's `must terminate` has to see
    // that the loop ends without them. `splits` rises on each pass, and can't pass a u32's limit.
    decreases u32.max_value() - splits

    spec step = route.first else Step { way: 0, kept: :left }
    proof route_goes_on(ladder, goal.need, goal.routes, @tables.rung(@forest, block))
    proof @tables.facts_of_way(step.way)
    kept = kinds[kind]
    place = @split_off(shape, place, role, kept, proof_only(block), proof_only(step))
    spec block = piece_of(@forest, block, step.kept)
    spec route = goal.routes[kept.rung]
    proof route_goes_on(ladder, goal.need, goal.routes, kept.rung)
    proof @tables.facts_of_kind(kind)
    proof @tables.facts_of(@contents(), block)
    kind = plan.step_from(kept.rung) else {
      @hand_out(shape, place, kept.state, proof_only(block))
      carved = Carved { place, size: ladder.sizes[kept.rung], splits }
      prove block == Span { offset: @tags.format.offset_of(place), size: carved.size }
          and place >= 0 by {
        @tags.format.place_has_parts(block.offset, @tags.roles[@tables.slot(block.offset)])
      }

      prove @forest.is_carved(before, origin, block)
        and is_best_route(@tables, before, goal, origin, carved)
      return carved
    }

    role = kept.role
    splits += 1
  }
}

// Splits the one held block, and frees one piece. Returns the place of the other, which stays held.
inline fn Arena.split_off(
  edit self,
  shape: Shape,
  place: Place,
  role: u32,
  kept: Kind,
  block: ProofOnly<Span>,
  step: ProofOnly<Step>,
) -> Place {
  spec number = (old @tables).inputs.numbers.piece(step)
  proved require @has_shape(shape), @is_held_at(block, place), @forest.holds_only(block)
  proved require @tables.kind(@forest, block)?.role == role, @tables.kinds.get(number) == kept
  proved require @tables.inputs.ladder.ways.get(step.way)?.whole == @tables.rung(@forest, block)
  claim never panics
  claim @is_held_at(piece_of(@forest, block, step.kept), result)
    and @forest.holds_only(piece_of(@forest, block, step.kept))
  claim block.covers(piece_of(@forest, block, step.kept))
    and @forest.node(piece_of(@forest, block, step.kept)).kind == number
  claim @forest.is_same_outside(old @forest, block) and @forest.uses_as(old @forest, none)
  claim Arena.split.calls.size == 1

  proof {
    @tables.facts_of(@contents(), block)
    @tables.facts_of_kind(@forest.node(block).kind)
    @tables.facts_of_way(step.way)
  }

  right = @split(shape, place, kept.to_buddy.abs(), role, block, proof_only(step.way))
  (spare, rest) = if kept.to_buddy > 0 { (right, place) } else { (place, right) }
  spec spare_block = @forest.buddy(piece_of(@forest, block, step.kept))
  @shelve(shape, kept.buddy_shelf, spare, kept.buddy_state, proof_only(spare_block))
  rest
}

spec fn piece_of(forest: Forest, block: Span, side: Side) -> Span {
  if side is :left { forest.left(block) } else { forest.right(block) }
}

pub simd fn Arena.carve_in_any_shape(
  edit self,
  plan: Plan,
  kinds: List<Kind>,
  ladder: Ladder,
) -> Carved? {
  proved require @can_carve(plan, kinds, ladder)

  @carve(@shape(), plan, kinds, ladder)
}

pub spec fn Arena.can_carve(self, plan: Plan, kinds: List<Kind>, ladder: Ladder) -> Bool {
  @forest.is_at_rest()
    and kinds == @tables.kinds
    and ladder == @tables.inputs.ladder
    and is_goal_for(@tables, plan.goal)
}

pub spec fn is_goal_for(tables: Tables, goal: Goal) -> Bool {
  goal.need < tables.inputs.ladder.sizes.size
    and are_best(tables.inputs.ladder, goal.need, goal.routes)
    and goal.numbers == tables.inputs.numbers
    and goal.layout == tables.layout
}

pub spec fn Arena.has_nothing_for(self, goal: Goal) -> Bool {
  every span: Span {
    if @forest.status(span) is :free { @tables.rung(@forest, span) < goal.need }
  }
}

// No free block that's large enough has a better route than this rung's.
pub spec fn is_best_start(tables: Tables, forest: Forest, goal: Goal, rung: Int) -> Bool {
  rung >= goal.need and every span: Span {
    if forest.status(span) is :free and tables.rung(forest, span) >= goal.need {
      goal.is_no_worse(rung, tables.rung(forest, span))
    }
  }
}

pub spec fn Arena.has_carved(self, before: Forest, goal: Goal, carved: Carved) -> Bool {
  block = Span { offset: @tags.format.offset_of(carved.place), size: carved.size }
  carved.place >= 0
    and @forest.is_at_rest()
    and @forest.uses_as(before, block)
    and any origin: Span {
      @forest.is_carved(before, origin, block)
        and is_best_route(@tables, before, goal, origin, carved)
    }
}

// The block was made from the best free one, by that one's route.
pub spec fn is_best_route(
  tables: Tables,
  forest: Forest,
  goal: Goal,
  origin: Span,
  carved: Carved,
) -> Bool {
  opaque

  route = goal.routes.get(tables.rung(forest, origin)) else return false
  is_best_start(tables, forest, goal, tables.rung(forest, origin))
    and tables.inputs.ladder.sizes.get(route.end) == carved.size
    and route.splits == carved.splits
}

// Each free block that's large enough has a root whose bit is set.
proof fn Arena.free_blocks_are_stocked(self, goal: Goal) {
  require is_goal_for(@tables, goal)
  claim @tables.layout.shelves.size == @tables.inputs.ladder.sizes.size < 1 << 32
  claim every span: Span {
    if @forest.status(span) is :free and @tables.rung(@forest, span) >= goal.need {
      any root in 0..@tables.layout.end_of_roots() {
        goal.can_use(root)
          and is_set(@free_index.words, root)
          and @tables.layout.rung_of(root) == @tables.rung(@forest, span)
      }
    }
  } by {
    @tables.facts_of(@contents(), span)
    @free_index.anchor_is_stocked(@tables.anchor(@forest, span))
  }
}
