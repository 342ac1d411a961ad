// Freeing a block, and merging it with its buddies.

part of arena

pub inline fn Arena.release(
  edit self,
  shape: Shape,
  kinds: List<Kind>,
  offset: Size,
  freed: Piece,
) {
  proved require @has_shape(shape), @can_release(kinds, freed)
  claim never panics
  claim terminates
  claim @forest.is_at_rest() and @forest.has_released(old @forest, (old self).span_of(freed))
  claim Arena.merge.calls.size <= @tables.inputs.ladder.depth()

  // A small arena's tags stay in the cache.
  if shape.height > small_shape.height { @tags.prefetch_around(offset) }

  spec (before, first, ladder) = (@forest, @span_of(freed), @tables.inputs.ladder)
  spec var block = first
  var piece = freed
  @hold(proof_only(block))

  // Each merge climbs a rung, so this limit is never reached. It lets an importer see that the loop
  // ends without proving the claims.
  for merges in 0..kinds.size {
    invariant merges <= @tables.rung(@forest, block) < kinds.size
    invariant @is_held_at(block, piece.place)
      and @forest.holds_only(block)
      and @forest.node(block).kind == piece.kind
    invariant @forest.is_merged_from(before, block)
      and block.covers(first)
      and before.uses_as(@forest, first)
    invariant Arena.merge.calls.size <= ladder.depth_of(@tables.rung(@forest, block))

    proof @tables.facts_of(@contents(), block)
    proof @tables.facts_of_kind(piece.kind)
    kind = kinds[piece.kind]
    buddy = @find_buddy(shape, piece.place, kind, proof_only(block)) else {
      @shelve(shape, kind.shelf, piece.place, kind.state, proof_only(block))
      return
    }

    spec parent = @forest.parent(block)
    proof {
      @forest.links_of(block)
      @forest.links_of(parent)
      @tables.facts_of(@contents(), parent)
      @tables.kind_leads_to_buddy(@contents(), block)
    }

    // This is why the loop's limit is never reached.
    prove @tables.rung(@forest, block) < @tables.rung(@forest, parent) < kinds.size by {
      @tables.facts_of_kind(@forest.node(parent).kind)
    }

    @unshelve(shape, kind.buddy_shelf, buddy, proof_only(@forest.buddy(block)))
    role = @merge(shape, max(piece.place, buddy), proof_only(parent))
    piece = Piece { place: min(piece.place, buddy), kind: kind.first_parent + role }
    spec block = parent
  }

  never
}

pub simd fn Arena.release_in_any_shape(edit self, kinds: List<Kind>, offset: Size, freed: Piece) {
  proved require @can_release(kinds, freed)

  @release(@shape(), kinds, offset, freed)
}

pub spec fn Arena.can_release(self, kinds: List<Kind>, piece: Piece) -> Bool {
  @forest.is_at_rest()
    and kinds == @tables.kinds
    and @is_piece(piece)
    and @forest.status(@span_of(piece)) is :used
}
