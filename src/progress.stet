// What a session keeps true from one step to the next, so that it never waits for nothing.
part of session

// Each piece that was sent and could still count is on its way, in order.
spec fn loses_no_piece(session: Session, catalog: Catalog) -> Bool {
  has_true_window(session.link, catalog) and every id: FileId {
    if is_sought(session, id) and catalog.files.get(id) is some(file) {
      session.inventory.confirmed_pieces(id) < file.piece_checksums.size
        and carries(session.link, id, session.inventory.confirmed_pieces(id))
    }
  }
}

// The link passes over each file that was given up, and no other that's missing.
spec fn skips_given_up(session: Session) -> Bool {
  every id: FileId {
    session.inventory.has(id) or passes_over(session.link, id) == session.inventory.is_given_up(id)
  }
}

// The planned download is finished, is in the link's queue, or has all been sent.
spec fn is_download_pending(session: Session, catalog: Catalog, id: FileId) -> Bool {
  catalog.files.get(id) is some(file)
    and not session.inventory.is_given_up(id)
    and (session.inventory.has(id)
      or is_queued(session.link, id)
      or session.link.has_sent_all(id, file))
}

// The planned build hasn't gone wrong, and its inputs are on their way.
spec fn is_build_possible(session: Session, catalog: Catalog, id: FileId) -> Bool {
  session.processor.speed() > 0
    and session.inventory.stage(id) is not :download_only
    and not session.inventory.is_given_up(id)
    and catalog.files.get(id)?.recipe is some(recipe)
    and every input in recipe.inputs { is_provided(session, input) }
}

// It has been ordered or can't be, is about to be tried, or will be tried when a missing input is
// verified.
spec fn is_build_pending(session: Session, catalog: Catalog, id: FileId) -> Bool {
  session.inventory.stage(id) is not :missing
    or session.inventory.is_given_up(id)
    or catalog.files.get(id)?.recipe is none
    or is_candidate(session.processor.backlog, id)
    or (catalog.files.get(id)?.recipe is some(recipe) and any input in recipe.inputs {
      not session.inventory.has(input) and is_blocked_on(session.processor.backlog, id, input)
    })
}

// The latest plan still brings every wanted file, and can still be carried out.
spec fn keeps_to_plan(session: Session, catalog: Catalog) -> Bool {
  (every id in session.wanted { is_provided(session, id) })
    and (every id in session.link.planned { is_download_pending(session, catalog, id) })
    and every id in session.processor.backlog.planned { is_build_possible(session, catalog, id) }
}

// None of the latest plan's builds has been dropped, even if a new plan is coming.
spec fn loses_no_build(session: Session, catalog: Catalog) -> Bool {
  every id in session.processor.backlog.planned { is_build_pending(session, catalog, id) }
}

pub spec fn is_on_track(session: Session, catalog: Catalog) -> Bool {
  loses_no_piece(session, catalog)
    and skips_given_up(session)
    and loses_no_build(session, catalog)
    and has_orders_within(session.processor.jobs, pieces_sent(session.link))
    and (session.needs_plan or keeps_to_plan(session, catalog))
}

// A piece is still to be answered, a new plan is coming, or there's a build that can be timed.
pub spec fn has_reason_to_wait(session: Session) -> Bool {
  session.unanswered_count() > 0
    or session.needs_plan
    or can_time_build(session.processor, session.link.total_answered)
}

// A core only lacks an order if each of the plan's unordered builds lacks an input.
pub spec fn keeps_cores_busy(session: Session, catalog: Catalog) -> Bool {
  if has_free_core(session.processor) {
    every id in session.processor.backlog.planned {
      if session.inventory.stage(id) is :missing and not session.inventory.is_given_up(id) {
        not has_all_inputs(session.inventory, catalog, id)
      }
    }
  }
}

// With nothing in progress and nothing left to start, the plan has brought each of its files.
proof fn has_arrived(session: Session, catalog: Catalog, id: FileId) {
  require loses_no_piece(session, catalog) and keeps_to_plan(session, catalog)
  require loses_no_build(session, catalog)
  require session.link.is_quiet() and is_provided(session, id)
  require every other: FileId { not is_queued(session.link, other) }
  require every other in session.processor.backlog.planned {
    not is_candidate(session.processor.backlog, other)
      and session.inventory.stage(other) is not :building
  }

  claim session.inventory.has(id)
  decreases id

  if session.processor.backlog.planned.has(id) and catalog.files.get(id)?.recipe is some(recipe) {
    prove every input in recipe.inputs { session.inventory.has(input) } by {
      has_arrived(session, catalog, input)
    }
  }
}
