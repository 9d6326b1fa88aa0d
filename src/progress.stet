// What a session keeps true from one step to the next, so that it never waits for nothing.
part of session

// Each piece that was sent and isn't confirmed is still on its way, in order.
spec fn loses_no_piece(session: Session, catalog: Catalog) -> Bool {
  has_true_window(session.link, catalog) and every id: FileId {
    if not session.inventory.has(id) and catalog.files.get(id) is some(file) {
      session.inventory.confirmed_pieces(id) < file.piece_checksums.size
        and carries(session.link, id, session.inventory.confirmed_pieces(id))
    }
  }
}

pub spec fn is_on_track(session: Session, catalog: Catalog) -> Bool {
  loses_no_piece(session, catalog)
}
