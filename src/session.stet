// Takes one workstation from its request until it has every file. It does no input or output, so
// that tests can drive it directly.
import ./catalog { Catalog, Checksum, FileId }
import ./inventory { Inventory, only_moves_forward }
import ./link { Link, LinkSpeed, Piece }
import ./messages { Notice, Refusal, Report }
import ./planner { Plan }
import ./schedule { Item, Problem }

// A session ends if the same piece arrives damaged this many times.
const max_damage_count = 5

pub data Request {
  link_speed: LinkSpeed? = none,
  held: Map<FileId, Checksum> = Map(),
  wanted: Set<FileId> = Set(),
}

pub type Session {
  pub readonly wanted: List<FileId>,
  pub readonly inventory: Inventory,
  link: Link,
  damage_counts: Map<FileId, Size> = Map(),  // for each file's first unconfirmed piece
  pub readonly needs_plan: Bool = true,
}
  claim every method {
    @wanted == old @wanted and only_moves_forward(old @inventory, @inventory)
  }

pub fn Session.new(catalog: Catalog, request: Request) -> Session fails Refusal {
  link = Link.new(request.link_speed else fail :no_link_speed)
  var inventory = Inventory.new()
  for id, checksum in request.held { inventory.hold(catalog, id, checksum) }

  Session { wanted: request.wanted.keys(), inventory, link }
}

// What's left to do, with the file that each of the problem's items stands for.
pub data Outlook { problem: Problem, files: List<FileId> }

pub fn Session.outlook(self, catalog: Catalog) -> Outlook {
  files = @wanted.filter(id => not @inventory.has(id))
  items = files.map(id => Item { download_time: @link.download_time(id, catalog.files[id]) })
  Outlook { problem: Problem { items, wanted: List.filled_by(files.size, at => at) }, files }
}

// Switches to a plan that was chosen for the latest outlook.
pub fn Session.follow(edit self, outlook: Outlook, plan: Plan) -> List<Notice> {
  downloads = plan.schedule.downloads.map(item => outlook.files[item])
  @link.follow(downloads)
  @needs_plan = false
  [:plan(plan.time, plan.download_only_time, downloads.size, 0)]
}

pub type Order = send(Piece) | done

// Returns none when there's nothing to do until the workstation reports.
pub fn Session.next_order(edit self, catalog: Catalog) -> Order? {
  claim if result is some(:done) {
    every id in @wanted { @inventory.has(id) }
  }

  if @link.next_piece(catalog) is some(piece) { return :send(piece) }
  if @link.is_quiet() and @wanted.all(id => @inventory.has(id)) { :done } else { none }
}

pub fn Session.receive(edit self, catalog: Catalog, report: Report) -> Notice? fails Refusal {
  match report {
    :got(piece, checksum) => @receive_piece(catalog, piece, checksum)
  }
}

fn Session.receive_piece(edit self, catalog: Catalog, piece: Piece, checksum: Checksum) -> Notice?
    fails Refusal {
  if not @link.take_answer(catalog, piece) { fail :unexpected }
  match @inventory.confirm_piece(catalog, piece.file, piece.index, checksum) {
    :ignored => {}
    :confirmed => _ = @damage_counts.swap_remove(piece.file)
    :completed => return :complete(piece.file)
    :damaged => {
      damage_count = (@damage_counts.get(piece.file) else 0) + 1
      if damage_count == max_damage_count { fail :damaged(piece.file) }
      @damage_counts[piece.file] = damage_count
      @link.continue_from(piece)
      @needs_plan = true
    }
  }

  none
}
