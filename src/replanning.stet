// Turns a session into a problem for the planner, and the chosen plan into the session's work.
part of session

// What's left to do, with the file that each of the problem's items stands for.
pub data Outlook { problem: Problem, files: List<FileId>, taken_at: MonotonicTime }

// How long the file would take to build, or none if building it isn't an option.
fn Session.build_time(self, catalog: Catalog, id: FileId, now: MonotonicTime) -> Micros? {
  file = catalog.files[id]
  recipe = try file.recipe
  if @inventory.stage(id) is :download_only or @link.has_sent_all(id, file) { return none }
  if recipe.inputs.any(input => @inventory.is_given_up(input)) { return none }
  @processor.timing.time_left(id, recipe.work, now)
}

// The file is neither verified nor given up.
spec fn is_sought(session: Session, id: FileId) -> Bool {
  not session.inventory.has(id) and not session.inventory.is_given_up(id)
}

// The item stands for a file that's missing and isn't given up, with its real download time. If it
// may be built, no build of it has gone wrong, its last piece isn't on the way, and it lists each
// missing input.
spec fn stands_for(
  item: Item,
  id: FileId,
  files: [FileId],
  session: Session,
  catalog: Catalog,
) -> Bool {
  id < catalog.files.size
    and is_sought(session, id)
    and item.download_time == unsent_time(session.link, catalog, id)
    and (if item.is_surplus() { is_surplus(session.processor, id) })
    and if item.build_time is not none {
      session.processor.speed() > 0
        and session.inventory.stage(id) is :missing | :building
        and catalog.files.get(id) is some(file)
        and not session.link.has_sent_all(id, file)
        and file.recipe is some(recipe)
        and every input in recipe.inputs {
          session.inventory.has(input) or any at in item.inputs { files.get(at) == input }
        }
    }
}

pub spec fn missing_files(session: Session) -> [FileId] {
  session.wanted.keys().filter(id => not session.inventory.has(id))
}

// The problem is this session's own, and asks for just the wanted files that aren't verified.
pub spec fn describes(outlook: Outlook, session: Session, catalog: Catalog) -> Bool {
  problem = outlook.problem
  files = outlook.files
  missing = missing_files(session)
  problem.items.size == files.size
    and problem.core_count == session.processor.core_count
    and (every at, item in problem.items { stands_for(item, files[at], files, session, catalog) })
    and problem.wanted.size == missing.size
    and every at, item_id in problem.wanted { files.get(item_id) == missing[at] }
}

// Each missing input of a file that may be built is in `reached`.
spec fn has_inputs_of(
  reached: Set<FileId>,
  id: FileId,
  session: Session,
  catalog: Catalog,
  now: MonotonicTime,
) -> Bool {
  if session.build_time(catalog, id, now) returns some(_)
      and catalog.files.get(id)?.recipe is some(recipe) {
    every input in recipe.inputs { session.inventory.has(input) or reached.has(input) }
  }
}

// Follows the recipes down from the missing files, as far as what's verified or can't be built.
fn Session.reach(self, catalog: Catalog, missing: [FileId], now: MonotonicTime) -> Set<FileId> {
  proved require every id in missing { is_sought(self, id) }
  claim every id in result {
    is_sought(self, id) and has_inputs_of(result, id, self, catalog, now)
  }

  var reached = Set.of(missing), unvisited = copy missing
  while unvisited.pop() is some(id) {
    invariant every other in reached { is_sought(self, other) }
    invariant every other in reached {
      unvisited.has(other) or has_inputs_of(reached, other, self, catalog, now)
    }

    if @build_time(catalog, id, now) is none { continue }
    for at, input in catalog.recipe(id).inputs {
      invariant every other in reached { is_sought(self, other) }
      invariant every other in reached {
        other == id or unvisited.has(other) or has_inputs_of(reached, other, self, catalog, now)
      }

      invariant every earlier in catalog.recipe(id).inputs[..at] {
        @inventory.has(earlier) or reached.has(earlier)
      }

      if not @inventory.has(input) and reached.add(input) { unvisited.push(input) }
    }
  }

  reached
}

// The planner keeps builds that have turns in their order, and on a tie it cancels fewer of them.
// When builds run one at a time, their order doesn't matter, so they only get turns to be spared.
fn Session.turns(self) -> Map<FileId, Turn> {
  if @processor.runs_one_at_a_time() and not @spares_builds { Map() } else { @processor.turns() }
}

pub fn Session.outlook(self, catalog: Catalog, now: MonotonicTime) -> Outlook {
  claim describes(result, self, catalog)

  missing = @wanted.keys().filter(id => not @inventory.has(id))
  reached = @reach(catalog, missing, now)
  files = reached.keys().sorted()
  prove every id in reached { files.has(id) }

  turns = @turns()
  var item_ids = Map<FileId, ItemId>(), items = List<Item>()
  items.reserve(files.size)
  for at, id in files {
    invariant items.size == at
    invariant every other, item_id in item_ids { files.get(item_id) == other }
    invariant every other in files[..at] { item_ids.has(other) }

    var item = Item {
      download_time: @link.download_time(id, catalog.files[id]),
      build_time: @build_time(catalog, id, now),
      turn: turns.get(id),
    }

    if item.build_time is not none {
      inputs = catalog.recipe(id).inputs
      item.inputs = inputs.filter_map(input => item_ids.get(input))

      // The files are sorted and an input has a lower id, so each missing one has its item already.
      prove has_inputs_of(reached, id, self, catalog, now)
      prove every input in inputs { @inventory.has(input) or files.has(input) }
      prove every input in inputs { @inventory.has(input) or item_ids.has(input) }
    }

    prove stands_for(item, id, files, self, catalog)

    item_ids[id] = items.size
    items.push(item)
  }

  wanted = missing.map(id => item_ids.get(id) else panic("each wanted file was reached"))
  var problem = Problem { items, wanted, core_count: @processor.core_count }
  if @spares_builds {
    problem.builds_to_spare = @processor.backlog.planned.filter_map(id => item_ids.get(id))
  }

  Outlook { problem, files, taken_at: now }
}

// How long it would take to download what's left of the wanted files.
pub spec fn time_to_download_rest(session: Session, catalog: Catalog) -> Int {
  missing_files(session).sum(id => unsent_time(session.link, catalog, id))
}

// How long it would take to download every wanted file from its start.
pub spec fn time_to_download_all(session: Session, catalog: Catalog) -> Int {
  session.wanted.keys()
    .sum(id => transfer_time(catalog.files.get(id)?.size else 0, session.link.speed))
}

// The file is verified, or the latest plan downloads or builds it.
spec fn is_provided(session: Session, id: FileId) -> Bool {
  session.inventory.has(id)
    or session.link.planned.has(id)
    or session.processor.backlog.planned.has(id)
}

// Switches to a plan that was chosen for the latest outlook, and cancels the builds that it lacks.
pub fn Session.follow(
  edit self,
  catalog: Catalog,
  outlook: Outlook,
  plan: Plan,
  now: MonotonicTime,
) -> List<Notice> {
  proved require describes(outlook, self, catalog) and solves(plan, outlook.problem)
  claim if is_on_track(old self, catalog) { is_on_track(self, catalog) }

  // The workstation is told this plan's estimate, and the real time to download instead.
  claim result.first() is some(:plan(time, download_only_time, download_count, build_count))
    and time == plan.time
    and download_only_time == time_to_download_rest(old self, catalog)
    and download_count == plan.schedule.downloads.size
    and build_count == plan.schedule.builds.size

  claim plan.time
    <= time_to_download_rest(old self, catalog)
    <= time_to_download_all(old self, catalog)

  // The work that follows is this plan's.
  claim @link.planned == plan.schedule.downloads.map(item => outlook.files[item])
  claim @processor.backlog.planned == plan.schedule.builds.map(item => outlook.files[item])

  // It brings every wanted file, and each input of its builds. It builds no file whose build has
  // gone wrong, so if that's wanted or is an input, it's downloaded.
  claim every id in @wanted { is_provided(self, id) }
  claim every id in @processor.backlog.planned {
    @inventory.stage(id) is :missing | :building
      and catalog.files.get(id)?.recipe is some(recipe)
      and every input in recipe.inputs { is_provided(self, input) }
  }

  // It neither downloads nor builds a file that's verified.
  claim every id in @link.planned { not @inventory.has(id) }
  claim every id in @processor.backlog.planned { not @inventory.has(id) }

  // It does without every file that was given up.
  claim every id in @link.planned { not @inventory.is_given_up(id) }
  claim every id in @processor.backlog.planned { not @inventory.is_given_up(id) }

  claim cancels_rest(result[1..], old @inventory, @inventory, @processor.backlog.planned)

  // However many late builds it cancels, it only halves the speed once.
  claim @processor.speed() >= (old @processor).speed().ceil_div(2)

  downloads = plan.schedule.downloads.map(item => outlook.files[item])
  builds = plan.schedule.builds.map(item => outlook.files[item])
  prove every item in plan.schedule.downloads { downloads.has(outlook.files[item]) }
  prove every item in plan.schedule.builds { builds.has(outlook.files[item]) }
  prove every at, id in builds {
    catalog.files.get(id)?.recipe is some(recipe) and every input in recipe.inputs {
      @inventory.has(input) or downloads.has(input) or builds.has(input)
    }
  } by {
    prove can_start(outlook.problem, plan.schedule, at)
  }

  // This keeps the proof that every wanted file is provided quick.
  prove every id in @wanted { @inventory.has(id) or downloads.has(id) or builds.has(id) }

  var notices: List<Notice> = [
    :plan(plan.time, plan.download_only_time, downloads.size, builds.size),
  ]

  (@needs_plan, @spares_builds) = (false, false)
  @next_plan_at = now + (now - outlook.taken_at) * rest_per_plan
  notices.append(@cancel_builds_except(catalog, builds))
  @link.follow(downloads)
  @processor.follow(builds, Set.of(plan.schedule.urgent.map(item => outlook.files[item])))

  // Smaller steps keep the proof of `is_on_track` quick.
  prove every id in @wanted { is_provided(self, id) }
  prove every id in @link.planned { is_download_pending(self, catalog, id) }
  prove every id in @processor.backlog.planned { is_build_possible(self, catalog, id) }
  prove every id in @processor.backlog.planned { is_build_pending(self, catalog, id) }
  notices
}

// The notices cancel each build in progress that isn't kept, and no other file's stage changes.
spec fn cancels_rest(notices: [Notice], was: Inventory, now: Inventory, kept: [FileId]) -> Bool {
  (every notice in notices { notice is :cancel(_) }) and every id: FileId {
    notices.has(:cancel(id)) == (was.stage(id) is :building and not kept.has(id))
      and now.stage(id) == if notices.has(:cancel(id)) { :download_only } else { was.stage(id) }
  }
}

fn Session.cancel_builds_except(edit self, catalog: Catalog, kept: [FileId]) -> List<Notice> {
  claim cancels_rest(result, old @inventory, @inventory, kept)
  claim if (old @processor).speed() > 0 { @processor.speed() > 0 }
  claim @processor.speed() >= (old @processor).speed().ceil_div(2)
  claim if has_orders_within(old @processor.jobs, pieces_sent(@link)) {
    has_orders_within(@processor.jobs, pieces_sent(@link))
  }

  var notices = List<Notice>()
  kept_set = Set.of(kept)
  ordered = @processor.jobs.files()
  for at, id in ordered {
    invariant every other: FileId {
      notices.has(:cancel(other)) == (ordered[..at].has(other) and not kept.has(other))
    }

    invariant every other: FileId {
      if notices.has(:cancel(other)) {
        (old @inventory).stage(other) is :building and @inventory.stage(other) is :download_only
      } else {
        @inventory.stage(other) == (old @inventory).stage(other)
      }
    }

    if kept_set.has(id) { continue }
    @inventory.end_build(catalog, id, none)
    notices.push(:cancel(id))
  }

  canceled = Set.of(ordered.filter(id => not kept_set.has(id)))
  has_halved_pace = @processor.cancel_unplanned(canceled, @link)
  if has_halved_pace { @needs_plan = not kept.is_empty() }  // They were planned at the old speed.
  notices
}
