// Walks the plan's folder once, and lists the steps that the plan allows.
import file_details
import file_trees
import io
import system { FileTime }
import unix { Metadata }
import ./ladder { is_mildest_first }
import ./matches { Matches }
import ./plan { Plan, Rule, Rung, file_name, parse_rule, record_name }
import ./protection { Link, Protection, is_named_by, is_within }
import ./steps { FileId, Step, is_older }

pub type Survey {
  pub readonly steps: List<Step>,  // Within a rung, the file that was changed longest ago is first.
  pub readonly folder: Text,       // its full path, with no links
  pub readonly device: Int,
  pub readonly warnings: List<Text>,
  pub readonly link_targets: Set<FileId>,  // the files that a protected link leads straight to
  pub readonly matches: Matches,
  protection: Protection,
  protected_ids: Set<FileId>,  // A bind mount can give a protected file a second path.
  off_limits: Protection,      // the plans, and what the folders' own plans protect
  off_limit_ids: Set<FileId>,
}
  claim is_mildest_first(@steps)

pub fn Survey.is_protected(self, path: Str, id: FileId) -> Bool {
  @protected_ids.has(id) or @protection.covers(path)
}

// Whether even `archive` has to leave it.
pub fn Survey.is_off_limits(self, path: Str, id: FileId) -> Bool {
  @off_limit_ids.has(id) or @off_limits.covers(path)
}

// The failure for a link or a folder among the readings that couldn't be read. Any file might be
// what it leads to.
pub data Unseen { path: Text, cause: io.Error }

// The failure for a `protect` line with an alternative that matches nothing. It may be a slip that
// leaves the readings unprotected.
pub data Unmatched { rule: Text, alternative: Text }

pub fn survey(root: Path, plan: Plan) -> Survey {
  // Each step is one that the plan asks for. Only `archive` has a file that a `protect` line names.
  claim if succeeds {
    every step in result.steps {
      is_planned(step, plan.rungs)
        and if step.action is :archive(_) {
          not result.off_limits.covers(step.path)
        } else {
          not result.protection.covers(step.path)
            and every rule in plan.protected { not is_named_by(rule, step.path) }
        }
    }
  }

  // A file's age is counted neither from the future, nor from after its line's newest file.
  claim if succeeds {
    last Clock.now returned now and last walk returned tree and every step in result.steps {
      if step.action is :archive(_) {
        is_starting_point(step.starting_point, plan.rungs[step.rank], tree.files, FileTime.of(now))
      }
    }
  }

  claim if succeeds { has_matched(plan.protected) }

  claim if succeeds and plan.keeps_record {
    every step in result.steps { step.path != record_name }
  }

  // A folder that was found to have its own plan is protected whole.
  claim if succeeds {
    last walk returned tree
      and identical(result.protection.planned_folders, tree.planned_folders)
      and every step in result.steps {
        every folder in tree.planned_folders { not is_within(folder, step.path) }
      }
  }

  // What a protected link leads to is protected, and nothing protected was passed over unread.
  claim if succeeds {
    identical(result.protection.rules, plan.protected)
      and last walk returned tree
      and (every link in tree.links {
        if result.protection.covers(link.path) { result.protection.link_targets.has(link.target) }
      })
      and every place in tree.unseen { not result.protection.covers(place.path) }
  }

  // So is what a link in a folder with its own plan leads to, even from `archive`.
  claim if succeeds {
    last walk returned tree
      and identical(result.off_limits.planned_folders, tree.planned_folders)
      and every link in tree.links {
        if result.off_limits.covers(link.path) { result.off_limits.link_targets.has(link.target) }
      }
  }

  // A link to a file keeps it off the ladder only if the link is itself protected.
  claim if succeeds {
    last walk returned tree and every target in result.protection.link_targets {
      any link in tree.links {
        link.target == target and (not link.ends_at_file or result.protection.covers(link.path))
      }
    }
  }

  // Each file that a protected link leads straight to is known, so that `archive` leaves it.
  claim if succeeds {
    last walk returned tree and every file in tree.files {
      every link in tree.links {
        if link.target == file.path and result.protection.covers(link.path) {
          result.link_targets.has(file.id)
        }
      }
    }
  }

  // Any other file that was found is on every rung that names it, but for those of `archive`.
  claim if succeeds {
    last walk returned tree and every file in tree.files {
      if tree.files.any(other => other.id == file.id and result.protection.covers(other.path)) {
        result.protected_ids.has(file.id)
      } else {
        is_listed(file.path, plan.rungs, result.steps)
      }
    }
  }

  now = FileTime.of(Clock.now())
  var tree = walk(root, plan)
  protection = Protection.new(plan.protected, tree.planned_folders, tree.links)
  for place in tree.unseen {
    if protection.may_lead_to_reading(place.path) { fail place }
  }

  for rule in plan.protected {
    for alternative in rule.alternatives() {
      if not tree.has_match(alternative, protection, _ => true) {
        fail Unmatched { rule: rule.spelling, alternative }
      }
    }
  }

  off_limits = Protection.new([], tree.planned_folders, tree.links)
  protected_ids = ids_covered_by(protection, tree.files)
  off_limit_ids = ids_covered_by(off_limits, tree.files)
  tree.files.sort_by(file => (file.modified.seconds, file.modified.subsecond_nanos))

  steps = list_steps(plan.rungs, tree.files, protected_ids, off_limit_ids, now)
  matches = tree.matches_at_risk(protection, steps)
  Survey {
    steps,
    folder: tree.folder(),
    device: tree.device,
    warnings: tree.warnings,
    link_targets: ids_of_link_targets(protection, tree.links, tree.files),
    matches,
    protection,
    protected_ids,
    off_limits,
    off_limit_ids,
  }
}

fn ids_covered_by(protection: Protection, files: [File]) -> Set<FileId> {
  Set.of(files.filter_map(file => if protection.covers(file.path) { file.id } else { none }))
}

fn ids_of_link_targets(protection: Protection, links: [Link], files: [File]) -> Set<FileId> {
  claim every file in files {
    every link in links {
      if link.target == file.path and protection.covers(link.path) { result.has(file.id) }
    }
  }

  targets =
    Set.of(links.filter_map(link => if protection.covers(link.path) { link.target } else { none }))
  Set.of(files.filter_map(file => if targets.has(file.path) { file.id } else { none }))
}

// Whether the step is what its rung of the plan says to do with its file.
pub spec fn is_planned(step: Step, rungs: [Rung]) -> Bool {
  0 <= step.rank < rungs.size
    and step.action == rungs[step.rank].action
    and rungs[step.rank].files.pattern.matches_path(step.path)
}

pub spec fn has_matched(rules: [Rule]) -> Bool {
  every rule in rules {
    every wanted in rule.alternatives() { Tree.has_match(alternative: wanted) returned true }
  }
}

// Whether there's a step for the file on each rung that names it, and that doesn't go by age.
spec fn is_listed(path: Str, rungs: [Rung], steps: [Step]) -> Bool {
  every rank, rung in rungs {
    if rung.action is not :archive(_) and rung.files.pattern.matches_path(path) {
      any step in steps { step.rank == rank and step.path == path }
    }
  }
}

spec fn is_starting_point(start: FileTime, rung: Rung, files: [File], now: FileTime) -> Bool {
  start <= now and any file in files {
    rung.files.pattern.matches_path(file.path) and start <= file.modified
  }
}

// The ladder would refuse the protected and young files too, but only after a slow look at each.
fn list_steps(
  rungs: [Rung],
  files: [File],
  protected_ids: Set<FileId>,
  off_limit_ids: Set<FileId>,
  now: FileTime,
) -> List<Step> {
  claim is_mildest_first(result)
  claim every step in result {
    is_planned(step, rungs) and any file in files {
      file.path == step.path
        and if step.action is :archive(_) {
          not off_limit_ids.has(file.id)
        } else {
          not protected_ids.has(file.id)
        }
    }
  }

  claim every step in result {
    if step.action is :archive(_) {
      is_starting_point(step.starting_point, rungs[step.rank], files, now)
    }
  }

  claim every file in files {
    protected_ids.has(file.id) or is_listed(file.path, rungs, result)
  }

  var steps = List<Step>()
  for rank, rung in rungs {
    // Each rung's steps are added after all of the milder ones.
    invariant is_mildest_first(steps) and every step in steps { step.rank < rank }

    barred = if rung.action is :archive(_) { off_limit_ids } else { protected_ids }
    starting_point = starting_point_of(rung, files, now)
    for file in files {
      if barred.has(file.id) or not rung.files.pattern.matches(file.path) { continue }
      step = Step { rank, action: rung.action, path: file.path, starting_point }
      if step.is_old_enough(file.modified) { steps.push(step) }
    }
  }

  steps
}

// The clock may be ahead, which would make every reading look old. `files` has the newest last.
fn starting_point_of(rung: Rung, files: [File], now: FileTime) -> FileTime {
  if rung.action is not :archive(_) { return now }
  newest = files.last_where(file => rung.files.pattern.matches(file.path)) else return now
  min(now, newest.modified)
}

data File { path: Text, id: FileId, modified: FileTime }

data Tree {
  top: Text,  // the folder's real path, with a slash at the end
  device: Int,
  keeps_record: Bool,
  files: List<File> = [],
  others: List<Text> = [],  // the path of each entry that isn't in `files`, such as a folder
  planned_folders: Set<Text> = Set(),
  links: List<Link> = [],
  unseen: List<Unseen> = [],
  warnings: List<Text> = [],
}

// It lists the files of one disk, since nothing on another would help this one.
fn walk(root: Path, plan: Plan) -> Tree {
  claim if succeeds and plan.keeps_record {
    every file in result.files { file.path != record_name }
  }

  folder = io.Folder.open_to_read(root)
  var tree = Tree {
    top: "{io.real_path(root).trim_suffix("/")}/",
    device: file_details.metadata_of(folder).device,
    keeps_record: plan.keeps_record,
  }

  file_trees.walk_in(folder, entry => {
    path = system.decode_file_name(entry.relative_path)
    tree.visit(entry, path) catch cause {
      tree.warnings.push("passed over {cause.unquoted()}")
      tree.unseen.push(Unseen { path, cause })
      tree.look_for_plan(path)
      :skip
    }
  })

  places = Protection.new(plan.protected, tree.planned_folders, tree.links).link_targets.keys()
  tree.follow_links(places, may_archive: plan.rungs.any(rung => rung.action is :archive(_)))
  tree
}

fn Tree.visit(edit self, entry: file_trees.WalkEntry, path: Str) -> file_trees.WalkAction {
  found = details_of(entry, path) else return :skip
  @note_if_plan(path, found)

  // No line of the ladder matches the record, so it can't set `archive`'s starting point either.
  is_for_ladder = found.kind is :file and not (@keeps_record and path == record_name)
  if not is_for_ladder or found.device != @device { @others.push(path) }
  if found.device != @device {
    @warnings.push("passed over {path}: it's on another disk")
    @links.push(Link { path, target: path })  // Like a link, it may lead to readings.
    @look_for_plan(path)
    return :skip
  }

  if is_for_ladder {
    id = FileId { device: found.device, inode: found.inode }
    @files.push(File { path, id, modified: found.modified })
  }

  if found.kind is :link { @add_link(path) }
  :enter
}

// The plan isn't read, so even one that's wrong, or a link that leads nowhere, protects its folder.
fn Tree.note_if_plan(edit self, path: Str, found: Metadata) {
  (folder, some(name)) = path.cut_last('/') else return
  if name == file_name and found.kind is not :folder and @planned_folders.add(folder) {
    @warnings.push("{folder} has its own {file_name}, so all of it is protected")
  }
}

// For a folder that the walk passes over. Its files are safe anyway, but its links may lead to
// others.
fn Tree.look_for_plan(edit self, folder: Str) {
  path = "{folder}/{file_name}"
  found = file_details.metadata(@path_to(path), follow: false) catch _ { return }
  if found is some(details) { @note_if_plan(path, details) }
}

// Returns none for an entry that's gone, or that the walk is leaving.
fn details_of(entry: file_trees.WalkEntry, path: Str) -> Metadata? {
  match entry.event {
    :found(_) => file_trees.metadata_of(entry)
    :failed(reason) if reason is not :missing => fail io.Error { path, reason }
    else => none
  }
}

// Readings may be kept outside the folder or on another disk, with links that lead back to it. So
// each of these protected places is searched for links, and so is wherever those lead. Once
// one protects the whole folder, the rest matter only to `archive`.
fn Tree.follow_links(edit self, take places: List<Text>, may_archive: Bool) {
  var known = Set.of(places)
  while (may_archive or not known.has("")) and places.pop() is some(place) {
    if place.is_empty() { continue }
    earlier = @links.size
    @search(place) catch cause { @unseen.push(Unseen { path: place, cause }) }
    for link in @links[earlier..] {
      if not known.has(link.target) { places.push(link.target) }
      known.add(link.target)
    }
  }
}

fn Tree.search(edit self, place: Str) {
  if io.stat(@path_to(place))?.kind != :folder { return }
  file_trees.walk_in(io.Folder.open_to_read(@path_to(place)), entry => {
    path = "{place}/{system.decode_file_name(entry.relative_path)}"
    {
      if details_of(entry, path)?.kind == :link { @add_link(path) }
    } catch cause {
      @unseen.push(Unseen { path, cause })
    }

    :enter
  })
}

// An alternative is at risk if each of its matches has an `archive` step.
fn Tree.matches_at_risk(self, protection: Protection, steps: [Step]) -> Matches {
  var matches = Matches {}
  archived = steps.filter(step => step.action is :archive(_))
  if archived.is_empty() { return matches }

  ids = Map.of(@files, file => (file.path, file.id))
  paths = Map.of(archived, step => (ids[step.path], step.path))
  last_first = paths.keys().reversed()
  for rule in protection.rules {
    for alternative in rule.alternatives() {
      var found = Set<FileId>()
      is_safe = @has_match(alternative, protection, id => {
        found.add(id)
        not paths.has(id)
      })

      if is_safe { continue }
      files = last_first.filter(id => found.has(id))
      matches.by_alternative.push(Map.of(files, id => (id, paths[id])))
    }
  }

  matches
}

// The search goes on past a file that `counts` turns down.
fn Tree.has_match(
  self,
  alternative: Str,
  protection: Protection,
  counts: fn(FileId) -> Bool,
) -> Bool {
  // A few spellings, such as !a, are only read between braces, and are taken for slips.
  pattern = parse_rule(alternative) catch _ { return false }
  @others.any(path => pattern.matches(path))
    or @files.any(file => pattern.matches(file.path) and counts(file.id))
    or @has_match_beyond_links(pattern, protection, counts)
}

// `readings/*.csv` also has a match if readings is a link or another disk, where the walk stopped.
fn Tree.has_match_beyond_links(
  self,
  pattern: Rule,
  protection: Protection,
  counts: fn(FileId) -> Bool,
) -> Bool {
  var ways = @links.filter(link => {
    not link.path.starts_with("/") and protection.may_lead_to_reading(link.path)
  })

  // Links may form a loop, so each leads on from just one of the paths that reach it.
  var unfollowed = Map.of(@links, link => (link.path, link.target)), is_found = false
  while not is_found and ways.pop() is some(way) {
    if way.target.is_empty() or not pattern.may_match_inside(way.path) { continue }
    if io.stat(@path_to(way.target))?.kind != :folder { continue }

    file_trees.walk_in(io.Folder.open_to_read(@path_to(way.target)), entry => {
      name = system.decode_file_name(entry.relative_path)
      path = "{way.path}/{name}"
      if pattern.matches(path) and (file_id(entry).map(counts) else true) {
        is_found = true
        return :stop
      }

      if not pattern.may_match_inside(path) { return :skip }
      if unfollowed.swap_remove("{way.target}/{name}") is some(target) {
        ways.push(Link { path, target })
      }

      :enter
    })
  }

  is_found
}

// Returns none for anything but a regular file.
fn file_id(entry: file_trees.WalkEntry) -> FileId? {
  if entry.event is not :found(:file) { return none }
  found = try file_trees.metadata_of(entry)
  FileId { device: found.device, inode: found.inode }
}

// A link that leads nowhere is left out.
fn Tree.add_link(edit self, path: Str) {
  link = @path_to(path)
  real = io.real_path(link) catch e {
    if e.reason is :invalid and is_loop(@absolute(path)) { return }
    if e.reason is :missing | :not_folder and not leads_to_file(link) { return }
    fail e
  }

  holds_folder = @top.starts_with("{real.trim_suffix("/")}/")
  @links.push(Link {
    path,
    target: if holds_folder { "" } else { real.trim_prefix(@top) },
    ends_at_file: io.stat(@path_to(real))?.kind == :file,
  })
}

// A link such as /dev/stdout may lead to a pipe, which has no path and can't be looked at.
fn leads_to_file(link: Path) -> Bool {
  found = io.stat(link) catch io.Error { reason: :denied | :not_folder, .. } { none }
  found is some(target) and target.kind is :file | :folder
}

const most_links_followed = 40  // by Linux

// A loop of links fails in the same way as a path that's too long, which may still lead to a file.
fn is_loop(link: Str) -> Bool {
  var at = copy link
  for _ in 0..=most_links_followed {
    if file_details.metadata(system.any_path(at), follow: false)?.kind != :link { return false }
    target = system.decode_file_name(file_details.link_target(system.any_path(at)))
    at = if target.starts_with("/") { target } else { "{at.cut_last('/').0}/{target}" }
  }

  true
}

fn Tree.folder(self) -> Str {
  if @top == "/" { @top } else { @top.trim_suffix("/") }
}

fn Tree.absolute(self, place: Str) -> Text {
  if place.starts_with("/") { place } else { @top + place }
}

// A link may lead anywhere, and what's there is only looked at.
fn Tree.path_to(self, place: Str) -> Path { system.any_path(@absolute(place)) }
