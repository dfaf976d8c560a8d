import file_details
import glob
import io
import system { FakeDisk }
import ./matches { Unmatched }

with Fs, Disk, FileInfo, FileControl = FakeDisk.new()

fn add_file(name: Str, day: Int = 0) -> FileId {
  folder = io.Folder.open_or_create("plant")
  if name.cut_last('/') is (parent, some(_)) { folder.make_folders(parent) }
  folder.save(name, "contents")
  file_details.set_metadata(folder, name, modified: FileTime.from_seconds(day * 86_400))
  file = folder.stat(name) else panic("it was just saved")
  FileId { device: file.device, inode: file.inode }
}

fn survey_with(lines: Str) -> Survey { survey("plant", plan.parse("logger oxylog\n{lines}")) }

fn paths(found: Survey) -> List<Text> { found.steps.map(step => step.path) }

test "steps go by rung, then by age and then by name, and a file may be on several rungs" {
  for (name, day) in [("a.log", 1), ("b.tmp", 900_000), ("d/e.tmp", 2), ("c.tmp", 2), ("f", 0)] {
    _ = add_file(name, day)
  }

  found = survey_with("delete *.tmp\nshorten 1 *.log\ndelete a.*")
  expect paths(found) == ["c.tmp", "d/e.tmp", "b.tmp", "a.log", "a.log"]
  expect found.steps.map(step => step.rank) == [0, 0, 0, 1, 2]
  expect found.warnings.is_empty()
}

test "links aren't steps, and aren't followed" {
  _ = add_file("keep/a")
  file_details.make_symlink("keep", "plant/cache")
  file_details.make_symlink("keep/a", "plant/b.tmp")
  file_details.make_symlink("nowhere", "plant/c.tmp")
  found = survey_with("delete cache/*\ndelete *.tmp")
  expect found.steps.is_empty() and found.warnings.is_empty()
}

test "what it can't search is warned of" {
  for name in ["locked/a.tmp", "usb/b.tmp", "c.tmp"] { _ = add_file(name) }
  file_details.chmod("plant/locked", 0)
  Fs.mount("plant/usb")

  found = survey_with("delete *.tmp")
  expect paths(found) == ["c.tmp"]
  expect found.warnings
    == ["passed over locked: access is denied", "passed over usb: it's on another disk"]
}

test "it fails if it can't read a folder that may hold a link to a reading" {
  for name in ["readings/2026/a.csv", "spool/b.tmp"] { _ = add_file(name) }
  file_details.make_symlink("../../spool/b.tmp", "plant/readings/2026/b.csv")
  locked = each("readings", "readings/2026")
  file_details.chmod(system.any_path("plant/{locked}"), 0)

  rule = each("readings", "readings/*/*.csv")
  expect survey_with("protect {rule}\ndelete *.tmp") fails Unseen { path: locked, .. }
}

test "it fails if it can't follow a protected link" {
  for name in ["readings/a.csv", "spool/b.tmp"] { _ = add_file(name) }
  file_details.make_symlink("../spool/b.tmp", "plant/readings/b.csv")
  Disk.real_path.answer_next(:ok("/here/plant"))
  Disk.real_path.answer_next(:failed(:other))
  expect survey_with("protect readings\ndelete *.tmp") fails Unseen { path: "readings/b.csv", .. }
}

test "a protected link to the plan's folder, or to one above it, protects everything" {
  for name in ["readings/a.csv", "b.tmp"] { _ = add_file(name) }
  file_details.make_symlink(system.any_path(each("/here/plant", "/here")), "plant/readings/link")
  expect survey_with("protect readings\ndelete *.tmp").steps.is_empty()
}

test "a protected link that leads nowhere doesn't stop it" {
  for name in ["readings/a.csv", "b.tmp"] { _ = add_file(name) }
  file_details.make_symlink(system.any_path(each("nowhere", "link")), "plant/readings/link")
  expect paths(survey_with("protect readings\ndelete *.tmp")) == ["b.tmp"]
}

test "a protected file is protected by any path" {
  reading = add_file("readings/a.csv")
  linked = add_file("spool/b.tmp")
  other = add_file("spool/c.tmp")
  file_details.make_symlink("../spool/b.tmp", "plant/readings/b.csv")

  found = survey_with("protect readings\ndelete *")
  expect paths(found) == ["spool/c.tmp"]
  expect found.protected.has("mounted/a.csv", reading)
  expect found.protected.has("spool/b.tmp", linked)
  expect not found.protected.has("spool/c.tmp", other)
}

test "a link among readings that are kept outside the folder protects what it leads to" {
  for name in ["spool/now.tmp", "b.tmp"] { _ = add_file(name) }
  io.make_folders("store")
  file_details.make_symlink(system.any_path("/here/store"), "plant/readings")
  file_details.make_symlink(system.any_path("/here/plant/spool/now.tmp"), "store/now.csv")
  expect paths(survey_with("protect readings\ndelete *.tmp")) == ["b.tmp"]
}

test "a link among readings that are on another disk protects what it leads to" {
  for name in ["readings/a.csv", "spool/now.tmp", "b.tmp"] { _ = add_file(name) }
  Fs.mount("plant/readings")
  file_details.make_symlink("../spool/now.tmp", "plant/readings/now.csv")
  expect paths(survey_with("protect readings\ndelete *.tmp")) == ["b.tmp"]
}

// The folders that a drawn link may be in, or lead to. Each has the file a.tmp.
table Place | path: Str {
  readings  | "/here/plant/readings"
  spool     | "/here/plant/spool"
  cache     | "/here/plant/cache"
  mounted   | "/here/plant/disk/2026"
  outside   | "/here/store"
  further   | "/here/archive/2026"
}

data Shortcut { from: Place, to: Place, leads_to_folder: Bool }
type Shortcuts = List<Shortcut> where it.size <= 4
type Route = List<Place> where it.size <= 3

// The places whose file someone could open by a path that begins with one of `starts`.
fn reachable(shortcuts: [Shortcut], starts: [Place] = [:readings]) -> Set<Place> {
  var folders = Set.of(starts), files = Set.of(starts)
  for _ in Place.all {
    for shortcut in shortcuts {
      if not folders.has(shortcut.from) { continue }
      files.add(shortcut.to)
      if shortcut.leads_to_folder { folders.add(shortcut.to) }
    }
  }

  files
}

// Links that are drawn one by one seldom form a chain.
fn chain(route: Route) -> List<Shortcut> {
  stops = [Place.readings] + route
  List.filled_by(route.size, at => {
    Shortcut { from: stops[at], to: route[at], leads_to_folder: true }
  })
}

fn lay_out(shortcuts: [Shortcut]) {
  for place in Place.all {
    io.make_folders(system.any_path(place.path))
    io.save(system.any_path("{place.path}/a.tmp"), "contents")
  }

  Fs.mount("plant/disk")
  for number, shortcut in shortcuts {
    target = if shortcut.leads_to_folder { "" } else { "/a.tmp" }
    file_details.make_symlink(
      system.any_path("{shortcut.to.path}{target}"),
      system.any_path("{shortcut.from.path}/link-{number}"),
    )
  }
}

test "wherever links lead, the steps have just the files that can't be reached from the readings" (
  route: Route,
  others: Shortcuts,
) {
  shortcuts = chain(route) + others
  lay_out(shortcuts)
  expendable = [Place.cache, Place.spool].filter(place => not reachable(shortcuts).has(place))
  expect paths(survey_with("protect readings\ndelete *.tmp")).sorted()
    == expendable.map(place => "{place.name}/a.tmp")
}

test "wherever links lead, a folder with its own plan keeps all that can be reached from it" (
  shortcuts: Shortcuts,
) {
  lay_out(shortcuts)
  (start, folder) = each((Place.spool, "spool"), (Place.mounted, "disk"))
  inner_plan = system.any_path("plant/{folder}/relief.plan")
  if each(true, false) {
    io.save(inner_plan, "")
  } else {
    file_details.make_symlink("nowhere", inner_plan)
  }

  kept = reachable(shortcuts, [start])
  expendable = [Place.cache, Place.readings, Place.spool].filter(place => not kept.has(place))
  expect paths(survey_with("delete *.tmp")).sorted()
    == expendable.map(place => "{place.name}/a.tmp")
}

test "wherever links lead, a protect line is accepted just when its path is there" (
  route: Route,
  others: Shortcuts,
) {
  lay_out(chain(route) + others)
  last = route.last() else Place.readings
  io.make_folders(system.any_path("{last.path}/empty"))
  file_details.make_symlink("nowhere", system.any_path("{last.path}/dangling"))

  names = List.filled_by(route.size + 1, at => if at == 0 { "readings" } else { "link-{at - 1}" })
  way = each(names.join("/"), "**/{names[route.size]}")
  name = each("a.tmp", "*.TMP", "empty", "dangling", "*.tpm", "empty/*", `{a.tmp,b.tmp}`)
  is_accepted = {
    _ = survey_with("protect {way}/{name}\ndelete *.tmp")
    true
  } catch _ {
    false
  }

  expect is_accepted == (name is "a.tmp" | "*.TMP" | "empty" | "dangling")
}

// Each has a match, once there's a readings/jan.csv.
table Alternative | spelling: Str {
  folder          | "readings"
  top_folder      | "./readings"
  by_name         | "*.csv"
  in_readings     | "readings/*.csv"
  one_down        | "*/*.csv"
  anywhere        | "**/*.csv"
  in_cache        | "cache/*.tmp"
}

type Alternatives = List<Alternative> where 2 <= it.size <= 3

fn deletable(lines: Str) -> List<Text> { paths(survey_with("{lines}\ndelete *")).sorted() }

test "a link to a file protects it just if a file in the link's place would be protected" {
  lay_out(chain(each([], [Place.spool])))
  rule = each(Alternative.all)
  path = "{each("", "readings/", "cache/", "spool/")}{each("latest", "now.csv")}"
  for name in ["readings/jan.csv", "logs/a.log", path] { _ = add_file(name) }
  before = deletable("protect {rule.spelling}")

  place = system.any_path("plant/{path}")
  io.remove(place)
  file_details.make_symlink("plant/logs/a.log", "halfway")
  file_details.make_symlink(system.any_path(each("/here/plant/logs/a.log", "/here/halfway")), place)
  kept = if before.has(path) { path } else { "logs/a.log" }
  expect deletable("protect {rule.spelling}") == before.filter(other => other != kept)
}

test "wherever links lead, alternatives protect what they would on lines of their own" (
  alternatives: Alternatives,
  shortcuts: Shortcuts,
) {
  lay_out(shortcuts)
  _ = add_file("readings/jan.csv")
  spellings = alternatives.map(alternative => alternative.spelling)
  expect deletable("protect \{{spellings.join(",")}}")
    == deletable(spellings.map(spelling => "protect {spelling}").join("\n"))
}

// Twice this is longer than the longest path that Linux takes.
fn long_path() -> Text { List.filled(10, "d".repeat(250)).join("/") }

test "it fails if a protected link's path is too long to follow" {
  for name in ["b.tmp", "readings/{long_path()}/a.csv"] { _ = add_file(name) }
  io.Folder.open_to_edit("plant").subfolder("readings/{long_path()}").make_folders(long_path())
  file_details.make_symlink(system.any_path("readings/{long_path()}"), "plant/halfway")
  file_details.make_symlink(
    system.any_path("/here/plant/b.tmp"),
    system.any_path("plant/halfway/{long_path()}/b.csv"),
  )
  expect survey_with("protect readings\ndelete *.tmp") fails Unseen { .. }
}

test "whatever stops a sound link from being resolved, its reading isn't put at risk" (
  reason: system.FsError,
) {
  for name in ["readings/a.csv", "spool/b.tmp"] { _ = add_file(name) }
  file_details.make_symlink("../spool/b.tmp", "plant/readings/b.csv")
  Disk.real_path.answer_next(:ok("/here/plant"))
  Disk.real_path.answer_next(:failed(reason))
  expect survey_with("protect readings\ndelete *.tmp") fails Unseen { path: "readings/b.csv", .. }
}

test "a protect line that names a link or another disk isn't said to match nothing" {
  for name in ["store/a.csv", "disk/b.csv"] { _ = add_file(name) }
  Fs.mount("plant/disk")
  file_details.make_symlink("store", "plant/readings")
  expect survey_with("protect readings\nprotect disk\ndelete *.tmp").warnings
    == ["passed over disk: it's on another disk"]
}

test "however the readings are kept, a protect line is refused only if it's misspelled" {
  _ = add_file("store/a.csv")
  io.make_folders("elsewhere")
  io.save("elsewhere/a.csv", "contents")
  match each("folder", "disk", "links", "link inside", "link outside") {
    "link inside" => file_details.make_symlink("store", "plant/readings")
    "link outside" => file_details.make_symlink("../elsewhere", "plant/readings")
    "links" => {
      io.make_folders("plant/readings")
      file_details.make_symlink("../store/a.csv", "plant/readings/a.csv")
    }
    kept => {
      _ = add_file("readings/a.csv")
      if kept == "disk" { Fs.mount("plant/readings") }
    }
  }

  rule = each("readings", "readings/*.csv", "readings\nprotect a.csv")
  expect survey_with("protect {rule}\nprotect raedings\ndelete *.tmp") fails Unmatched {
    rule: "raedings",
    ..,
  }
}

test "an empty folder is a match, but not for what would be in it" {
  io.make_folders("plant/readings")
  expect survey_with("protect readings\ndelete *.tmp").warnings.is_empty()
  expect survey_with("protect readings/**\ndelete *.tmp") fails Unmatched { .. }
}

test "each alternative needs a match of its own, and the first without one is named" {
  for name in ["readings/2025/a.csv", "readings/2026/b.txt"] { _ = add_file(name) }
  expect survey_with(
    `protect readings/{2025,2026}/*.{csv,txt}` + "\ndelete *.tmp"
  ) fails Unmatched { alternative: "readings/2025/*.txt", .. }
}

// The parts of a drawn pattern. Each can match a name of one letter.
table Part     | spelling: Str {
  small        | "t"
  capital      | "T"
  any_letter   | "?"
  range        | "[a-z]"
  not_small    | "[!t]"
  not_capital  | "[!T]"
  not_in_range | "[!A-Z]"
  class        | "[[:upper:]]"
  not_in_class | "[![:lower:]]"
}

test "protect matches all that a line of the ladder would, and all that it would in any case" (
  first: Part,
  second: Part,
  is_beyond_link: Bool,
) {
  (folder, name) = (each("t", "T", "f"), each("t", "T", "f"))
  pattern = "{first.spelling}/{second.spelling}"
  _ = add_file("{folder}/{name}")
  is_match = not survey_with("delete {pattern}").steps.is_empty()
    or glob.fnmatch(pattern, "{folder}/{name}", glob.Options { ignore_case: true })

  if is_beyond_link {
    io.make_folders("plant/old")
    io.rename("plant/{folder}", "plant/old/store")
    file_details.make_symlink("old/store", "plant/{folder}")
  }

  found = survey_with("protect {pattern}\ndelete *") catch Unmatched(_) {
    expect not is_match
    return
  }

  expect is_match and found.steps.is_empty()
}

test "a link that protects nothing gives a line no match" {
  _ = add_file("a.tmp")
  io.make_folders("elsewhere/readings")
  file_details.make_symlink("../elsewhere", "plant/shortcut")
  expect survey_with("protect readings\ndelete *.tmp") fails Unmatched { .. }
}

test "each folder with its own plan gets one note, and its name is no pattern" {
  for folder in ["[ab]", "[ab]/inner", "c/d"] { _ = add_file("{folder}/relief.plan") }
  for folder in ["[ab]", "[ab]/inner", "[ab]x", "a", "c", "c/d", "d", "e/relief.plan"] {
    _ = add_file("{folder}/a.tmp")
  }

  found = survey_with("delete *.tmp")
  expect paths(found) == ["[ab]x", "a", "c", "d", "e/relief.plan"].map(folder => "{folder}/a.tmp")
  expect found.warnings.map(note => copy note.cut(' ').0) == ["[ab]/inner", "[ab]", "c/d"]
}

test "it fails if it can't read all of a folder that has its own plan" {
  for name in ["oxygen/relief.plan", "oxygen/readings/a.csv", "b.tmp"] { _ = add_file(name) }
  (locked, mode) = each(("oxygen/readings", 0), ("oxygen", 0o100))
  file_details.chmod(system.any_path("plant/{locked}"), mode)
  expect survey_with("delete *.tmp") fails Unseen { path: locked, .. }
}

fn today() -> Int { Clock.now().seconds() / 86_400 }

test "archive counts its days from now, or from its own newest file if that's earlier" {
  for age in [31, 29, 400, 131, 130] { _ = add_file("readings/{age}.csv", today() - age) }
  _ = add_file("readings/100.txt", today() - 100)
  _ = add_file("readings/future.dat", today() + 9000)
  for (pattern, ages) in [
    ("*.csv", "400 131 130"),
    ("1*", "131"),
    ("readings/*", "400 131 130 100 31"),
  ] {
    found = survey_with("protect readings\narchive 30d {pattern}")
    expect paths(found).map(path => copy path.trim_prefix("readings/").cut('.').0).join(" ") == ages
  }
}

test "only archive has steps for protected files, and none has one for a plan" {
  for name in ["readings/a.csv", "relief.plan", "tank/relief.plan", "tank/b.csv", "c.csv"] {
    _ = add_file(name)
  }

  _ = add_file("readings/new.csv", today())
  found = survey_with("protect readings\nmove *\narchive 1d *\nshorten 0 *\ndelete *")
  expect found.steps.map(step => "{step.rank} {step.path}")
    == ["0 c.csv", "1 c.csv", "1 readings/a.csv", "2 c.csv", "3 c.csv"]
}

test "wherever links lead, archive leaves all that can be reached from a folder with its own plan" (
  shortcuts: Shortcuts,
) {
  lay_out(shortcuts)
  for place in [Place.cache, Place.readings, Place.spool] { _ = add_file("{place.name}/a.tmp") }
  _ = add_file("new.tmp", today())
  _ = add_file("spool/relief.plan")
  if each(false, true) {
    file_details.make_symlink(system.any_path("/here/plant"), "plant/readings/top")
  }

  kept = reachable(shortcuts, [:spool])
  old = [Place.cache, Place.readings].filter(place => not kept.has(place))
  leads_to_top = io.Folder.open_to_read("plant").exists("readings/top")
    and reachable(shortcuts.filter(shortcut => shortcut.leads_to_folder), [:spool]).has(:readings)
  expect paths(survey_with("protect readings\narchive 1d *.tmp")).sorted()
    == if leads_to_top { [] } else { old.map(place => "{place.name}/a.tmp") }
}

test "a last match is looked for from the last file to go, even if two lines name the others" {
  ids = [1, 2, 3].map(day => add_file("alarms/{day}.csv", day))
  _ = add_file("new.csv", 9)
  found = survey_with("protect alarms/*\narchive 1d *.csv\narchive 6d *.csv")
  expect found.matches.by_alternative.map(files => files.keys()) == [ids.reversed()]
}

test "under keep-record, no line matches the folder's own relief.log" {
  for name in ["relief.log", "old/relief.log"] { _ = add_file(name) }
  _ = add_file("new.log", day: 9)
  rung = "{each("delete", "move", "shorten 0", "archive 1d")} {each("*", "**/*.log")}"
  expect paths(survey_with(rung)).has("relief.log")
  expect paths(survey_with("{rung}\nkeep-record"))
    == paths(survey_with(rung)).filter(path => path != "relief.log")
}

test "the record doesn't make the readings look old" {
  for (name, day) in [("a.log", 1), ("b.log", 2), ("relief.log", 99)] { _ = add_file(name, day) }
  expect paths(survey_with("archive 30d *.log")) == ["a.log", "b.log"]
  expect survey_with("keep-record\narchive 30d *.log").steps.is_empty()
}

test "the record may be a protect line's match" {
  _ = add_file("relief.log")
  expect survey_with("keep-record\nprotect relief.log\ndelete *").steps.is_empty()
}

test "an alternative that can't be read by itself matches nothing" {
  for name in ["readings/a.csv", "!old/b.csv"] { _ = add_file(name) }
  expect survey_with(`protect {readings,!old/b.csv}` + "\ndelete *.tmp") fails Unmatched {
    alternative: "!old/b.csv",
    ..,
  }
}
