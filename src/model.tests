// A plain model of a whole run, written from README.md. It shares no code with the program, and
// has its own idea of what each pattern matches. Sizes are in blocks.

pub const block = 4096
pub const inner_plan = "logger oxylog\ndelete *\n"

// With few names, a drawn file is often named by several lines of a drawn plan.
table Folder | prefix: Str {
  top        | ""
  cache      | "cache/"
  old_cache  | "cache/old/"
  readings   | "readings/"
  capitals   | "READINGS/2026/"
}

type Stem = a | b | c
type Extension = tmp | log

pub type State =
  | plain
  | held
  | linked
  | shortcut     // a link in readings leads to it
  | aliased      // a link at the top, which nothing protects, leads to it
  | beside_plan  // its folder holds a relief.plan, as the top one always does

type Blocks = Size where it <= 6
type Day = Size where it <= 4
type Zeros = Size where it <= 2

pub data File {
  folder: Folder,
  stem: Stem,
  extension: Extension,
  day: Day,
  blocks: Blocks,
  has_hole: Bool,
  zeros: Zeros,  // written after its lines
}

pub fn File.path(self) -> Text { "{@folder.prefix}{@stem.name}.{@extension.name}" }

pub fn File.hole(self) -> Size {
  if @has_hole { 3 * block } else { 0 }
}

// What follows the hole. No two lines in the folder are alike, and none spans two blocks.
pub fn File.written(self) -> Text {
  List.filled_by(@blocks * block / 512, line => "{@path()} {line}".pad_end(511) + "\n").join("")
    + "\0".repeat(@zeros * block)
}

pub fn File.contents(self) -> Text { "\0".repeat(@hole()) + @written() }

table Pattern | spelling: Str {
  everything  | "*"
  logs        | "*.log"
  temporary   | "*.tmp"
  in_cache    | "cache/*"
  below_cache | "cache/**"
  top_a       | "./a.*"
  capitals    | "READINGS/**"
}

fn Pattern.names(self, file: File) -> Bool {
  match self {
    :everything => true
    :logs => file.extension is :log
    :temporary => file.extension is :tmp
    :in_cache => file.folder is :cache
    :below_cache => file.folder is :cache | :old_cache
    :top_a => file.folder is :top and file.stem is :a
    :capitals => file.folder is :capitals
  }
}

// What a plan may protect, besides the folder readings.
table Extra | spelling: Str {
  old       | "OLD"
  by_case   | "[!C]*/old"  // It matches cache/old only as it's written.
  in_cache  | "cache/*"
  b_files   | "b.*"
  b_paths   | "**/b.*"
  either    | `{old,b.*}`
}

fn Extra.covers(self, file: File) -> Bool {
  match self {
    :old | :by_case => file.folder is :old_cache
    :in_cache => file.folder is :cache | :old_cache
    :b_files | :b_paths => file.stem is :b
    :either => Extra.old.covers(file) or Extra.b_files.covers(file)
  }
}

// A drawn folder is only there if it holds a file.
fn Extra.has_match(self, files: [File]) -> Bool {
  alternatives: List<Extra> = if self is :either { [:old, :b_files] } else { [self] }
  alternatives.all(alternative => files.any(file => alternative.covers(file)))
}

// Whether the file is all that's left of `files` to match one of the line's alternatives.
fn Extra.depends_on(self, file: File, files: [File], left: [File]) -> Bool {
  matches = match self {
    :old | :by_case => return false  // A folder stays.
    :in_cache if files.any(other => other.folder is :old_cache) => return false
    :in_cache => left.filter(other => other.folder is :cache)
    :b_files | :b_paths | :either => left.filter(other => other.stem is :b)
  }

  matches == [file]
}

type Days = Int where 1 <= it <= 2
type Kept = Size where it <= 2
type Action = delete | move | archive(Days) | shorten(Kept)
data Rung { action: Action, pattern: Pattern }

type Files = List<File> where 4 <= it.size <= 10
type Rungs = List<Rung> where 2 <= it.size <= 4
type Oddities = List<(Position, State)> where it.size <= 3
type Position = Size where it < 10
pub type Amount = Size where it <= 16

pub data Scene {
  drawn_files: Files,
  oddities: Oddities,  // The other files are plain.
  extra: Extra?,
  rungs: Rungs,
  need: Amount,
  spare: Amount?,
  anyway: Bool,
}

// The oldest is first.
pub fn Scene.files(self) -> List<File> {
  Map
    .of(@drawn_files, file => (file.path(), file))
    .values()
    .sorted_by(file => (file.day, file.path()))
}

pub fn Scene.state(self, file: File) -> State {
  position = @files().find(file)
  @oddities.first_where(((at, _)) => position == at).map(((_, state)) => state) else :plain
}

// The folders below the top that have a plan of their own.
fn Scene.planned_folders(self) -> List<Folder> {
  Folder.all.filter(folder => {
    folder is not :top
      and @files().any(file => file.folder == folder and @state(file) is :beside_plan)
  })
}

pub fn Scene.inner_plans(self) -> List<Text> {
  @planned_folders().map(folder => "plant/{folder.prefix}relief.plan")
}

pub fn Scene.is_untouchable(self, file: File) -> Bool {
  not @rungs.any(rung => @may_take(rung, file))
}

pub fn Scene.is_protected(self, file: File) -> Bool {
  file.folder is :readings | :capitals or (@extra is some(extra) and extra.covers(file))
}

fn Scene.may_take(self, rung: Rung, file: File) -> Bool {
  if not rung.pattern.names(file)
      or @state(file) is :held | :linked | :shortcut
      or @planned_folders().any(folder => file.path().starts_with(folder.prefix)) {
    return false
  }

  :archive(days) = rung.action else return not @is_protected(file)
  @names_new_file(rung.pattern)
    or @files().any(other => rung.pattern.names(other) and other.day - file.day > days)
}

// The drawn files are from 1970, but the plans and readings/today.tmp are from today.
fn Scene.names_new_file(self, pattern: Pattern) -> Bool {
  match pattern {
    :everything | :temporary => true
    :in_cache => @planned_folders().has(:cache)
    :below_cache => @planned_folders().any(folder => folder is :cache | :old_cache)
    :capitals => @planned_folders().has(:capitals)
    :logs | :top_a => false
  }
}

pub fn Scene.is_refused(self) -> Bool { @extra is some(extra) and not extra.has_match(@files()) }

// The scene without any line that would refuse its plan.
pub fn Scene.mended(self) -> Scene {
  if @is_refused() { Scene { ..self, extra: none } } else { self }
}

// The plan's lines, after those for the logger and for readings.
pub fn Scene.plan(self) -> Text {
  var lines = @rungs.map(rung => match rung.action {
    :delete => "delete {rung.pattern.spelling}"
    :move => "move {rung.pattern.spelling}"
    :archive(days) => "archive {days}d {rung.pattern.spelling}"
    :shorten(keep) => "shorten {keep * block} {rung.pattern.spelling}"
  })

  if @extra is some(extra) { lines.push("protect {extra.spelling}") }
  lines.join("\n")
}

pub fn Scene.command(self) -> Text {
  spare = if @spare is none { "" } else { " --spare usb" }
  "plant --need {@need * block}{spare}{if @anyway { " --anyway" } else { "" }}"
}

pub data Run {
  steps: List<Text> = [],  // such as "delete cache/a.tmp"
  files: Map<Text, Text>,  // by their paths in plant and usb
  free: Int = 0,
}

// The paths that the spare drive's list has, in order.
pub fn Run.moved(self) -> List<Text> {
  @steps.filter_map(
    step => copy try (step.strip_prefix("move ") else step.strip_prefix("archive "))
  )
}

pub fn Scene.untouched(self) -> Run {
  var files = Map.of(@files(), file => ("plant/{file.path()}", file.contents()))
  for path in @inner_plans() { files[path] = inner_plan }
  Run { files }
}

// What a dry run foretells.
pub fn Scene.forecast(self) -> Run { @climb(overdrawn: 0) }

// The first `overdrawn` blocks that are freed go to root's reserve. Once a file has changed, the
// run's entry takes `entry` blocks.
fn Scene.climb(self, overdrawn: Amount, entry: Size = 0) -> Run {
  var run = @untouched(), room = @spare.map(blocks => blocks * block), has_failed = false
  for rung in @rungs {
    if has_failed and not @anyway { break }

    for file in @files() {
      taken = overdrawn + if run.steps.is_empty() { 0 } else { entry }
      if max(run.free - taken, 0) >= @need { return run }
      if @need <= run.free <= overdrawn and not @anyway { return run }
      if not @may_take(rung, file) { continue }
      left = @files().filter(other => run.files.has("plant/{other.path()}"))
      if @extra is some(extra) and extra.depends_on(file, @files(), left) { continue }

      path = "plant/{file.path()}"
      contents = copy run.files.get(path) else continue
      hole = if contents.is_empty() { 0 } else { file.hole() }
      var gain = (contents.size - hole) / block
      if gain == 0 { continue }

      match rung.action {
        :delete => _ = run.files.swap_remove(path)
        :move | :archive(_) => {
          if room is none { has_failed = true }
          if (room else 0) < contents.size { continue }
          room = room.map(bytes => bytes - contents.size)
          _ = run.files.swap_remove(path)
          run.files["usb/moved/{file.path()}"] = contents
        }
        :shorten(keep) => {
          if gain <= 2 * keep or 0 < keep <= file.zeros { continue }
          gain -= keep
          run.files[path] = if keep == 0 {
            ""
          } else {
            contents[..hole] + contents.last_bytes(keep * block)
          }
        }
      }

      run.steps.push("{rung.action.verb()} {file.path()}")
      run.free += gain
    }
  }

  run
}

fn Action.verb(self) -> Str {
  match self {
    :delete => "delete"
    :move => "move"
    :archive(_) => "archive"
    :shorten(_) => "shorten"
  }
}

pub fn Scene.outcome(self, overdrawn: Amount = 0) -> Run {
  if @forecast().free >= @need or @anyway { @climb(overdrawn) } else { @untouched() }
}

// Under keep-record, the entry's blocks are freed too, unless the ladder can't reach that far.
pub fn Scene.recorded_outcome(self, entry: Size) -> Run {
  longer = @climb(overdrawn: 0, entry: entry)
  if longer.free >= @need + entry { longer } else { @outcome() }
}

// A restore after `run`, with `room` blocks more than it has to leave. Files of the same day come
// back in the order that they went.
pub fn Scene.restore(self, take run: Run, room: Amount) -> Run {
  away = run.moved().filter_map(path => copy try @files().first_where(file => file.path() == path))
  var left: Int = room * block
  for file in away.sorted_by(each => -each.day) {
    contents = copy run.files["usb/moved/{file.path()}"]
    if contents.size > left { continue }
    left -= contents.size
    run.files["plant/{file.path()}"] = contents
  }

  run
}
