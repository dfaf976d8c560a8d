import ./site { Space }
import ./steps { FileId }

type Kind =
  | plain
  | protected
  | linked
  | held
  | gone
  | unreadable
  | stuck
  | snapshotted
  | slow
  | briefly_held

data FakeFile { rank: Rank, kind: Kind = :plain, blocks: Blocks = 1 }
type Rank = Int where 0 <= it <= 3
type Blocks = Int where 0 <= it <= 4

// A step's path is its file's position in `files`.
type FakeSite { files: List<FakeFile>, free: Size = 0, late: Size = 0, deleted: List<Int> = [] }

fn position(step: Step) -> Int { step.path.to_int() else panic("the path isn't a number") }

FakeSite is Site {
  fn space(self) -> Space { Space { available: @free, free: @free } }

  fn settle(edit self) -> Site.settle {
    @free += replace(edit @late, 0)
    :done
  }

  fn look(self, step: Step) -> Site.look {
    file = @files[position(step)]
    if file.kind is :gone { return :gone }
    if file.kind is :unreadable { return :failed("can't look") }
    :found(Facts {
      id: FileId { device: 1, inode: position(step) },
      size: file.blocks * 4096,
      allocated: file.blocks * 4096,
      links: if file.kind is :linked { 2 } else { 1 },
      is_protected: file.kind is :protected,
      is_held_by_logger: file.kind is :held or (file.kind is :briefly_held and @deleted.is_empty()),
    })
  }

  fn carry_out(edit self, step: Step, file: Facts) -> Site.carry_out {
    kind = @files[position(step)].kind
    if kind is :stuck { return :failed(Failure { message: "can't delete" }) }
    if kind is :slow { @late += file.allocated }
    if kind is :plain | :briefly_held { @free += file.allocated }
    @deleted.push(position(step))
    :done("")
  }
}

data Run { ending: Ending, deleted: List<Int> }

fn run(files: [FakeFile], goal: Goal) -> Run {
  var fake = FakeSite { files }, reported = List<Int>()
  steps = List.filled_by(files.size, at => {
    Step { rank: files[at].rank, action: :delete, path: "{at}" }
  })

  outcome = with Site = edit fake {
    climb(steps, goal, event => if event is :done(step, _) { reported.push(position(step)) })
  }

  expect outcome.available == fake.free
  expect reported == fake.deleted
  Run { ending: outcome.ending, deleted: fake.deleted }
}

test "it stops as soon as the target is met" {
  files = [FakeFile { rank: 0 }, FakeFile { rank: 0 }, FakeFile { rank: 1 }]
  expect run(files, Goal { need: 0 }) == Run { ending: :met, deleted: [] }
  expect run(files, Goal { need: 4096 }) == Run { ending: :met, deleted: [0] }
  expect run(files, Goal { need: 4097 }) == Run { ending: :met, deleted: [0, 1] }
  expect run(files, Goal { need: 12_288 }) == Run { ending: :met, deleted: [0, 1, 2] }
  expect run(files, Goal { need: 12_289 }) == Run { ending: :exhausted, deleted: [0, 1, 2] }
}

test "it goes by what the disk gained, and not by what it expected" {
  files = [FakeFile { rank: 0, kind: :snapshotted }, FakeFile { rank: 1 }]
  expect run(files, Goal { need: 4096 }) == Run { ending: :met, deleted: [0, 1] }
}

test "a disk that releases space late costs no extra file" {
  files = List.filled(3, FakeFile { rank: 0, kind: :slow }) + [FakeFile { rank: 1 }]
  expect run(files, Goal { need: 8192 }) == Run { ending: :met, deleted: [0, 1] }
}

test "it gives up on a disk that releases nothing, unless it's told not to" {
  files = List.filled(5, FakeFile { rank: 0, kind: :snapshotted })
  expect run(files, Goal { need: 1 }) == Run { ending: :fruitless, deleted: [0, 1, 2] }
  expect run(files, Goal { need: 1, anyway: true }).deleted.size == 5
}

test "a step that gains something restores its hope" {
  kept = FakeFile { rank: 0, kind: :snapshotted, blocks: 4 }
  files = [kept, kept, FakeFile { rank: 0 }, kept, kept, FakeFile { rank: 0 }]
  expect run(files, Goal { need: 8192 }).ending == :met
}

test "after a failure it finishes the rung, and goes higher only if it's told to" {
  broken = FakeFile { rank: 0, kind: each(Kind.stuck, Kind.unreadable) }
  files = [broken, FakeFile { rank: 0 }, FakeFile { rank: 1 }]
  expect run(files, Goal { need: 8192 }) == Run { ending: :blocked, deleted: [1] }
  expect run(files, Goal { need: 8192, anyway: true }) == Run { ending: :met, deleted: [1, 2] }
}

test "a file that has been closed goes before the next rung does" {
  files = [FakeFile { rank: 0, kind: :briefly_held }, FakeFile { rank: 1 }, FakeFile { rank: 2 }]
  expect run(files, Goal { need: 8192 }) == Run { ending: :met, deleted: [1, 0] }
}

test "it takes the shortest run of useful steps that reaches the target" (
  unsorted: List<FakeFile>,
  need: u16,
) {
  files = unsorted.sorted_by(file => file.rank)
  var deleted = List<Int>(), gained = 0
  for rung in Set.of(files.map(file => file.rank)) {
    for at, file in files {
      is_free = file.kind is :plain | :snapshotted | :slow
        or (file.kind is :briefly_held and not deleted.is_empty())
      if gained < need
          and file.rank <= rung
          and file.blocks > 0
          and is_free
          and not deleted.has(at) {
        deleted.push(at)
        if file.kind is not :snapshotted { gained += file.blocks * 4096 }
      }
    }
  }

  ending: Ending = if gained >= need { :met } else { :exhausted }
  expect run(files, Goal { need, anyway: true }) == Run { ending, deleted }
}
