// A simulated machine with two drives: the full disk, which has the folder plant, and a spare one
// at usb.
//
// A FakeDisk has one pool of free space for all of its drives, so there a move needs some and gains
// none. `Drives` keeps separate books for each, and fails the test if the full disk is asked for
// any.
import exec { Exec, Script }
import io
import system { At, Disk, OpenFile }
import unix { DiskSpace, FileInfo, Metadata }
import server/scenarios { main_host, read_file, write_file }

with scenarios

// The FakeDisk's pool is so large that it's never what runs out.
const pool = 100_000_000

// Set `has_one_pool` only for a test that needs the FakeDisk itself: to have a write really fail
// for lack of space, to script its measures, or to have the spare drive elsewhere. No books are
// kept then, so the disk and the drive share `spare_size`, and `fill_disk` doesn't apply.
pub data Drives {
  spare_size: Int = 0,
  overdrawn: Int = 0,  // how much of its reserve root has used, which is refilled first
  inodes: Int = 1000,  // how many files plant can hold, or 0 if the disk doesn't count them
  has_one_pool: Bool = false,
  floor: Int? = none,  // for a restore, which may take the full disk's space down to this
}

// Makes a file in plant that begins with a hole, as a log does after logrotate's copytruncate.
pub fn add_holed_file(name: Str, hole: Size, contents: [u8]) {
  on_machine(() => {
    folder = io.Folder.open_or_create("plant")
    if name.cut_last('/') is (parent, some(_)) { folder.make_folders(parent) }
    file = folder.open_to_write(name)
    file.resize(hole)
    file.write_at(hole, contents)
    file.sync()

    // A FakeDisk counts a hole among a file's blocks, so its length is noted for `stat`.
    io.make_folders("holes")
    io.save("holes/{file.stat().inode}", "{hole}")
  })
}

fn hole_in(inode: Int) -> Int { read_file("holes/{inode}")?.to_int() else 0 }

fn used_on_spare() -> Int {
  main_host().edit_disk(disk => {
    disk.files.map((path, bytes) => if path.starts_with("usb/") { bytes.size } else { 0 }).sum()
  })
}

// The record takes whole blocks, as it would on a real disk, and this is what it leaves of its
// last.
fn unused_by_record() -> Int {
  size = main_host().edit_disk(disk => disk.files.get("plant/relief.log")?.size else 0)
  size.round_up(4096) - size
}

fn files_in_plant() -> Int {
  main_host().edit_disk(disk => disk.files.count((path, _) => path.starts_with("plant/")))
}

fn free_in_pool() -> Int { main_host().edit_disk(disk => disk.free_bytes) }

// The free space on the full disk.
pub fn released() -> Int { free_in_pool() + used_on_spare() - unused_by_record() - pool }

pub Drives is FileInfo {
  fn disk_space(self, path: Path) -> FileInfo.disk_space {
    answer = FileInfo.disk_space(path)
    :ok(space) = answer else return answer
    if path.display() == "usb" {
      room = @spare_size - used_on_spare()
      return :ok(DiskSpace { ..space, free: room, available: room })
    }

    :ok(DiskSpace {
      ..space,
      free: released(),
      available: max(released() - @overdrawn, 0),
      files: @inodes,
      files_free: max(@inodes - files_in_plant(), 0),
    })
  }

  fn stat(self, at: At, follow: Bool) -> FileInfo.stat {
    answer = FileInfo.stat(at, follow)
    :ok(file) = answer else return answer
    :ok(Metadata { ..file, blocks: max(file.blocks - hole_in(file.inode) / 512, 0) })
  }

  forward stat_of,
    id_of,
    open_parent,
    read_folder,
    read_names,
    read_link_in,
    get_attribute,
    read_attributes,
    check_access,
    has_writer_in,
    real_path_of,
    take_cause,
    forget_causes,
    are_new_files_private
}

pub Drives is Disk {
  // Even what an earlier step released isn't there to be used, since the logger may have taken it.
  fn write_at(self, f: OpenFile, at: Int, data: [u8]) -> Disk.write_at {
    before = released()
    answer = Disk.write_at(f, at, data)
    if released() < min(before, @floor else before) {
      panic("a write took new space on the full disk")
    }

    answer
  }

  forward open,
    open_like,
    open_to_change,
    open_above,
    save_target,
    draft,
    draft_in_turn,
    draft_like,
    create_to_replace,
    publish,
    copy_range,
    read_at,
    read_at_yielding,
    sync,
    sync_yielding,
    resize,
    reserve,
    truncate_and_reopen,
    size,
    stat_file,
    lock,
    is_locked,
    sync_parent,
    unlink,
    keep_open,
    free_space,
    close,
    real_path
}

pub fn on_machine(change: fn() fails io.Error) {
  main_host().run_function(() => change() catch e { panic("{e}") })
}

// Starts the logger, oxylog, plugs in the spare drive and fills the disk.
pub fn set_up(drives: Drives) {
  write_file("/proc/7/cmdline", "/usr/bin/oxylog\0")
  write_file("/proc/self/mountinfo", "")
  on_machine(() => io.make_folders("/proc/7/fd"))
  on_machine(() => io.make_folders("usb"))
  main_host().edit_disk(disk => disk.mount("usb"))
  if drives.has_one_pool {
    main_host().edit_disk(disk => disk.free_bytes = drives.spare_size)
  } else {
    fill_disk()
  }

  // Only a copy needs dd, so where there's no room for one, to start it fails the test.
  if drives.spare_size > 0 { Exec.register("/bin/dd", Script {}) }
}

// Leaves the full disk with no free space. Call it again once a scene has added files.
pub fn fill_disk() {
  free = pool - used_on_spare() + unused_by_record()
  main_host().edit_disk(disk => disk.free_bytes = free)
}
