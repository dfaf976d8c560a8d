// Reads the devices that /proc names.
import io
import system

// Turns MAJOR:MINOR, as /proc writes it, into the number that a file's metadata has.
pub fn parse_device(text: Str, radix: Int) -> Int? {
  require radix == 10 or radix == 16

  (major_digits, some(minor_digits)) = text.cut(':') else return none
  major = Int(try u16.of(try major_digits.parse_digits(radix)))
  minor = Int(try u32.of(try minor_digits.parse_digits(radix)))
  (minor & 0xff) | (major << 8) | ((minor >> 8) << 20)
}

pub fn is_in_memory(device: Int) -> Bool {
  mounts = system.decode_file_name(io.read("/proc/self/mountinfo"))
  mounts.lines().any(mount => memory_device(mount) == device)
}

// Reads a line such as `31 25 0:27 / /dev/shm rw shared:4 - tmpfs tmpfs rw`.
fn memory_device(mount: Str) -> Int? {
  (place, file_system) = mount.cut_text(" - ")
  if try (try file_system).words().first() is not "tmpfs" | "ramfs" | "devtmpfs" { return none }
  parse_device(try place.words().get(2), radix: 10)
}
