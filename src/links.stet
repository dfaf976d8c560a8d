// Finds where the tree's symbolic links lead, and the further links that are there.
part of tree

// A link that leads nowhere is left out.
fn Tree.add_link(edit self, path: Str) {
  link = @path_to(path)
  real = io.real_path(link) catch e {
    if e.reason is :invalid and is_loop(@absolute(path)) { return }
    if e.reason is :missing | :not_folder and not leads_to_file(link) { return }
    fail e
  }

  holds_folder = @top.starts_with("{real.trim_suffix("/")}/")
  @links.push(Link {
    path,
    target: if holds_folder { "" } else { real.trim_prefix(@top) },
    ends_at_file: io.stat(@path_to(real))?.kind == :file,
  })
}

// A link such as /dev/stdout may lead to a pipe, which has no path and can't be looked at.
fn leads_to_file(link: Path) -> Bool {
  found = io.stat(link) catch io.Error { reason: :denied | :not_folder, .. } { none }
  found is some(target) and target.kind is :file | :folder
}

const most_links_followed = 40  // by Linux

// A loop of links fails in the same way as a path that's too long, which may still lead to a file.
fn is_loop(link: Str) -> Bool {
  var at = copy link
  for _ in 0..=most_links_followed {
    if file_details.metadata(system.any_path(at), follow: false)?.kind != :link { return false }
    target = system.decode_file_name(file_details.link_target(system.any_path(at)))
    at = if target.starts_with("/") { target } else { "{at.cut_last('/').0}/{target}" }
  }

  true
}

// Readings may be kept outside the folder or on another disk, with links that lead back to it. So
// each of these protected places is searched for links, and so is wherever those lead. Once
// one protects the whole folder, the rest matter only to `archive`.
fn Tree.follow_links(edit self, take places: List<Text>, may_archive: Bool) {
  var known = Set.of(places)
  while (may_archive or not known.has("")) and places.pop() is some(place) {
    if place.is_empty() { continue }
    earlier = @links.size
    @search(place) catch cause { @unseen.push(Unseen { path: place, cause }) }
    for link in @links[earlier..] {
      if not known.has(link.target) { places.push(link.target) }
      known.add(link.target)
    }
  }
}

fn Tree.search(edit self, place: Str) {
  if io.stat(@path_to(place))?.kind != :folder { return }
  file_trees.walk_in(io.Folder.open_to_read(@path_to(place)), entry => {
    path = "{place}/{system.decode_file_name(entry.relative_path)}"
    {
      if details_of(entry, path)?.kind == :link { @add_link(path) }
    } catch cause {
      @unseen.push(Unseen { path, cause })
    }

    :enter
  })
}
