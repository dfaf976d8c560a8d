// Decides which files are protected readings. Paths are relative to the plan's folder, but for
// those outside it, which begin with a slash.
import ./plan { Alternative, Rule }

// A symbolic link, and the place that it leads to. "" is the whole folder.
pub data Link { path: Text, target: Text, ends_at_file: Bool = false }

pub type Protection {
  pub readonly rules: List<Rule>,
  pub readonly planned_folders: Set<Text>,  // the folders below that have a plan of their own
  pub readonly linked_places: Set<Text>,    // the files and folders that links extend it to
  routes: List<Alternative>,                // those that could pass through a link
}

// Whether `path[..end]` is the path itself, or one of the folders that it's in.
spec fn ends_a_name(path: [u8], end: Int) -> Bool {
  end == path.size or (0 <= end < path.size and path[end] == '/')
}

// Whether a `protect` line names the file, or a folder that it's in.
pub spec fn is_named_by(rule: Rule, path: [u8]) -> Bool {
  any end in 0..=path.size { ends_a_name(path, end) and rule.matches_path(path[..end]) }
}

// Whether `path` is `place`, or is somewhere inside it.
pub spec fn is_within(place: [u8], path: [u8]) -> Bool {
  place.size == 0 or (ends_a_name(path, place.size) and path[..place.size] == place)
}

// A reading that's reached through a link is lost when the link's target is, so that's protected
// too. The target may hold links of its own, hence the repeated passes.
pub fn Protection.new(
  take rules: List<Rule>,
  take planned_folders: Set<Text>,
  links: [Link],
) -> Protection {
  claim identical(result.rules, old rules)
  claim identical(result.planned_folders, old planned_folders)

  // No link is left that may lead to a reading, however long the chain, and no other counts.
  claim every link in links {
    if result.extends_through(link) { result.linked_places.has(link.target) }
  }

  claim result.has_only_targets_of(links)

  // A link to a file protects it only if the link is itself protected.
  claim every target in result.linked_places {
    any link in links {
      link.target == target and (not link.ends_at_file or result.covers(link.path))
    }
  }

  routes = routes_of(rules)
  var protection = Protection { rules, planned_folders, linked_places: Set(), routes }
  loop {
    found = links.filter(link => {
      not protection.linked_places.has(link.target) and protection.extends_through(link)
    })

    if found.is_empty() { return protection }
    spec earlier = protection
    protection.linked_places.extend(found.map(link => link.target))
    prove every link in links {
      if earlier.covers(link.path) { protection.covers(link.path) }
    }

    prove every link in links {
      if earlier.extends_through(link) { protection.extends_through(link) }
    }
  }
}

// An alternative with no slash goes by a file's own name, which a link to its folder doesn't
// change.
fn routes_of(rules: [Rule]) -> List<Alternative> {
  rules.flat_map(rule => rule.alternatives.filter(alternative => alternative.spelling.has('/')))
}

spec fn Protection.has_only_targets_of(self, links: [Link]) -> Bool {
  every target in @linked_places {
    any link in links { link.target == target and @extends_through(link) }
  }
}

// To protect a folder protects everything in it. A plan is always protected.
pub fn Protection.covers(self, path: Str) -> Bool {
  claim result
    == (is_plan(path)
      or (any folder in @planned_folders { is_within(folder, path) })
      or (any target in @linked_places { is_within(target, path) })
      or any rule in @rules { is_named_by(rule, path) })

  is_plan(path)
    or is_within_any(@planned_folders, path)
    or is_within_any(@linked_places, path)
    or @rules.any(rule => is_covered_by(rule, path))
}

fn is_within_any(places: Set<Text>, path: Str) -> Bool {
  claim result == any place in places { is_within(place, path) }

  not places.is_empty() and (places.has("") or with_parents(path).any(place => places.has(place)))
}

fn is_plan(path: Str) -> Bool {
  path == plan.file_name or path.ends_with("/{plan.file_name}")
}

fn is_covered_by(rule: Rule, path: Str) -> Bool {
  claim result == is_named_by(rule, path)

  with_parents(path).any(place => rule.matches(place))
}

// No path passes through a link that ends at a regular file.
fn Protection.extends_through(self, link: Link) -> Bool {
  if link.ends_at_file { @covers(link.path) } else { @may_lead_to_reading(link.path) }
}

// For a place that may be a folder, or lead to one.
pub fn Protection.may_lead_to_reading(self, place: Str) -> Bool {
  claim if @covers(place) { result }

  @covers(place) or @routes.any(route => route.may_match_inside(place))
}

// For a/b/c, it returns a, a/b and a/b/c.
fn with_parents(path: Str) -> List<Str> {
  claim every place in result {
    ends_a_name(path, place.size) and place.bytes == path.bytes[..place.size]
  }

  claim every end in 0..=path.size {
    if ends_a_name(path, end) {
      any place in result { place.size == end }
    }
  }

  var places = List<Str>()
  for at, byte in path.bytes {
    if byte == '/' { places.push(path[..at]) }
  }

  places.push(path)
  places
}
