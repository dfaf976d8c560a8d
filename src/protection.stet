// Decides which files are protected readings. Paths are relative to the plan's folder.
import ./plan { Files }

// A symbolic link, and the place in the folder that it leads to. "" is the whole folder.
pub data Link { path: Text, target: Text }

pub type Protection { rules: List<Files>, link_targets: Set<Text> }

// A reading that's reached through a link is lost when the link's target is, so that's protected
// too. The target may hold links of its own, hence the repeated passes.
pub fn Protection.new(take rules: List<Files>, links: [Link]) -> Protection {
  var protection = Protection { rules, link_targets: Set() }
  loop {
    found = links.filter(link => {
      not protection.link_targets.has(link.target) and protection.may_lead_to_reading(link.path)
    })

    if found.is_empty() { return protection }
    for link in found { protection.link_targets.add(link.target) }
  }
}

// To protect a folder protects everything in it. A plan is always protected.
pub fn Protection.covers(self, path: Str) -> Bool {
  path.split('/').last() == plan.file_name
    or @link_targets.has("")
    or with_parents(path).any(place => @link_targets.has(place))
    or @rules.any(rule => is_covered_by(rule, path))
}

pub fn is_covered_by(rule: Files, path: Str) -> Bool {
  with_parents(path).any(place => rule.pattern.matches(place))
}

// A pattern with no slash goes by a file's own name, which a link to its folder doesn't change.
pub fn Protection.may_lead_to_reading(self, link: Str) -> Bool {
  @covers(link)
    or @rules.any(rule => rule.spelling.has('/') and rule.pattern.may_match_inside(link))
}

// For a/b/c, it returns a, a/b and a/b/c.
fn with_parents(path: Str) -> List<Str> {
  var places = List<Str>()
  for at, byte in path.bytes {
    if byte == '/' { places.push(path[..at]) }
  }

  places.push(path)
  places
}
