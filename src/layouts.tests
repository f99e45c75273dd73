// Drawn disks with symbolic and hard links, and drawn ways to spell the folders on them. A spelling
// is made by wandering about, so where it leads is known without resolving it.
import file_details
import io
import random { Rng }
import system

// `text` leads to the folder `end`, through the symbolic links at `links`. `exits` has each of
// those with the highest folder that the route is in from there until its next link.
pub data Route { text: Text, end: Text, links: List<Text> = [], exits: List<Exit> = [] }
pub data Exit { link: Text, behind: Text }

// A file's `original` is the first name that it had.
pub type Kind = folder | file(original: Text) | link(Route)

// `entries` has all that's in /here, by its real path.
pub data Layout {
  entries: Map<Text, Kind>,
  projects: List<Route> = [],
  marks: List<Route> = [],
  skipped: List<Route> = [],
}

// Some names begin with others, which a comparison of paths could mistake for nesting.
const names: List<Text> = ["a", "ab", "a.b", "b", "..b"]

// This keeps a route within the 40 links that Linux will follow.
const max_links = 20

pub fn is_within(inner: Str, outer: Str) -> Bool { "{inner}/".starts_with("{outer}/") }

// Whether the path lies in one of the folders, and isn't that folder itself.
pub fn is_below(path: Str, folders: [Route]) -> Bool {
  folders.any(folder => path.starts_with("{folder.end}/"))
}

pub fn Route.goes_below(self, folders: [Route]) -> Bool {
  (@links + [@end]).any(path => is_below(path, folders))
}

fn parent_of(path: Str) -> Str { path.cut_last('/').0 }

pub fn path_of(text: Str) -> Path { system.any_path(text) }

pub fn Layout.draw(seed: u32) -> Layout {
  var rng = random.new(Int(seed)), layout = Layout { entries: Map.of_pairs([("/here", :folder)]) }
  for round in 0..36 {
    parent = one_of(layout.folders(), edit rng)
    path = "{parent}/{one_of(names, edit rng)}"
    if layout.entries.has(path) { continue }
    originals = layout.entries.filter_map((_, kind) => if kind is :file(original) {
      some(original)
    } else {
      none
    })

    layout.entries[path] = match if round < 8 { 0 } else { rng.below(8) } {
      0..=2 => :folder
      3 => :file(path)
      4 => :file(rng.choice(originals) else path)
      else => :link(layout.wander(parent, rng.below(3), edit rng))
    }
  }

  for _ in 0..rng.between(1, 3) {
    layout.projects.push(layout.wander("/here", rng.below(3), edit rng))
  }

  // Half of the time, there's a project folder that holds all the others.
  if rng.below(2) == 0 {
    layout.projects.insert(rng.below(layout.projects.size + 1), Route { text: ".", end: "/here" })
  }

  for _ in 0..rng.between(1, 3) {
    layout.marks.push(layout.wander("/here", rng.below(4), edit rng))
  }

  layout
}

fn one_of(choices: [Text], edit rng: Rng) -> Text {
  rng.choice(choices) else panic("there's always a choice")
}

// Goes to any folder or link, and then takes some steps from there. Links are the likelier choice,
// so that routes often go through several.
pub fn Layout.wander(self, start: Str, steps: Int, edit rng: Rng) -> Route {
  to_the_top = if rng.below(4) == 0 { "/here/" } else { "../".repeat(start.count("/") - 1) }
  var route = Route { text: to_the_top, end: "/here" }
  for step in 0..=steps {
    var moves: List<Route> = [Route { text: ".", end: route.end }]
    if route.end != "/here" { moves.push(Route { text: "..", end: parent_of(route.end) }) }
    for path, kind in @entries {
      below = path.strip_prefix("{route.end}/") else continue
      if step > 0 and below.has('/') { continue }
      match kind {
        :folder => moves.push(Route { text: below, end: path })
        :file(_) => {}
        :link(target) => if route.links.size + target.links.size < max_links {
          exits = target.exits + [Exit { link: path, behind: target.end }]
          links = target.links + [path]
          moves.grow_by(3, Route { text: below, end: target.end, links, exits })
        }
      }
    }

    move = rng.choice(moves) else panic("it can always stay put")
    route.text += move.text + if rng.below(6) == 0 { "//" } else { "/" }
    route.end = move.end
    route.links += move.links
    route.exits += move.exits
    if edit route.exits.last() is some(exit) and is_within(exit.behind, move.end) {
      exit.behind = move.end
    }
  }

  if rng.below(3) > 0 { route.text = route.text.trim_suffix("/") }
  route
}

// Makes it one or two projects that don't hold everything, and names folders through their links.
pub fn Layout.name_through_links(edit self, edit rng: Rng) {
  tops = @folders().filter(folder => folder.count("/") == 2)
  @projects = rng.sample(tops, 2).map(top => Route { text: top, end: top })
  @marks = []

  // The folders beside each link can't be excluded as one, so they make for patterns.
  for top in tops {
    parent = "{top}/deps"
    @entries[parent] = :folder
    for name in ["a", "b", "deps"] { @entries["{parent}/{name}"] = :folder }
    @entries["{parent}/out"] = :link(@wander(parent, 0, edit rng))
  }

  routes = List
    .filled_by(30, _ => @wander("/here", rng.below(4), edit rng))
    .filter(route => route.links.any(link => @is_in_a_project(link)))
  for route in routes.first_items(rng.between(1, 3)) {
    if rng.below(3) == 0 { @projects.push(route) } else { @marks.push(route) }
  }
}

// More namesakes make for more patterns.
pub fn Layout.add_namesakes(edit self, edit rng: Rng) {
  for folder in @folders() {
    for name in rng.sample(["a", "b"], rng.below(3)) {
      _ = @entries.get_or_insert("{folder}/{name}", :folder)
    }
  }
}

// Drops the marks that would be refused for having nothing to do with the project folders.
pub fn Layout.drop_stray_marks(edit self) { @marks = @marks.filter(mark => not @is_stray(mark)) }

// Skips some folders that may be skipped, and drops the marks that would then be refused.
pub fn Layout.draw_skips(edit self, edit rng: Rng) {
  @skipped = List
    .filled_by(4, _ => @wander("/here", rng.below(2), edit rng))
    .filter(folder => is_below(folder.end, @projects))
  @marks = @marks.filter(mark => not @is_stray(mark) and not mark.goes_below(@skipped))
}

// Gives some files a name in a skipped folder, and another anywhere. Returns the first names.
pub fn Layout.link_into_skips(edit self, edit rng: Rng) -> List<Text> {
  var hidden = List<Text>()
  for at, folder in @skipped {
    path = "{folder.end}/f{at}"
    @entries[path] = :file(path)
    @entries["{rng.choice(@folders()) else panic("there's /here")}/g{at}"] = :file(path)
    hidden.push(path)
  }

  hidden
}

// Returns the part of a command line that names its projects, its marks and the folders to skip.
pub fn Layout.arguments(self) -> Text {
  words = @projects.map(project => project.text)
    + @marks.map(mark => "-e {mark.text}")
    + @skipped.map(folder => "--skip {folder.text}")
  words.join(" ")
}

// Makes it on the test's disk.
pub fn Layout.make(self) {
  for path, kind in @entries {
    match kind {
      :folder => io.make_folders(path_of(path))
      :file(original) if original == path => io.save(path_of(path), "")
      :file(original) => file_details.make_hard_link(path_of(original), path_of(path))
      :link(target) => file_details.make_symlink(path_of(target.text), path_of(path))
    }
  }
}

pub fn Layout.folders(self) -> List<Text> {
  @entries.keys().filter(path => @entries[path] is :folder)
}

// Returns its folders and files. A watch that's put on a link is on the link's target.
pub fn Layout.watchable(self) -> List<Text> {
  @entries.keys().filter(path => @entries[path] is not :link(_))
}

pub fn Layout.names_of(self, path: Str) -> List<Text> {
  if @entries[path] is not :file(_) { return [path] }
  @entries.keys().filter(other => @entries[other] == @entries[path])
}

pub fn Layout.is_in_a_project(self, path: Str) -> Bool {
  @projects.any(project => is_within(path, project.end))
}

pub fn Layout.is_essential(self, path: Str) -> Bool {
  @marks.any(mark => is_within(path, mark.end) or mark.links.has(path))
}

// Whether the mark has nothing to do with the project folders.
pub fn Layout.is_stray(self, mark: Route) -> Bool {
  not @is_in_a_project(mark.end)
    and not @projects.any(project => is_within(project.end, mark.end))
    and not mark.links.any(link => @is_in_a_project(link))
}

// Returns the folders that lie at the project's named links too, and at the named links in those.
pub fn Layout.behind_links(self, project: Str) -> List<Text> {
  exits = (@projects + @marks).flat_map(route => route.exits)
  var folders: List<Text> = [project]
  for _ in exits {
    for exit in exits {
      if folders.any(folder => is_within(exit.link, folder)) { folders.push_unique(exit.behind) }
    }
  }

  folders.split_off(1)
}

pub fn Layout.excludable(self) -> List<Text> {
  @folders().filter(folder => {
    @is_in_a_project(folder)
      and not @projects.any(
        project => (project.links + [project.end]).any(path => is_within(path, folder))
      )
      and not @entries.any((path, _) => is_within(path, folder) and @is_essential(path))
  })
}

// Returns the rows that should be proposed for a target of 0, given each watch's listed path.
pub fn Layout.all_exclusions(self, listed: [Text]) -> List<Text> {
  allowed = @excludable()
  allowed
    .filter(folder => allowed.count(other => is_within(folder, other)) == 1)
    .map(folder => "{listed.count(path => is_within(path, folder))}  {folder}")
    .filter(row => not row.starts_with("0 "))
}
