// What --patterns should propose, worked out slowly from paths alone.
import ./layouts { Layout, is_below, is_within }

// `entries` has the folders in the projects, and the links there that something was named through,
// in the order of the walk. `watches` has the path of each, or "unresolved". `hidden` has the
// entries that lie in a skipped folder, and `in_doubt` the projects that hide an essential folder.
// `behind` has, for a project, the folders and named links outside it that are behind its links and
// have to stay, with those that are among `entries` first and in that order.
pub data Model {
  outermost: List<Text>,
  entries: List<Text>,
  excludable: List<Text>,
  watches: List<Text>,
  hidden: List<Text> = [],
  in_doubt: List<Text> = [],
  behind: Map<Text, List<Text>> = Map(),
}

// `listed` has each watch's path. The model sees the whole disk, so it spares what the walk can't
// see.
pub fn Model.of(layout: Layout, listed: [Text]) -> Model {
  ends = Set.of(layout.projects.map(project => project.end)).keys()
  outermost = ends.filter(end => ends.count(other => is_within(end, other)) == 1)
  in_walk_order = (
    layout.folders() + (layout.projects + layout.marks).flat_map(route => route.links)
  ).sorted_by(path => path.replace("/", " "))
  entries = outermost.flat_map(top => in_walk_order.filter(path => is_within(path, top)))
  var model = Model { outermost, entries, excludable: layout.excludable(), watches: listed }
  model.hidden = entries.filter(path => is_below(path, layout.skipped))

  named = (layout.projects + layout.marks).flat_map(route => route.links + [route.end])
  kept = (entries + in_walk_order.filter(path => not layout.is_in_a_project(path))).filter(
    path => layout.is_essential(path) or named.any(other => is_within(other, path))
  )
  unwalked = layout.folders().filter(folder => {
    layout.is_essential(folder)
      and (not layout.is_in_a_project(folder)
        or layout.skipped.any(other => is_within(folder, other.end)))
  })

  for top in outermost {
    targets = layout.behind_links(top)
    model.behind[top] = kept.filter(path => {
      not path.starts_with("{top}/") and targets.any(target => path.starts_with("{target}/"))
    })

    if unwalked.any(folder => (targets + [top]).any(above => is_within(folder, above))) {
      model.in_doubt.push(top)
    }
  }

  model
}

// `folders` are all that it matches.
data Line { text: Text, folders: List<Text> }

fn name_of(path: Str) -> Str {
  path.cut_last('/').1 else panic("each path begins with a slash")
}

fn Model.project_of(self, path: Str) -> Text {
  @outermost.first_where(project => is_within(path, project)) else panic("it's in a project")
}

// Returns what has the folder's name in its project.
fn Model.namesakes(self, folder: Str) -> List<Text> {
  project = @project_of(folder)
  var paths = @entries.filter(path => path.starts_with("{project}/"))
  if @behind.get(project) is some(others) { paths += others }
  paths.filter(path => name_of(path) == name_of(folder))
}

fn has_a_plain_name(folder: Str) -> Bool {
  allowed = "abcdefghijklmnopqrstuvwxyzABCDEFGHIJKLMNOPQRSTUVWXYZ0123456789._-"
  name_of(folder).bytes.all(byte => allowed.bytes.has(byte))
}

fn Model.candidates(self) -> List<Text> {
  @entries.filter(folder => {
    @watches.any(path => is_within(path, folder))
      and @excludable.filter(other => is_within(folder, other)) == [folder]
  })
}

// Returns the saving and the text of each line that's proposed.
pub fn Model.rows(self, target: Int) -> List<(Int, Text)> {
  candidates = @candidates()
  folders = candidates.map(folder => Line { text: folder, folders: [folder] })
  mixed = folders.map(line => {
    namesakes = @namesakes(line.text)
    if namesakes.count(path => candidates.has(path)) >= 2
        and has_a_plain_name(line.text)
        and not @in_doubt.has(@project_of(line.text))
        and namesakes.all(path => @excludable.has(path)) {
      Line { text: "{@project_of(line.text)}/**/{name_of(line.text)}/**", folders: namesakes }
    } else {
      copy line
    }
  })

  (plain, with_patterns) = (@choose(folders, target), @choose(mixed, target))
  if plain.size < with_patterns.size { plain } else { with_patterns }
}

// Returns the lines that follow the list, with a real path for what's behind a link.
pub fn Model.reasons(self, rows: [(Int, Text)]) -> List<Text> {
  listed = rows.map(((_, text)) => copy text)
  listed.filter_map(folder => {
    if folder.ends_with("/**") or not has_a_plain_name(folder) { return none }
    namesakes = @namesakes(folder)
    [first, _, ..] = listed.filter(other => namesakes.has(other)) else return none
    obstacle = try namesakes.first_where(
      path => @entries.has(path) and not @excludable.has(path) and not @hidden.has(path)
    )
    if folder == first {
      "No pattern for {name_of(folder)}: it would match {obstacle}."
    } else {
      none
    }
  })
}

fn Model.choose(self, lines: [Line], target: Int) -> List<(Int, Text)> {
  var left = copy @watches, rows = List<(Int, Text)>()
  while left.size > target {
    savings = lines.map(line => left.count(path => line.saves(path)))
    most = savings.max() else break
    if most == 0 { break }
    best = lines[savings.find(most) else panic("it's one of them")]
    rows.push((most, best.text))
    left.retain(path => not best.saves(path))
  }

  rows
}

fn Line.saves(self, path: Str) -> Bool { @folders.any(folder => is_within(path, folder)) }
