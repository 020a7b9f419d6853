// Follows a path through its symbolic links, one name at a time.
import file_details
import io
import system
import unicode

// No system follows this many, so only links that change meanwhile can reach it.
const max_depth = 100

// True if `path` leads to or through the name `entry`, so that it would lead somewhere else if that
// were replaced. Reaching the same file by another name doesn't count.
pub fn leads_through(path: Path, entry: Path) -> Bool {
  claim never uses files except [files.read]

  io.stat_no_follow(entry) is not none and route_leads_through("", path.display(), entry, 0)
}

// True if a name on `route`, or on the route of any link along it, is `entry`. A relative route
// begins at `start`, which is empty or ends in a slash. `depth` counts the links that led here.
fn route_leads_through(start: Str, route: Str, entry: Path, depth: Int) -> Bool {
  if depth > max_depth { fail io.error(entry, :invalid) }

  var folder: Text = if route.starts_with("/") { "/" } else { start }
  for name in route.split('/') {
    if name is "" | "." { continue }
    step = system.any_path("{folder}{name}")
    stat = io.stat_no_follow(step) else return false
    if is_same_entry(step, entry) { return true }
    if stat.kind is :link {
      target = system.decode_file_name(file_details.link_target(step))
      if route_leads_through(folder, target, entry, depth + 1) { return true }
    }

    folder.add("{name}/")
  }

  false
}

// True if both paths are the same name in the same folder. Two hard links are different entries,
// but two spellings on a disk that ignores case aren't.
fn is_same_entry(first: Path, second: Path) -> Bool {
  (first_folder, first_name) = folder_and_name(first)
  (second_folder, second_name) = folder_and_name(second)
  unicode.name_key(first_name) == unicode.name_key(second_name)
    and io.stat_no_follow(first) is some(first_stat)
    and io.stat_no_follow(second) is some(second_stat)
    and first_stat.is_same_file(second_stat)
    and io.is_same_file(first_folder, second_folder)
}

// Returns the folder that the path's last name is in, and that name.
fn folder_and_name(path: Path) -> (Path, Text) {
  match path.display().cut_last('/') {
    (folder, some(name)) => (system.any_path("{folder}/"), name)
    (name, none) => (".", name)
  }
}
