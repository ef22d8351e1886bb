import file_details
import system { FakeDisk }
import ./volume { volume_of }

// Each test in this file gets a new one.
with Fs, Disk, FileInfo, FileControl = FakeDisk.new()

test "a save that fails at the keys leaves no old keys, and no first page" {
  save(volume_of("easy 4"), "out")
  Fs.max_file_size = 50_000
  expect save(volume_of("easy 4 from 2000"), "out") fails io.Error { reason: :too_large, .. }
  expect not io.exists("out/page-008.svg") and not io.exists("out/page-001.svg")
}

// A volume's files, by name.
type Pages = Map<Text, List<u8>>

fn pages_by(count: Int, text: fn(Int) -> Text) -> Pages {
  var pages = Pages()
  for page in 1..=count {
    pages["page-{page.zero_pad(3)}.svg"] = text(page).into_bytes()
  }

  pages
}

fn pages_of(made: Volume) -> Pages { pages_by(made.page_count(), page => made.page(page)) }

// Some are nearly the names of pages, or of the hidden files that pages are first written to.
const my_files: List<Text> = [
  "notes.txt", "page-649.svg", ".page-001.svg.swp", ".page-002.svg.mine.saving~",
  ".notes.txt.5e8db904708434ff.saving~", ".page-003.svg.bak.5e8db904708434ff.saving~",
  ".page-649.svg.5e8db904708434ff.saving~",
]

// Puts my files and a longer volume than `easy 1` in the folder, and returns that volume's pages.
fn fill_folder() -> Pages {
  pages = pages_by(12, page => "old {page}")
  io.make_folders("out")
  for name, bytes in pages { io.save("out/{name}", bytes) }
  for name in my_files { io.save("out/{name}", "mine") }
  pages
}

// What the folder holds, apart from my files.
fn in_folder() -> Pages {
  var found = Pages()
  for path, bytes in Fs.files {
    if path.strip_prefix("out/") is some(name) and not my_files.has(name) { found[name] = bytes }
  }

  found
}

// My files are as they were, every page is of one volume, and all its pages are there if its first
// is.
fn is_safe(volumes: [Pages]) -> Bool {
  var found = in_folder()
  found.retain((name, _) => not name.starts_with("."))
  my_files.all(name => Fs.files.get("out/{name}") is some(bytes) and bytes == "mine".bytes)
    and volumes.any(pages => {
      found.all((name, bytes) => pages.get(name) == bytes)
        and (found == pages or not found.has("page-001.svg"))
    })
}

// A save makes fewer calls to the disk than this, and fewer changes.
const most_calls = 180
const most_changes = 60

test "whichever call to the disk fails, the folder is safe throughout, and the next save mends it" {
  made = volume_of("easy 1")
  volumes = [fill_folder(), pages_of(made)]
  calls = each(0..=most_calls)
  Fs.failing_calls = [calls]

  // This looks after every change, so it also sees whatever a kill could leave.
  always(
    () => is_safe(volumes),
    () => {
      save(made, "out")
      expect in_folder() == volumes[1]
    },
  ) catch _ {}

  if calls == most_calls { expect not Fs.failing_calls.is_empty() }
  Fs.failing_calls = []
  save(made, "out")
  expect in_folder() == volumes[1] and is_safe(volumes)
}

test "whenever the power is cut, the folder is safe, and the next save leaves only its own pages" {
  made = volume_of("easy 1")
  volumes = [fill_folder(), pages_of(made)]
  changes = each(0..=most_changes)
  Disk.power_loss_after = changes
  is_saved = {
    save(made, "out")
    true
  } catch _ {
    false
  }

  Disk.restart(each(0..3))
  expect is_safe(volumes)
  expect if is_saved { in_folder() == volumes[1] } else { changes < most_changes }

  save(made, "out")
  expect in_folder() == volumes[1] and is_safe(volumes)
}

type Oddity = link_to_file | link_to_folder | broken_link | empty_folder | full_folder | pipe

fn put_in_folder(name: Str, oddity: Oddity) {
  path: Path = "out/{name}"
  io.remove(path)
  match oddity {
    :link_to_file => file_details.make_symlink("notes.txt", path)
    :link_to_folder => file_details.make_symlink("..", path)
    :broken_link => file_details.make_symlink("nowhere", path)
    :empty_folder => io.make_folders(path)
    :full_folder => Fs.files["out/{name}/note.txt"] = concat(["mine"])
    :pipe => file_details.make_pipe(path, 0o600)
  }
}

test "the lowest page that isn't a plain file is named, and nothing is changed" {
  _ = fill_folder()
  page = each("001", "004", "008", "009", "020", "648")
  put_in_folder("page-648.svg", :broken_link)
  put_in_folder("page-{page}.svg", each(Oddity.all))
  (entries, files) = (io.list("out"), copy Fs.files)

  expect save(volume_of("easy 1"), "out") fails NotPlainFile { path: "out/page-{page}.svg" }
  expect io.list("out") == entries and Fs.files == files
}

test "whatever has another name is left alone" {
  name =
    each("page-000.svg", "page-650.svg", "page-20.svg", ".page-002.svg.5e8db904708434ff.saving~")
  _ = fill_folder()
  put_in_folder(name, each(Oddity.all))
  before = io.stat_no_follow("out/{name}")

  save(volume_of("easy 1"), "out")
  expect io.stat_no_follow("out/{name}") == before and io.read_text("out/notes.txt") == "mine"
}
