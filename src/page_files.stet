// Keeps a volume's pages in a folder.
import file_trees
import io
import ./paging
import ./volume { Volume }

pub data NotPlainFile { path: Text }

NotPlainFile is Shown {
  fn text(self) -> LogLine { "{@path}: it has a page's name, but isn't a plain file" }
}

// Fails if it's already plain that `save` would. It changes nothing, and doesn't wait for its turn.
pub fn check(path: Path) {
  folder = io.Folder.open_to_read(path) catch io.Error { reason: :missing, .. } { return }
  _ = own_files(folder)
}

// The first page is removed before any other and saved after them all, so it marks a whole volume.
// Each stage is on the disk before the next begins, since a power cut could reorder them.
pub fn save(made: Volume, path: Path) {
  claim before io.Folder.remove(_) { io.Folder.lock returned _ }
  claim before io.Folder.save(_) { io.Folder.lock returned _ }
  claim never uses files except [
    files.read,
    io.Folder.open_or_create,
    io.Folder.lock,
    io.Folder.remove,
    io.Folder.sync,
    io.Folder.save,
  ]

  folder = io.Folder.open_or_create(path)
  _turn = folder.lock()  // It's held until this returns, or the run dies.
  old_files = own_files(folder)

  folder.remove(file_name(1))
  for name in old_files { folder.remove(name, durable: false) }
  folder.sync()

  for page in 2..=made.page_count() { folder.save(file_name(page), made.page(page)) }
  folder.save(file_name(1), made.page(1))
}

// The files that earlier runs have left. It fails at the lowest page that isn't a plain file, which
// can't be left to be printed, and isn't ours to remove.
fn own_files(folder: io.Folder) -> List<Text> {
  var names = List<Text>()
  for entry in folder.list() {
    if entry.stat.kind is :file {
      if is_page(entry.name) or is_unfinished_page(entry.name) { names.push(entry.name) }
    } else if is_page(entry.name) {
      fail NotPlainFile { path: folder.name_of(entry.name) }
    }
  }

  names
}

fn file_name(page: Int) -> Text { "page-{page.zero_pad(3)}.svg" }

fn is_page(name: Str) -> Bool {
  page = name.trim_prefix("page-").trim_suffix(".svg").parse_digits(10) else return false
  1 <= page <= paging.most_pages and name == file_name(page)
}

// A page is first written to a hidden file, such as .page-057.svg.5e8db904708434ff.saving~, which
// stays if the run is killed.
fn is_unfinished_page(name: Str) -> Bool {
  ["", stem, extension, _, _] = name.split('.').list() else return false
  is_page("{stem}.{extension}") and file_trees.is_unfinished(name)
}
