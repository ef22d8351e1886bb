// Keeps a volume's pages in a folder.
import io
import ./paging
import ./volume { Volume }

pub fn save(made: Volume, folder: Path) {
  io.make_folders(folder)
  for page in 1..=made.page_count() { io.save("{folder}/{file_name(page)}", made.page(page)) }

  for entry in io.list(folder) {
    if entry.stat.kind is :file and is_left_over(entry.name, made.page_count()) {
      io.remove("{folder}/{entry.name}")
    }
  }
}

fn file_name(page: Int) -> Text { "page-{page.zero_pad(3)}.svg" }

// Whether only a longer volume than this one has a page of that name.
fn is_left_over(name: Str, page_count: Int) -> Bool {
  any page in page_count + 1..=paging.most_pages { name == file_name(page) }
}
