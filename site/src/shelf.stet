// The finished pages that the browser keeps. Each is a file of its own, so tabs can't undo each
// other's pages, and no page takes room from the records, which are kept as text.
import storage
import ./folios { folios, own_numeral }
import ./manuscript { Manuscript, read_manuscript }

const prefix = "page/"

const numerals: List<Text> = folios.map(folio => folio.numeral) + [own_numeral]

// The pages that could be read, by numeral.
pub var pages = Map<Text, Manuscript>()

live other_tabs = storage.watch(prefix, on.outside_change: read_again(numerals))

task read_at_first { read_again(numerals) }

fn key_of(numeral: Str) -> Text { prefix + numeral }

// It's a port so that a test can have room for the records, and none for a page.
pub port Shelf {
  put(key: Str, contents: [u8]) keeps within forever -> kept | refused
}

pub data BrowserShelf {}

pub BrowserShelf is Shelf {
  fn put(self, key: Str, contents: [u8]) -> Shelf.put {
    file = Files.from_bytes("page", "application/octet-stream", contents)
    if await Storage.set_file(key, file) { :kept } else { :refused }
  }
}

// Returns false if the browser wouldn't keep it.
pub fn keep(page: Manuscript) -> Bool {
  is_kept = await Shelf.put(key_of(page.numeral), page.packed()) is :kept
  if is_kept { read_again([page.numeral]) }
  is_kept
}

// They're shown all at once, so that the list doesn't grow a row at a time.
action read_again(wanted: List<Text>) {
  queue if running

  var found = List<Manuscript>()
  for numeral in wanted {
    if await read_page(numeral) is some(page) { found.push(page) }
  }

  @pages.retain((numeral, _) => not wanted.has(numeral))
  for page in take found { @pages[page.numeral] = page }
}

fn read_page(numeral: Str) -> Manuscript? {
  :found(file) = await Storage.get_file(key_of(numeral)) else return none
  read_manuscript(try await Files.read_bytes(file), numeral)
}
