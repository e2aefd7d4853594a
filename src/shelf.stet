// The folder of players' basins, which has a file for each. Anyone may have put anything there.
import io
import ./design { Design }
import ./home
import ./sheet

pub const max_title_size = 17

pub fn is_title(text: Str) -> Bool {
  1 <= text.size <= max_title_size
    and text.bytes.all(byte => byte is 'a'..='z' | 'A'..='Z' | '0'..='9' | '-' | ' ')
    and not text.starts_with(" ")
    and not text.ends_with(" ")
}

pub type Title = Text where is_title(it)

const ending = ".txt"

// A plan has under 200 bytes. This leaves room for blank lines, and keeps a huge file from freezing
// the game.
pub const max_file_kilobytes = 64

// A player's basin has the title already, and this is how it spells it.
pub data Taken { title: Text }

// `title` is a file's name without its ending, and may be no Title. `plan` is none if the file
// can't be read, or breaks a rule.
pub data Listed { title: Text, plan: Text? }

fn place() -> Path { "{home.folder()}/basins" }

// Unlike a path, a Folder follows no link and doesn't wait forever on a named pipe.
fn open() -> io.Folder? {
  some(io.Folder.open_to_read(place())) catch io.Error { reason: :missing, .. } { none }
}

fn titles_in(folder: io.Folder) -> List<Text> {
  folder.list_names()
    .filter_map(name => name.strip_suffix(ending).map(title => copy title))
    .sorted_by(title => (title.lower_ascii(), copy title))
}

fn read_in(folder: io.Folder, title: Str) -> Design {
  sheet.read(folder.read("{title}{ending}", max_file_kilobytes * 1024))
}

// Returns the basins in the order of their titles, ignoring case.
pub fn list() -> List<Listed> {
  folder = open() else return []
  titles_in(folder).map(title => Listed {
    title,
    plan: some(sheet.write(read_in(folder, title))) catch _ { none },
  })
}

pub fn load(title: Title) -> Design { read_in(io.Folder.open_to_read(place()), title) }

// Files that were copied in by hand may share a title, so this prefers one with the same spelling.
fn namesake_in(folder: io.Folder, title: Title) -> Text? {
  titles = titles_in(folder)
  if titles.has(title) { return title }
  titles.first_where(other => other.equals_no_case_ascii(title))
}

// Returns the title of the basin that one with this title would replace.
pub fn namesake(title: Title) -> Text? { namesake_in(try open(), title) }

// `agreed` is the title of the basin that the player has agreed to replace. If there's another in
// the way, this fails with Taken.
pub fn keep(title: Title, made: Design, agreed: Text?) {
  // The only file that it writes over is the one that was agreed. `save_new` never replaces a file.
  claim before io.Folder.save(path: path) {
    agreed is some(existing) and path == "{existing}{ending}"
  }

  claim before io.Folder.rename { io.Folder.save returned _ }
  claim never uses files except [
    files.read,
    io.Folder.open_or_create,
    io.Folder.lock,
    io.Folder.save_new,
    io.Folder.save,
    io.Folder.rename,
  ]

  plan = sheet.write(made)
  if sheet.read(plan) != made { panic("the basin wouldn't come back as it was made") }
  name = "{title}{ending}"

  // A signal that ends the game doesn't stop a save that has begun.
  as_cleanup(() => {
    folder = io.Folder.open_or_create(place())

    // Without this, two windows could each find the title free, and keep it in different cases.
    _lock = folder.lock()
    existing = namesake_in(folder, title) else return folder.save_new(name, plan)
    if agreed != existing { fail Taken { title: existing } }

    // In this order there's always just one file, and it has the old basin or the new one.
    folder.save("{existing}{ending}", plan)
    if existing != title { folder.rename("{existing}{ending}", name) }
  })
}
