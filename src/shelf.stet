// The folder of players' basins, which has a file for each. Anyone may have put anything there.
import io
import ./design { Design }
import ./home
import ./plan

pub const max_title_size = 17

pub fn is_title(text: Str) -> Bool {
  1 <= text.size <= max_title_size
    and text.bytes.all(byte => byte is 'a'..='z' | 'A'..='Z' | '0'..='9' | '-' | ' ')
    and not text.starts_with(" ")
    and not text.ends_with(" ")
}

pub type Title = Text where is_title(it)

const ending = ".txt"

// A plan has under 200 bytes. This leaves room for blank lines, and keeps a huge file from freezing
// the game.
pub const max_file_kilobytes = 64

// A file that can't be read, such as one that's too large, is known by its size, time and identity.
pub type Contents = read(List<u8>) | unread(io.Stat)

// What a basin's file held at one moment, and how it spelled the title.
pub data Version { title: Text, contents: Contents }

// A player's basin has the title already.
pub data Taken { by: Version }

// `title` is a file's name without its ending, and may be no Title. `plan` is none if the file
// can't be read, or breaks a rule.
pub data Listed { title: Text, plan: Text? }

fn place() -> Path { "{home.folder()}/basins" }

// Unlike a path, a Folder follows no link and doesn't wait forever on a named pipe.
fn open() -> io.Folder? {
  some(io.Folder.open_to_read(place())) catch io.Error { reason: :missing, .. } { none }
}

fn titles_in(folder: io.Folder) -> List<Text> {
  folder.list_names()
    .filter_map(name => name.strip_suffix(ending).map(title => copy title))
    .sorted_by(title => (title.lower_ascii(), copy title))
}

fn bytes_in(folder: io.Folder, title: Str) -> List<u8> {
  folder.read("{title}{ending}", max_file_kilobytes * 1024)
}

fn read_in(folder: io.Folder, title: Str) -> Design { plan.read(bytes_in(folder, title)) }

// Returns the basins in the order of their titles, ignoring case.
pub fn list() -> List<Listed> {
  folder = open() else return []
  titles_in(folder)
    .map(title => Listed { title, plan: some(plan.write(read_in(folder, title))) catch _ { none } })
}

pub fn load(title: Title) -> Design { read_in(io.Folder.open_to_read(place()), title) }

fn version_in(folder: io.Folder, title: Str) -> Version? {
  contents = Contents.read(bytes_in(folder, title)) catch _ {
    Contents.unread(try folder.stat("{title}{ending}"))
  }

  Version { title, contents }
}

// Files that were copied in by hand may share a title, so this prefers one with the same spelling.
fn namesake_in(folder: io.Folder, title: Title) -> Version? {
  titles = titles_in(folder)
  if titles.has(title) { return version_in(folder, title) }
  version_in(folder, try titles.first_where(other => other.equals_no_case_ascii(title)))
}

// Returns what a basin with this title would replace.
pub fn namesake(title: Title) -> Version? { namesake_in(try open(), title) }

// `agreed` is what the player has agreed to replace. If anything else is in the way, this fails
// with Taken.
pub fn keep(title: Title, made: Design, agreed: Version?) {
  // The only file that it writes over is the one that was agreed, and has just been found to be as
  // it was then. `save_new` never replaces a file.
  claim before io.Folder.save(path: path) {
    agreed is some(version)
      and path == "{version.title}{ending}"
      and last version_in returned found
      and found == agreed
  }

  claim before version_in { io.Folder.lock returned _ }

  claim before io.Folder.rename { io.Folder.save returned _ }
  claim never uses files except [
    files.read,
    io.Folder.open_or_create,
    io.Folder.lock,
    io.Folder.save_new,
    io.Folder.save,
    io.Folder.rename,
  ]

  text = plan.write(made)
  if plan.read(text) != made { panic("the basin wouldn't come back as it was made") }
  name = "{title}{ending}"

  // A signal that ends the game doesn't stop a save that has begun.
  as_cleanup(() => {
    folder = io.Folder.open_or_create(place())

    // Without this, another window could keep a basin between the look and the save.
    _lock = folder.lock()
    existing = namesake_in(folder, title) else return folder.save_new(name, text)
    if agreed != existing { fail Taken { by: existing } }

    // In this order there's always just one file, and it has the old basin or the new one.
    folder.save("{existing.title}{ending}", text)
    if existing.title != title { folder.rename("{existing.title}{ending}", name) }
  })
}
