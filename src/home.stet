// The one folder that the game keeps its files in.
import settings

pub fn folder() -> Path {
  settings.path("XDG_DATA_HOME/paper-lily")
    else settings.path("HOME/.local/share/paper-lily")
    else fail settings.invalid("HOME", "it isn't set")
}
