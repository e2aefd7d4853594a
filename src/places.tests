// Where the game keeps its files for the player in the tests, who has no XDG_DATA_HOME.
import system { FakeEnv }

pub const home_folder = "/home/ada"
pub const bests_file = "/home/ada/.local/share/paper-lily/bests.json"
pub const basins_folder = "/home/ada/.local/share/paper-lily/basins"

pub fn basin_file(title: Str) -> Text { "{basins_folder}/{title}.txt" }

pub fn home_env() -> FakeEnv { FakeEnv { vars: Map.of_pairs([("HOME", home_folder)]) } }
