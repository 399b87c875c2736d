// Guards the file that the maps are saved in. They're saved last, and replace whatever has their
// name. So a slip in typing it mustn't cost the whole run, or any other file.
import cli
import file_details
import io

pub type Refusal =
  | no_folder(io.Error)
  | lookup_failed(io.Error)
  | is_folder
  | wrong_ending
  | is_site
  | is_link

pub fn Refusal.message(self, maps: cli.File) -> Text {
  match self {
    :no_folder(e) => "can't open the maps' folder for {e.unquoted()}"
    :lookup_failed(e) => "{e}"
    :is_folder => "{maps} is a folder, and the maps need a file's name"
    :wrong_ending => "{maps}: the maps' name must end in .html or .htm"
    :is_site => "the maps would replace the site file"
    :is_link => "{maps} is a link, so the maps would replace a file with another name"
  }
}

// Returns why the maps can't have this name, or none if they can.
//
// Of several faults, the first is given, so the folder has to be checked before the ending. A name
// such as `out` or `tpm/maps` has the wrong ending too. But adding .html would put the maps beside
// the folder that was meant, or only lead to a second refusal.
pub fn refusal(maps: Path, site: Path) -> Refusal? {
  // The limits don't let the folder be looked up by its own name, but it can be opened as for a
  // save.
  file_details.with_parent(maps, (_, _) => {}) catch e { return :no_folder(e) }

  is_site = io.is_same_file(site, maps) catch e { return :lookup_failed(e) }
  found = file_details.metadata(maps, false) catch e { return :lookup_failed(e) }
  name = maps.encoded().lower_ascii()
  if found?.kind == :folder { return :is_folder }
  if not (name.ends_with(".html") or name.ends_with(".htm")) { return :wrong_ending }
  if is_site { return :is_site }
  if found?.kind == :link { return :is_link }

  none
}

// `io.save` would write through a link, which may appear at any time. A Folder follows none.
pub fn save_no_follow(path: Path, bytes: [u8]) {
  claim before file_details.with_parent(opened, _) { opened == path }
  claim before io.Folder.save(_, _, saved) { saved == bytes }
  claim if succeeds { io.Folder.save returned _ }

  file_details.with_parent(path, (folder, name) => folder.save(name, bytes))
}
