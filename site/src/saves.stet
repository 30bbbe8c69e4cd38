// What the browser keeps of the player's play. The backup copies just what this calls a save, and
// hears from here when one has changed, so a new kind of save needs only a new Folder.

// Each save in a folder has a key such as "go/12" or "fair/night".
pub table Folder | prefix: Str {
  go             | "go/"
  fair           | "fair/"
}

// The scores are in one of Stet's slots, which does its own reading and writing.
pub const scores_key = "scores"

pub var changes = 0

// Other pages at this site may have keys of their own.
pub fn is_save(key: Str) -> Bool {
  key == scores_key or Folder.all.any(folder => key.starts_with(folder.prefix))
}

pub fn read(folder: Folder, name: Str) -> Text? { Storage.get(:local, "{folder.prefix}{name}") }

// A text of none removes the save. Gives false if the browser refuses.
pub fn write(folder: Folder, name: Str, text: Str?) -> Bool {
  claim before Storage.set(_, key, _) { is_save(key) }

  note_change()
  Storage.set(:local, "{folder.prefix}{name}", text)
}

// Another tab's change is noted too, if this one takes it up, since that tab may have been closed.
pub fn note_change() { @changes += 1 }
