// A browser holds its texts in memory for up to a minute, and loses them if it's killed. A file
// goes straight to the disk. So the player's saves are copied to a file, and put back from there.
import json { Json }
import ./saves { is_save }

// Each backup gets the next number, which is also saved among the texts. So if theirs is lower than
// the file's, they've gone back in time.
const file_key = "backup"
const number_key = "backup/number"

data Backup { number: Int = 0, saves: Map<Text, Text> = Map() }
Backup is Json { is_saved = true }

var number_at_opening = kept_number()

// This is none until the file has been read, so that it's never replaced by older saves.
var on_disk: Backup? = none

// One that's missing or damaged starts again.
fn kept_number() -> Int {
  number = Storage.get(:local, number_key)?.to_int() else 0
  if 0 <= number < Int.max_value() { number } else { 0 }
}

fn current() -> Backup {
  var texts = Map<Text, Text>()
  for key in Storage.keys(:local) {
    if is_save(key) and Storage.get(:local, key) is some(text) { texts[key] = text }
  }

  Backup { number: kept_number(), saves: texts }
}

// Puts back what a force quit took, and gives true if the page opened with older saves than those.
pub fn restore() -> Bool {
  found = match await Storage.get_file(file_key) {
    :found(file) => json.try_decode<Backup>(await Files.read_text(file) else "") else Backup {}
    :missing => Backup {}
    :failed(_) => return false
  }

  // Another tab may have got there first, and been played in since.
  if found.number > kept_number() { put_back(found) }
  @on_disk = found
  refresh()
  found.number > @number_at_opening
}

// It all goes back together, over anything that was pressed on the out-of-date picture meanwhile.
fn put_back(backup: Backup) {
  for key, _ in current().saves {
    if not backup.saves.has(key) { _ = Storage.set(:local, key, none) }
  }

  for key, text in backup.saves { _ = Storage.set(:local, key, text) }
  _ = Storage.set(:local, number_key, "{backup.number}")
}

// A task runs once the press is over, so the backup never has half of what one press saved.
task follow_saves {
  restart on saves.changes

  refresh()
}

action refresh() {
  queue if running

  var latest = current()
  if @on_disk is none or @on_disk == latest { return }

  // The file goes by the number that was saved, since a higher one would look like a force quit.
  _ = Storage.set(:local, number_key, "{latest.number + 1}")
  latest.number = kept_number()
  file = Files.from_bytes(file_key, "application/json", json.encode(latest).bytes)
  if await Storage.set_file(file_key, file) { @on_disk = latest }
}
