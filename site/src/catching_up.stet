// The ways that the saves can get ahead of the page, and how it catches up with each.
import storage
import tab
import ./backup
import ./place
import ./play
import ./saves { Folder }
import ./travel

task recover_from_force_quit {
  if await backup.restore() { travel.open_again() }
}

live other_tabs = storage.watch(Folder.fair.prefix, on.outside_change: { _ = play.catch_up() })

// A tab that the browser has put to sleep hears nothing.
task catch_up_when_seen {
  run while tab.visible

  _ = play.catch_up()
}

// Back and Forward bring a page to life just as it was left, and its round may have moved on since.
task pick_up_go_on_return {
  loop {
    await Window.wait_for(["pagehide"])
    await Window.wait_for(["pageshow"])
    if place.name is :round(round) { travel.open_round(round) }
  }
}
