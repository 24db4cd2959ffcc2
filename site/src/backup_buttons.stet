// Saving every house to a file, and adding the houses from one.
import browser
import icons { Icon }
import uploads
import widgets/toasts
import ./houses
import ./rules/backup

pub view BackupButtons() {
  <uploads.FileButton
    class="ghost"
    accept=".json,application/json"
    multiple={false}
    on.files={for file in value { load(file) }}
  >
    <Icon name={icons.upload}/>"Load a backup"
  </uploads.FileButton>
  if not houses.all.is_empty() {
    <button
      class="ghost"
      on.click={Files.download(File([backup.encode(houses.all.values())], "floodline.json"))}
    >
      <Icon name={icons.download}/>"Save a backup"
    </button>
  }
}

action load(file: File) {
  queue if running

  text = await Files.read_text(file)
  found = backup.decode(text else "") else {
    toasts.show("That file isn't a Floodline backup, or it's damaged.", kind: :error)
    return
  }

  fresh = backup.houses_to_add(found, houses.all.values())
  for home in fresh { houses.add_loaded(home) }
  skipped = if fresh.size < found.size {
    ", and skipped {found.size - fresh.size} already here"
  } else {
    ""
  }

  toasts.show("Added {fresh.size.with_noun("house", "houses")}{skipped}.")
}
