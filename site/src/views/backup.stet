// Saving the register to a file and bringing it back, and what to do if the browser's copy fails.
import browser
import icons { Icon }
import json
import router
import uploads { FileButton }
import widgets/dialog
import ../rules/register { read_backup }
import ../store

fn download() {
  Files.download(File([json.encode(store.register)], "contracts-{store.today}.json"))
}

pub view BackupPanel() {
  var problem: Text? = none

  action restore(file: File) {
    skip if running

    @problem = none
    text = await Files.read_text(file)
    backup = read_backup(text else "") catch e {
      @problem = e.message
      return
    }

    detail = "It has {backup.agreements.size.with_noun("agreement", "agreements")}, and replaces everything that's here."
    if await dialog.confirm(
      "Restore this backup?",
      detail: detail,
      accept: "Restore it",
      is_destructive: true,
    ) {
      store.apply(:restore(backup), "Backup restored.")
    }
  }

  <div class="panel">
    <h2>"Backup"</h2>
    <p class="muted">
      "The register is kept only in this browser, and clearing its data erases it."
    </p>
    <div class="row">
      <button on.click={download()}><Icon name={icons.download}/>"Download a backup"</button>
      <FileButton accept=".json" multiple={false} on.files={for file in value { restore(file) }}>
        <Icon name={icons.upload}/>"Restore a backup"
      </FileButton>
    </div>
    if @problem is some(message) { <p class="alert danger" role="alert">{message}</p> }
  </div>
}

pub view StorageWarning() {
  task guard_unsaved {
    run while store.has_save_failed

    await router.ask_before_leaving(
      "Your changes aren't saved, and will go with this tab. Carry on?"
    )
  }

  if store.has_save_failed {
    <p class="alert danger" role="alert">
      "This browser couldn't save your changes. "
      <button class="link" on.click={download()}>"Download them before you leave"</button>
    </p>
  } else if store.is_unreadable {
    <p class="alert danger" role="alert">
      "Your saved register couldn't be read, so these are only examples. Restore a backup from the settings. "
      <button class="link" on.click={Files.download(File([store.saved_text()], "unreadable.json"))}>
        "Download what was saved"
      </button>
    </p>
  }
  if store.set_aside is some(text) { <SetAside text={text}/> }
}

view SetAside(text: Str) {
  action discard() {
    skip if running

    if await dialog.confirm(
      "Discard the earlier register?",
      detail: "This can't be undone.",
      accept: "Discard",
      is_destructive: true,
    ) {
      store.discard_set_aside()
    }
  }

  <p class="alert danger">
    "An earlier register couldn't be read, and has been set aside. "
    <button class="link" on.click={Files.download(File([text], "unreadable.json"))}>
      "Download the earlier register"
    </button>
    <button class="link" on.click={discard()}>"Discard it"</button>
  </p>
}
