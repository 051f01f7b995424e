// Saving the pool as a file, and opening such a file.
import browser
import uploads
import widgets/dialog
import widgets/toasts
import ../focus
import ../plan

pub view Backup(on.close) {
  var is_refused = false

  action open(file: File) {
    queue if running

    text = await Files.read_text(file)
    @is_refused = not plan.restore(text else "")
    if @is_refused { return }
    focus.put_down()
    toasts.show("The backup is open. Undo brings back what was here before.", kind: :success)
    await on.close()
  }

  <dialog.Dialog aria-label="Backup" on.close={on.close()}>
    <div class="stack">
      <h2>"Backup"</h2>
      <p>
        "The pool is kept only in this browser. Download it to keep it safe, or to pass the job to another parent. Opening a backup replaces what's here."
      </p>
      if @is_refused {
        <p class="alert danger" role="alert">"That file isn't a backup of a car pool."</p>
      }
      <div class="row">
        <button class="primary" on.click={download()}>"Download"</button>
        <uploads.FileButton
          accept=".json"
          multiple={false}
          on.files={for file in value { open(file) }}
        >
          "Open a backup"
        </uploads.FileButton>
        <button class="ghost end" on.click={on.close()}>"Close"</button>
      </div>
    </div>
  </dialog.Dialog>
}

fn download() {
  Files.download(File([plan.backup()], "car-pool-{plan.pool.monday}.json"))
}
