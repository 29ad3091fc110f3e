// Saved permits that couldn't be read. They may include approved work, so the notice stays until
// someone deletes them.
import browser
import widgets/dialog
import ../store
import ../unreadable

fn download() {
  if unreadable.saved_text() is some(text) {
    Files.download(File([text], "unreadable-permits.json"))
  }
}

action confirm_deleting() {
  skip if running

  question = "Delete the permits that couldn't be read?"
  is_sure = await dialog.confirm(question, accept: "Delete", is_destructive: true)
  if is_sure { unreadable.delete() }
}

pub view UnreadableNotice() {
  <div class="alert danger">
    <p>
      "The saved permits couldn't be read, so the page began again from the samples. "
      "Any approved work among them isn't being counted, and its locks aren't shown."
    </p>
    <div class="row screen-only">
      <button type="button" class="small" on.click={download()}>"Download them"</button>
      if not store.is_unreadable {
        <button type="button" class="small" on.click={confirm_deleting()}>"Delete them"</button>
      }
    </div>
  </div>
}
