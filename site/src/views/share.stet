// The link to a ready course.
import browser
import widgets/dialog { Dialog }
import ../rules/link
import ../rules/shelf { Draft }

pub view Share(draft: Draft, on.close) {
  var address = "{window.location.origin}{window.location.pathname}#{link.write(draft)}"
  var notice = ""

  fn copy_link() {
    @notice = if await Clipboard.write(@address) {
      "Copied."
    } else {
      "This browser wouldn't copy it, so copy it by hand."
    }
  }

  <Dialog class="errand" aria-label="Share this course" on.close={on.close()}>
    <h2>"Share “{draft.name}”"</h2>
    <label>
      "Link"
      <input
        id="link"
        readonly
        value={@address}
        on.focus={document.element("input#link").select()}
      />
    </label>
    <p>"It holds the whole course as it is now, without your best."</p>
    <div class="row">
      <button class="primary" autofocus on.click={await copy_link()}>"Copy the link"</button>
      <button on.click={on.close()}>"Close"</button>
      <span role="status">{@notice}</span>
    </div>
  </Dialog>
}
