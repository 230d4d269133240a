// It takes the place of a slot's own notice, which would stay up after the tab had caught up.
pub view SaveNotice() {
  var is_dismissed = false

  if not @is_dismissed {
    <div class="save-notice" role="alert">
      "Your changes couldn't be saved on this device."
      <button class="link" on.click={@is_dismissed = true}>"Dismiss"</button>
    </div>
  }
}
