import icons { Icon }
import widgets/dialog

// A dialog, with a title and a button that closes it.
pub view Popup(title: Str, is_narrow: Bool = false, children: view(), on.close) {
  <dialog.Dialog class="popup" class.is-narrow={is_narrow} aria-label={title} on.close={on.close()}>
    <header>
      <h2>{title}</h2>
      <button class="ghost icon" aria-label="Close" on.click={on.close()}>
        <Icon name={icons.x}/>
      </button>
    </header>
    children()
  </dialog.Dialog>
}
