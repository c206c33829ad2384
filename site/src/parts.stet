// Small views that several screens use.
import widgets/dialog

// An input and its label. If what's typed is refused, Stet puts the reason after the label, inside
// the div.
pub view Field(label: Str, ...input) {<div><label>{label} <input .../></label></div>}

pub view TitledDialog(title: Str, subtitle: Str = "", on.close, children: view()) {
  <dialog.Dialog aria-label={title} on.close={on.close()}>
    <div class="stack">
      <hgroup>
        <h2>{title}</h2>
        if not subtitle.is_empty() { <p>{subtitle}</p> }
      </hgroup>
      children()
    </div>
  </dialog.Dialog>
}

// The end of a dialog's form.
pub view FormButtons(submit: Str, is_disabled: Bool = false, on.cancel) {
  <footer>
    <button class="primary" disabled={is_disabled}>{submit}</button>
    <button type="button" on.click={on.cancel()}>"Cancel"</button>
  </footer>
}

// The end of a form that takes something away.
pub view DangerButtons(submit: Str, on.cancel) {
  <footer>
    <button class="danger">{submit}</button>
    <button type="button" on.click={on.cancel()}>"Keep it"</button>
  </footer>
}

// One choice in a fieldset that has the class `choices`. `children` goes at its far end.
pub view RadioCard(label: Str, meaning: Str, is_checked: Bool, on.choose, children: view()) {
  <label>
    <input
      type="radio"
      name="choice"
      aria-label={label}
      checked={is_checked}
      on.change={on.choose()}
    />
    <span><strong>{label}</strong><small>{meaning}</small></span>
    children()
  </label>
}
