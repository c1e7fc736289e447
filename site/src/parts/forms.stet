// Parts that several forms share.
import text_search
import widgets/combobox
import widgets/dialog
import widgets/toasts
import ../rules/refusal { Refusal }
import ../store
import ./labels { Name }

const most_suggestions = 8

// Suggests the names that are already in use, so that a species isn't totaled under two spellings.
pub view NameField(label: Str, edit name: Text, placeholder: Str = "", autofocus: Bool = false) {
  live known = store.ledger.names()
  live typed = @name.trim()

  // The list covers the buttons below it, so it only opens when it has something to add.
  live matches =
    @known.filter(it => not @typed.is_empty() and it != @typed and text_search.contains(it, @typed))

  <label>
    {label}
    <combobox.Combobox
      autofocus={autofocus}
      spellcheck="false"
      placeholder={placeholder}
      text={@name}
      options={@matches.first_items(most_suggestions)}
      no_options=""
      on.input={@name = value}
      on.pick={@name = value}
    >
      view row(option) { <span><Name name={option}/></span> }
    </combobox.Combobox>
  </label>
}

pub view Problem(text: Str) {
  if not text.is_empty() { <p class="alert danger" role="alert">{text}</p> }
}

// For a change that has no form in which to show why it was refused.
pub fn explain(refusal: Refusal) { toasts.show(refusal.explanation(), kind: :error) }

pub view Buttons(accept: Str, on.cancel) {
  <footer>
    <button type="button" on.click={on.cancel()}>"Cancel"</button>
    <button class="primary">{accept}</button>
  </footer>
}

// A stray click outside doesn't close it, since that would lose what's been typed.
pub view FormDialog(
  title: Str,
  accept: Str = "Save",
  edit problem: Text,
  on.accept,
  on.close,
  children: view(),
) {
  <dialog.AlertDialog role="dialog" aria-label={title} on.close={on.close()}>
    <form on.submit={on.accept()} on.input={@problem = ""}>
      <h2>{title}</h2>
      children()
      <Problem text={@problem}/>
      <Buttons accept={accept} on.cancel={on.close()}/>
    </form>
  </dialog.AlertDialog>
}
