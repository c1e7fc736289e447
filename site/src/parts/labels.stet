// Small pieces of text that several screens show in the same way.
import locale
import time { Date }
import ../calendar
import ../rules/due { urgency }
import ../rules/lot { Lot }
import ../rules/names
import ../rules/specimen { Specimen, Status }
import ../rules/tally { add_up }

pub view Name(name: Str) {
  for i, piece in names.typeset(name) key i {
    if piece.is_italic { <i>{piece.text}</i> } else { {piece.text} }
  }
}

pub view TypeTag(status: Status) {
  if status != :ordinary {
    " " <span class="type-tag" class.red={status.is_primary}>{status.label}</span>
  }
}

pub view Determination(specimen: Specimen) {
  <Name name={specimen.name}/>
  <TypeTag status={specimen.status}/>
  if not specimen.note.is_empty() { " " <span class="note">{specimen.note}</span> }
}

pub view DueDate(day: Date) {
  <span class="due">
    "Due {locale.date(day)} "
    match urgency(day, calendar.today) {
      :overdue(days) => <span class="badge danger">"{days.with_noun("day", "days")} overdue"</span>
      :today => <span class="badge warning">"today"</span>
      :soon(days) => <span class="badge warning">"in {days.with_noun("day", "days")}"</span>
      :later(days) => <span class="badge">"in {days.with_noun("day", "days")}"</span>
    }
  </span>
}

// A loan that owes nothing is no longer due.
pub view LoanState(lots: [Lot], due: Date) {
  if lots.is_empty() or lots.any(lot => lot.is_open()) {
    <DueDate day={due}/>
  } else {
    <span class="badge success">"Nothing owed"</span>
  }
}

// The sum that always holds, with a bar that shows its parts to scale.
pub view Balance(lots: [Lot]) {
  borrowed = lots.sum(lot => lot.entry.borrowed)
  tally = add_up(lots.map(lot => lot.tally()))

  <div class="balance">
    <dl>
      <div><dt>"Borrowed"</dt><dd>{borrowed.with_commas()}</dd></div>
      <div class="sent"><dt>"Sent back"</dt><dd>{tally.sent.with_commas()}</dd></div>
      <div class="packed"><dt>"Packed"</dt><dd>{tally.packed.with_commas()}</dd></div>
      <div class="kept"><dt>"Kept"</dt><dd>{tally.kept.with_commas()}</dd></div>
      <div class="held"><dt>"On the desk"</dt><dd>{tally.held.with_commas()}</dd></div>
    </dl>
    <div class="bar" aria-hidden="true">
      <span class="sent" style.flex-grow={tally.sent}></span>
      <span class="packed" style.flex-grow={tally.packed}></span>
      <span class="kept" style.flex-grow={tally.kept}></span>
      <span class="held" style.flex-grow={tally.held}></span>
    </div>
  </div>
}

pub view Missing(thing: Str) {
  <title>"Not found · Beetle Loans"</title>
  <div class="empty">
    <h1>"There's no such {thing}"</h1>
    <a href="/">"Back to the desk"</a>
  </div>
}
