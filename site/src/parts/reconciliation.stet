// The part of a packing list that a museum checks against its own invoices.
import locale
import unicode
import ../rules/ids { LotId }
import ../rules/packing { Account, PackingList }
import ../rules/paperwork { Terms }
import ../rules/short_form { enclosed_by_name }
import ../rules/tally { Tally, add_up }
import ./labels { Determination, Name }

pub view Reconciliation(list: PackingList, is_short: Bool) {
  live numbers = list.lot_numbers()

  for id, terms in list.loans key id {
    <LoanAccounts
      terms={terms}
      accounts={list.accounts_of(id)}
      numbers={@numbers}
      struck={list.struck_from(id)}
      is_short={is_short}
    />
  }
}

view LoanAccounts(
  terms: Terms,
  accounts: [Account],
  numbers: Map<LotId, Int>,
  struck: [Int],
  is_short: Bool,
) {
  total = add_up(accounts.map(it => it.tally))

  <section class="reconciliation">
    <h3>"Reconciliation of loan {terms.number}"</h3>
    <table>
      <thead>
        <tr>
          <th>"Lot, as lent"</th>
          for heading in ["Borrowed", "Returned earlier", "Enclosed", "Kept", "Still held"] {
            <th class="number">{heading}</th>
          }
        </tr>
      </thead>
      <tbody>
        for account in accounts key account.lot {
          <Row number={numbers[account.lot]} account={account} is_short={is_short}/>
        }
      </tbody>
      <tfoot>
        <tr>
          <th>"Total"</th>
          <Figures borrowed={accounts.sum(it => it.entry.borrowed)} tally={total}/>
        </tr>
      </tfoot>
    </table>
    for i, number in struck key i {
      <p class="struck">"Lot {number} has been struck from the record."</p>
    }
    <p class="outcome">
      if total.held == 0 {
        "Nothing is still held, so this closes the loan."
      } else {
        "{total.held.with_noun("specimen remains", "specimens remain")} on loan, due {locale.date(terms.due)}."
      }
    </p>
  </section>
}

view Row(number: Int, account: Account, is_short: Bool) {
  enclosed = if is_short { enclosed_by_name(account) } else { account.returned_as }

  <tr>
    <td>
      <span class="as-lent">"{number}. " <Name name={account.entry.label}/></span> " "
      <Details text={account.entry.details}/>
      for i, line in enclosed key i {
        <div class="returned-as">"{line.count} as " <Determination specimen={line.item}/></div>
      }
      if account.no_longer_kept > 0 {
        verb = if account.no_longer_kept == 1 { "is" } else { "are" }
        <div class="no-longer-kept">
          "{account.no_longer_kept} reported as kept {verb} no longer kept"
        </div>
      }
    </td>
    <Figures borrowed={account.entry.borrowed} tally={account.tally}/>
  </tr>
}

// A run of catalog numbers wraps at its commas, so that no number is cut in two.
view Details(text: Str) {
  <small class="muted">
    for i, part in text.split(',').list() key i {
      if i > 0 {
        ","
        // The comma in "1,800 m" is part of its figure.
        if not is_thousands(part) { <wbr/> }
      }
      <span>{part}</span>
    }
  </small>
}

fn is_thousands(text: Str) -> Bool {
  unicode.split_prefix_where(text, it => it.is_digit()).0.size == 3
}

view Figures(borrowed: Int, tally: Tally) {
  for i, count in [borrowed, tally.sent, tally.packed, tally.kept, tally.held] key i {
    <td class="number" class.muted={count == 0}>"{count}"</td>
  }
}
