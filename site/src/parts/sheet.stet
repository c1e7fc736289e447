// A packing list, as it's printed and put in the parcel, or in its short form for the outside.
import ../rules/boxes { ShippingBox }
import ../rules/counting { Line }
import ../rules/ids { LotId }
import ../rules/packing { PackingList }
import ../rules/short_form { boxed_by_name, kept_by_name, shortened, species_by_name }
import ../rules/specimen { Specimen }
import ./beetles { Beetle, Undrawn, share_of_drawings }
import ./labels { Determination }
import ./reconciliation { Reconciliation }
import ./shapes { shape_for }

pub view Sheet(list: PackingList, dated: Str, is_short: Bool) {
  live titles = list.lot_titles()

  <article class="sheet" aria-label="Packing list">
    <header>
      <hgroup>
        <h2>
          "Packing list" if is_short { " " <small>"Short form"</small> }
        </h2>
        <p>"Return of borrowed specimens"</p>
      </hgroup>
      <p class="dated">{dated}</p>
    </header>
    <Addresses list={list}/>
    <p class="contents">{contents(list)}</p>
    if list.count() > 0 {
      <Species list={list} is_short={is_short}/>
      <section>
        <h3>"Boxes"</h3>
        for i, box in list.boxes key i {
          <BoxContents list={list} titles={@titles} box={box} number={i + 1} is_short={is_short}/>
        }
      </section>
    }
    if list.newly_kept() > 0 {
      <Kept list={list} titles={@titles} is_short={is_short}/>
    }
    <Reconciliation list={list} is_short={is_short}/>
    <footer>
      <p>"Dead, dried insects for scientific study. No commercial value."</p>
      <div class="signatures">
        <span>"Packed by"</span><span>"Received by"</span><span>"Date"</span>
      </div>
    </footer>
  </article>
}

pub fn contents(list: PackingList) -> Text {
  if list.count() == 0 { return "No specimens enclosed" }
  "{list.count().with_noun("specimen", "specimens")} in {list.boxes.size.with_noun("box", "boxes")}"
}

view Addresses(list: PackingList) {
  to = [list.museum.name, list.museum.curator, list.museum.address]

  <dl class="addresses">
    <div><dt>"To"</dt><dd>{to.filter(it => not it.is_blank()).join("\n")}</dd></div>
    <div><dt>"From"</dt><dd>{list.borrower}</dd></div>
  </dl>
}

view Species(list: PackingList, is_short: Bool) {
  lines = if is_short { species_by_name(list) } else { list.species }

  <section class="species">
    <h3>"Totals by species"</h3>
    <table>
      <thead><tr><th>"Name"</th><th class="number">"Specimens"</th></tr></thead>
      <tbody>
        for i, line in lines key i {
          <tr>
            <td><Determination specimen={line.item}/></td><td class="number">"{line.count}"</td>
          </tr>
        }
      </tbody>
      <tfoot><tr><th>"Total"</th><td class="number">"{list.count()}"</td></tr></tfoot>
    </table>
  </section>
}

view BoxContents(
  list: PackingList,
  titles: Map<LotId, Text>,
  box: ShippingBox,
  number: Int,
  is_short: Bool,
) {
  drawn = share_of_drawings(list.boxes.size)

  <div class="box" class.for-types={box.has_primary_types()}>
    <h4>
      "Box {number} of {list.boxes.size} "
      <small>
        if box.has_primary_types() {
          {box.count().with_noun("primary type", "primary types")}
        } else {
          {box.count().with_noun("specimen", "specimens")}
        }
      </small>
    </h4>
    <div class="pins screen-only">
      for i, beetle in box.beetles().first_items(drawn) key i {
        <Beetle
          specimen={if is_short { shortened(beetle.specimen) } else { beetle.specimen }}
          shape={shape_for(list.account(beetle.lot)?.entry.label else "")}
        />
      }
      <Undrawn count={box.count()} drawn={drawn}/>
    </div>
    <ul class="lines">
      if is_short {
        <ShortLines lines={boxed_by_name(box)}/>
      } else {
        for i, line in box.lines key i {
          <li>
            <b>"{line.count}"</b> " "
            <span><Determination specimen={line.item.specimen}/></span> " "
            <small>{titles[line.item.lot]}</small>
          </li>
        }
      }
    </ul>
  </div>
}

view Kept(list: PackingList, titles: Map<LotId, Text>, is_short: Bool) {
  <section class="retained">
    <h3>"Kept by permission"</h3>
    for id, terms in list.loans key id {
      accounts = list.accounts_of(id).filter(it => not it.newly_kept.is_empty())
      if accounts.is_empty() { continue }

      // Without their lots, nothing else would tell one loan's totals from the next's.
      if is_short { <h4>"Loan {terms.number}"</h4> }
      <ul class="lines">
        if is_short {
          <ShortLines lines={kept_by_name(list, id)}/>
        } else {
          for account in accounts key account.lot {
            for i, line in account.newly_kept key i {
              <li>
                <b>"{line.count}"</b> " "
                <span><Determination specimen={line.item}/></span> " "
                <small>{titles[account.lot]}</small>
              </li>
            }
          }
        }
      </ul>
      if not terms.permission.is_empty() { <p class="muted">"Permission: {terms.permission}"</p> }
    }
  </section>
}

view ShortLines(lines: [Line<Specimen>]) {
  for i, line in lines key i {
    <li><b>"{line.count}"</b> " " <span><Determination specimen={line.item}/></span></li>
  }
}
