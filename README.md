# Beetle Loan Packing List

This page is for a taxonomist who has borrowed beetles from several museums, and is ready to send some
back. You divide the borrowed lots under their new names, and mark which beetles go back and which you
keep. The page makes each museum a packing list, with totals by species, box counts and a reconciliation
against its paperwork. It also shows what remains on your desk, and when that's due.

## Running it

The page is written in Stet, whose pages are experimental, and it has only been tried in Chromium. It has
no server code, and saves your work in the browser.

    stet run --watch    # serves it at http://127.0.0.1:8080
    stet test           # runs the tests, some of them in Chromium
    stet prove          # proves the claims
    stet release        # writes the site to site/dist

A static host has to answer addresses such as `/lots/3` with index.html.

## From a borrowed lot to a printed list

Say that the Fen Museum has lent you 40 Dytiscidae, and 30 of them turn out to be a new species.

1. The first visit shows made-up loans. Press **Start with my own loans**, and then **Clear the desk**.
2. Press **Add a museum**. Give it the name `Fen Museum` and the short code `FEN`, and press **Save**.
3. Press **Add a loan**. Give it the number `F-7`, make it due on May 1, 2027, and press **Save**.
4. Type `40` under Count and `Dytiscidae` under Lent as. Press **Add lot**, and then click **Dytiscidae**.
5. Press **Name or divide** on the tray of Dytiscidae, fill in a row of this table, and press **Apply**.
   Do that for each row.

   | How many | Name | Type status | Where they go |
   |-|-|-|-|
   | 1 | Agabus palustris | Holotype | Going back |
   | 27 | Agabus palustris | Not a type | Going back |
   | 2 | Agabus palustris | Paratype | Keeping |

6. Click **Packing**. The list says "28 specimens in 3 boxes". The holotype has the first box to itself,
   the other two hold 24 and 3, and the 2 paratypes are under "Kept by permission". The reconciliation
   has this row, and ends, "10 specimens remain on loan, due May 1, 2027."

   | Lot, as lent | Borrowed | Returned earlier | Enclosed | Kept | Still held |
   |-|-|-|-|-|-|
   | 1. Dytiscidae | 40 | 0 | 28 | 2 | 10 |

7. Type your name and address beside the list, and press **Print**.
8. Once the parcel has gone, press **Mark as sent**, and then **Record shipment**. That files a copy of
   the list, and **Desk** shows "10 of 40" for the lot.

## What's proved, and what's only tested

A *primary type* is the unique reference for its species: a holotype, a lectotype or a neotype. A beetle
is *settled* once a sent list has returned it or reported it as kept. A *tray* is a lot's beetles that are
alike in every way, and the *ledger* is the whole record of museums, loans, lots and filed lists.

### Proved

- **Every lot adds up.** The beetles returned, kept and still held come to the number borrowed.
- **Renaming never changes an owner,** and no other change does.
- **A primary type is never marked as kept, and is always listed individually.** No marking, renaming or
  paste gives a species a second one.
- **A museum's list has just its own beetles,** each once, with the right totals and reconciliation.
- **What's filed is the list that was shown,** and a sent beetle isn't sent again unless you reopen it.
- **A pasted worksheet is applied whole, exactly as previewed, or not at all.**
- **A loan stays on the desk until all its beetles are settled.**

The rules below give these in full, with the others that are proved. Each of those is marked ✓.

### Only tested

No rule without that mark is proved, and those with it share three gaps.

- **The screens and forms are only tested.** The proofs cover the ledger and the lists that are worked out
  from it. They don't cover what's drawn or printed, the searches, the Species table's groups and
  subtotals, or that a form acts on the lot, list or preview that it showed.
- **Reading a name is only tested.** That's what tells its species, whether it has a qualifier and whether
  it's one word. A species that's written in two ways may be taken for two, as under Limits.
- **Undo, Redo, restoring a backup and clearing everything replace the whole ledger.** The new one meets
  the checks for loading, but the rules on what may change don't apply. So Undo can take back a shipment.

These jobs are only tested too: spelling names, setting them in italics and ordering them; numbering lots;
keeping codes and loan numbers unique; reading an invoice or a worksheet, and finding its faults; writing
both CSVs; finding today's date; and saving, backups, Undo and turning down damaged data.

Page tests compare what's shown with answers that were worked out by hand, as in the example above. They
also try mistakes, two tabs at once, a full disk, a phone's width and random clicks. They give each field
of a list 200 unbroken letters, and measure it at the widths of Letter, A4, a wide screen and a phone,
though they don't split it into pages. Other tests take random steps in both the ledger and a plain list
of beetles, and compare the two. Names, lines and cells are built from their parts, jumbled and disguised,
and have to be read as they were meant. No real spreadsheet program has been tried.

## The rules

### Museums, loans and lots

- ✓ Each of a lot's figures counts just the beetles that are in that place. The number borrowed only
  changes when that lot's paperwork is corrected.
- ✓ No change moves a lot to another museum or loan. A new loan goes under the museum that's given, and
  only correcting a museum changes its name or address.
- Two museums can't share a code, and two of a museum's loans can't share a number.
- Permission to keep is a note on the loan, which is printed with what's kept. It isn't enforced.
- ✓ A correction to a museum, a loan or a lot is refused if its paperwork has changed since it was shown.
  Correcting a lot leaves alone each beetle that differs in any way from its invoice.

**Paste lots** reads an invoice, with one lot to a line. A lone x, X or × between the count and the name
is dropped, so "48 x" has no name and is refused. A comma ends the name and begins the details, unless it's
in parentheses or the line is a spreadsheet's row. A row is refused if either of its first two cells is
blank, or if a cell has a line break or opens a quotation that it doesn't close, as a ditto mark does.

### Deleting, and lots' numbers

- ✓ A lot or a loan is only deleted after a yes, and if it's just as it was shown, with the same paperwork,
  lots and beetles. A museum has to be as it was shown too. Other changes don't count, so a lot can still
  be deleted if its loan has just been extended.
- If it has changed or gone, the page says that nothing was deleted. If an exact double has been added in
  its place, that's only noticed by a tab that heard that it went.
- ✓ Deleting a lot or a loan is only refused otherwise if a filed list has settled some of it, even if
  that's been put back. A lot takes no other lot with it, and a loan takes only its own.
- A lot that a sent list showed as held is *struck* when it's deleted. The other lots keep their numbers,
  and its own isn't used again, even if that parcel is reopened. When any other lot is deleted, those after
  it move up. The desk and a lot's screen show each lot's number.
- ✓ Deleting strikes a number just if the lot is found on a filed list, and each list carries its loans'
  struck numbers. Finding the lot there, and which number is struck, are only tested.
- Later reconciliations say, "Lot 1 has been struck from the record." Striking doesn't make a list to
  send, so if it closes the loan, no later list mentions it.

### The desk, and naming beetles

- ✓ The desk's loans are just those with a beetle that isn't settled, each once, in order of due date. The
  count of days until one is due is right, provided that today's date is.
- A lot stays on the desk in the same way. A packed beetle counts as returned on its list, but it's still
  due until it's sent.
- ✓ Picking some beetles to name or move changes just that many, in just that lot.
- ✓ **Rename everywhere,** on the Species screen, changes only names, and leaves no beetle under the old
  one, settled or not. It's only refused if it would give a primary type a name that it can't have.
- ✓ The Species screen's rows count each beetle once, under its own museum and its present name, with the
  right number in each place.
- That screen totals them by owner or by name. "By species" and the lists of names to choose from are
  alphabetical, with the unidentified mixed in.

### How names are spelled

These rules apply wherever a name is typed or pasted. A name that's been spelled comes out the same if
it's typed again, and spelling never changes a count or an owner.

- **Totals go by the whole name,** so one with a qualifier, a subgenus or an author has its own.
- **What can't be seen doesn't count.** Soft hyphens and other invisible characters are dropped, and thin
  spaces, ligatures, loose accents and hyphens that don't break become the plain ones.
- **A qualifier may come first:** cf., nr., aff., undet. or indet., in any capitals, with or without its
  period. It's written upright, in lower case, with the period, so "NR lebia" is nr. *Lebia*. A leading
  question mark is one too, and is written against the name, as in ?*Agra*.
- **What follows a qualifier is treated as it would be alone,** even if that's a second qualifier. The name
  is listed after the plain one, and ties go alphabetically, with the question mark first. A qualifier by
  itself is unidentified.
- **After a family or another group of genera, the rest keeps its capitals,** as in "Staphylinidae:
  Aleocharinae". A space, a colon or other punctuation can come between. The whole name is upright, and is
  listed with the unidentified. A group is Coleoptera, or a word that ends in -oidea, -idae, -inae or -ini.
- **Any other name is a genus and its species,** and what comes after them keeps its capitals. The species
  is in lower case and italics, so "carabus  Mülleri" is *Carabus mülleri*. One that runs into punctuation,
  as in "Agra lucens?", is left upright, and so is "near".
- **A one-word subgenus before a species is spelled like a genus,** and is upright. So "CARABUS
  (MORPHOCARABUS) MONILIS" is *Carabus* (Morphocarabus) *monilis*. There "s. str.", "sensu lato" and the
  like are in lower case. "Lebia (black)" and "Agra (Agridia) Sp. 1" have no species, and stay as typed.
- **An author is known by a comma and a year,** so "Agra Fabricius, 1801" and "Agra Erwin & Pogue, 1988"
  stay as typed.
- **Saved names and sent lists keep their text,** even if it's "Undet. carabidae". To mend such a name,
  change it in "Correct the paperwork", "Name or divide" or "Rename everywhere".

### Primary types

- ✓ A primary type is never marked as kept, and no name has two of them. Until it's sent, it can always be
  packed, or unmarked in case it was a mistake. An unmarked one can be kept, and so can a paratype.
- ✓ It's listed individually in every part of a packing list, in both forms. So it is in the Species
  screen's rows, and in the lines that are made for the desk and a lot's trays.
- ✓ No marking, renaming or paste gives a species a second primary type, in any museum, even if its first
  has been sent. Nor does any give one a name that begins with a qualifier or is of one word. Marking and
  renaming refuse no other name. These rules go by each beetle's present name.
- Names with the same genus and species are one species. A subgenus in parentheses doesn't count, nor does
  what follows the species. So "Agra (Agridia) lucens Erwin" is *Agra lucens*, and "Agra (Agridia)" is one
  word.
- A subspecies can have its own type. That's a word of only lower-case letters, straight after the species,
  as in "Agra lucens andina".
- A working name can have a type, and is compared whole. In place of a species it has an abbreviation, a
  code, a qualifier or a word such as "species", as in "Agra sp. 1", "Agra morpho1" and "Agra cf. lucens".
  A name that begins with a family or another group is one too.
- When two species turn out to be one, each holotype stays under the name that it bears, and you rename
  the other beetles in their lots.
- Saved types whose names would now be refused still load. They can be moved, annotated, sent, unmarked or
  given an allowed name, and only stand in the way of another type of their own species.

### Naming beetles in a spreadsheet

**Download worksheet,** on the desk, gives a CSV with a row for each tray that isn't settled, whatever the
search. Its headings are Museum (the code), Lot ("E-114, lot 1"), Lent as, Name, Type status, Note,
Specimens and Where. **Paste worksheet** takes that CSV's text, or rows that are copied from a spreadsheet.

- The first line has each of the eight headings once, in any order. Other columns and blank rows are
  ignored, though blank rows below the headings count as lines.
- Capitals and surrounding spaces don't matter in headings, Museum, Lot, Type status or Where, and a
  no-break space there counts as a space. If two codes or loan numbers differ only by one, a row goes to
  the one that it matches exactly.
- Quoted cells are read as spreadsheets write them. A line break or an unclosed quotation is a fault. So is
  any text beyond the last cell of the headings' line, as when a comma in CSV isn't in quotation marks.
- The worksheet puts an apostrophe before a cell that a spreadsheet would run or convert, such as "+ vial"
  or "007". Excel shows it, and pasting takes it off. No other is taken off, so "'98 trip" keeps its own.
- A lot's rows say what all of its unsettled beetles now are, and add up to exactly that many. Alike rows
  make one tray, and lots without rows don't change. Lent as has to be the lot's name on its paperwork,
  once both are spelled, since lots' numbers can move.
- A blank Name means as lent, a blank Type status is "Not a type", and a blank Where is "On the desk".
  Specimens is a whole number, 1 or more.
- Names are spelled as usual. But one keeps its text if, letter for letter, the lot was lent as that or
  any of its beetles has it, settled or not.
- A paste can mark new primary types, which are judged against each other too. Each unsettled one in a
  pasted lot needs a row with its present name and status, even if today's rules would refuse it, and only
  its Note and Where can change.
- The preview shows each lot that would change, with its trays before and after. If anything is wrong, it
  lists all the faults instead.
- ✓ A paste is applied whole, exactly as previewed, or not at all. The preview is worked out again, and the
  paste is refused if that has faults or is different. Its figures before and after count each beetle once.
  That it says what the text does, and that a paste with no faults is accepted, are only tested.
- ✓ A paste changes only the unsettled beetles of the lots in its preview. It changes no beetle's owner or
  lot, no number borrowed and no filed list, and it never renames or unmarks a primary type.
- If another tab changes one of its lots first, gives it a fault or makes it change one more lot, nothing
  is applied until you've been warned and shown the new preview.
- A paste is one step of Undo. Pasting it again, or pasting a fresh worksheet unedited, changes nothing.

### Packing lists

- ✓ A museum's boxes hold each of its beetles that's marked to go back, once, and nothing else. Each is
  under its own name and lot, and each species' total is right. No box is empty or overfull. Primary types
  get boxes of their own, and apart from that no spare box is used.
- Boxes are filled in order of name, to a size that's set for each museum.
- ✓ The reconciliation has one row for each lot of each open loan from that museum, and no others. A loan
  is open until all its beetles are settled, and a list has told of any that were put back. A row has its
  lot's own figures, names every beetle that's going back or is newly kept, and counts those that are no
  longer kept.
- Long text wraps anywhere on a list, even without spaces, and figures stay whole.
- The list's CSV doesn't have the lines about what's no longer kept and what's been struck.

**Short form,** beside Print on a museum's list or a filed one, is for the outside of the parcel. While
it's ticked, the screen and the printout say "Short form" by the heading.

- ✓ It comes to the same numbers as the full form, name by name, and a filed list's has the names that it
  was sent with. That goes for the totals, each box, what's kept from each loan and what's enclosed from
  each lot.
- ✓ Apart from its primary type, a name has one line in each of those, and no line has a note or a paratype
  label. So a holotype and six paratypes are "1 *Agra lucens* Holotype" and "6 *Agra lucens*".
- Names are in the usual order, and a drawn paratype loses its yellow label. The boxes and what's kept
  don't give lots, even for a primary type, so what's kept is headed by its loan's number.
- It's only a way to look at a list, and isn't saved or a step of Undo. It stays ticked from one list to
  the next in that tab, until it's unticked or reloaded. The CSV and what's filed are always the full list.

### Sending, and afterward

- ✓ Recording a shipment files the list that was shown, and settles just the beetles on it. It's only
  refused if there's nothing to report, or if the list has changed since it was shown.
- If another tab has changed it, you're warned and shown the new one. Later lists count the beetles that
  were sent as returned earlier.
- ✓ Only reopening its parcel withdraws a filed list, or lets a beetle be sent again. Otherwise a settled
  beetle can only be renamed, or put back if it was kept. It remembers the name that it was listed under.
- After such a renaming, filed lists and their CSVs have the old name, and the lot's screen shows both.
- ✓ Any number of the beetles that were reported as kept can be put back, on their lot's screen. Just that
  many go to the desk, where they're owed again, and each counts as no longer kept until a list is sent.
- That list says so under their lot: "2 reported as kept are no longer kept". Later lists don't repeat it,
  and by itself it doesn't make a list to send. One that's kept again is still counted there, and is
  reported anew. Reopening the parcel that reported them drops the line.
- ✓ A museum's latest parcel can be reopened after a yes, and no earlier one can. That withdraws its list,
  and the beetles that it settled are packed or kept as they were, under their present names. No other
  beetle moves, nor any that has been put back since.
- The latest is the one that was recorded last, whatever its date. The question gives the date and any
  tracking number that it would withdraw.

### Saving, backups and Undo

- Each change is saved in the browser, and Backup saves the work to a file. The page says so if a save
  fails.
- Undo goes back up to 100 changes, until the page is reloaded or another tab changes something. A stretch
  of typing in your address is one step.
- ✓ Clearing everything, restoring a backup and discarding unreadable work only happen after a yes.
- If saved work can't be read, Backup lets you download it or discard it, a piece at a time. It takes up
  room until then, and the notice of a failed save says so. Discarding takes only what was offered and
  can't be undone, and then what's on the page is saved at once.

Saved work or a backup is only loaded if it passes these checks. ✓ Every change keeps them true.

- Each lot adds up, and belongs to its loan's museum. No primary type is kept, and no two have exactly the
  same name.
- Each filed list adds up, row by row, and its boxes, species and rows come to the same number. No box is
  empty or overfull, each lot in a box has a row, and no primary type is kept or shares a line.
- Each settled beetle's shipment is on file, and went to that beetle's museum. Each filed row returned and
  reported just as many as its shipment has settled in that lot, counting any that have been put back.

## Limits

### Names and types

- **An author without a comma and a year may be taken for a species,** so "Agra Fabricius" becomes *Agra
  fabricius*. The same goes for "Agra (Agridia) Erwin" and "Agra Guérin-Méneville". A year without the
  comma might be a catalog number, and doesn't help.
- **A species that looks like an author or a code keeps its capitals,** and so can have a second total.
  That's one before a comma and a year, one of two letters, or one that has or runs into a digit, a period,
  an apostrophe or the like, as in "Agra CE" and "Adalia 10-Punctata". So does other text in place of a
  subgenus, as in "Agra (Agridia Chaudoir) lucens".
- **An author who begins in lower case looks like a subspecies.** So "Agra lucens van Emden" can have a
  primary type beside that of *Agra lucens*. Write "(van Emden)" or "Van Emden" to avoid that. "Agra lucens
  sp nov", "Agra lucens lucens", "A. lucens" and "Carabidae: Agra lucens" can each have one too.
- **A working name with a plain word looks like a species.** "Agra black 1" and "Agra black 2" can only
  have one primary type between them. Write "Agra sp. black 1" to avoid that.
- **A correction doesn't know which beetles you've named.** Any that have the invoice's name count as
  untouched. So if a lot's name is corrected to one that you've given, and then corrected again, those
  beetles lose it. Any that you've already packed keep the invoice's old name.

### Invoices and spreadsheets

- **A pasted year doesn't stay with its author.** "3 Agra Fabricius, 1801" is *Agra fabricius*, with 1801
  as its details, just as "48 Carabidae, 1998" is Carabidae.
- **Other lines of an invoice can pass for lots,** as "12 March 2026" does. The dialog shows the counts and
  names that it read, but not the details.
- **A spreadsheet may still alter a note,** as by taking "MAR12" for a date. A note that's wholly in
  quotation marks loses them if it's copied without a second pair. The preview shows either as a change.
  The packing list's CSV doesn't mark a number such as 007, as the worksheet does.
- **An old worksheet can name the wrong lot,** if another of the same name and size has moved up to its
  number.

### Size and saving

- **A lot has at most 9,999 beetles.** Chromium has room for about 20,000 in all, once each has a catalog
  number and has been sent, and for fewer with long notes. More fit while they're unnumbered and on the
  desk, but sending them then takes more room.
- **"Return all of these" is slow on thousands of trays,** and takes minutes for 9,999. A pasted worksheet
  makes the same change in seconds.
- **A browser that's killed may lose the last minute's changes.**
- **A tab whose save has failed can't save again if another tab has saved since,** even after discarding
  unreadable work, and trying may bring a copy of that back. Download a backup there, and reload it.
- **A backup that's been edited by hand still loads** if it passes the checks above. Nothing compares the
  names on a filed list with those in its lots, or "returned earlier" with the earlier lists.

## The code

The code is in site/src, and the tests are beside what they test. rules/ has the rules and their claims,
and knows nothing of the page.

| Where | What it does |
|-|-|
| rules/ledger.stet, ledger/ | The first has the ledger and what every change has to keep true. Its parts have the changes, by subject. |
| rules/paperwork, lot, specimen | These are what a ledger holds. |
| rules/names, qualifiers, epithets | These spell, read, order and typeset names. epithets.stet says where their ideas of a species differ. |
| rules/primary_types | This decides whether a name can have a new primary type. |
| rules/numbering | This works out lots' numbers, for the ledger and for a list. |
| rules/packing, boxes, short_form, filing | These make a packing list, and keep a filed one in agreement with the lots. |
| rules/totals, due | These work out the Species screen's totals and the desk's loans. |
| rules/invoice | This reads an invoice's pasted lots. |
| rules/worksheet/ | This has the worksheet's stages: writing, cells, reading, preview and applying. |
| rules/packing_csv, csv_style | These have a list's CSV, and what it shares with the worksheet. |
| store.stet, store/ | The first has each change that the page can make. Its parts keep the history and the unreadable work. |
| app.stet, screens/, forms/, parts/ | These draw the page. |
| steps.tests, old_backups.tests, rules/fixtures.tests | These have what the tests share. |

A spec function, or the model in rules/model.tests, may look like a copy of the code that it checks. Keep
them apart, so that one slip can't change both.

The page uses Stet's look, data table, dialogs, tabs, combobox, toasts, shortcuts, file button, icons and
undo. Four parts that might fit were left:

- **extra/data_table, on the packing list.** That's a document, whose rows have a fixed order and end in
  totals, so it has plain tables.
- **The data table's GroupedTable, on the Species screen.** It orders groups by their headings, which would
  put cf. *Agra* among the Cs. The screen uses its grouping, group rows and rows instead.
- **extra/diff_view, for a paste's preview.** It compares lines of text, and trays differ by their counts,
  so the preview is a data table with the changed trays first.
- **extra/sortable, for a lot's trays.** Their order means nothing, and usually only part of a tray moves.
