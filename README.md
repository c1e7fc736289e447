# Beetle Loan Packing List

A page for a taxonomist who has borrowed beetles from several museums, and is ready to send some
back. It totals them by owner and species, even after study has renamed them and split their lots.

It's written in Stet, whose pages are experimental. It has only been tried in Chromium.

    stet run --watch    # serves it at http://127.0.0.1:8080
    stet test           # runs the tests, some of them in Chromium
    stet prove          # proves the claims
    stet release        # writes the site to site/dist

There's no server code. A static host has to answer addresses such as `/lots/3` with index.html.

## Using it

The first visit shows made-up loans. "Start with my own loans" clears them.

1. **Loans.** Add each museum and its loans. Type or paste the lots from the invoice.
2. **Desk.** This lists what remains and when it's due. Open a lot, pick some of its beetles, give
   them a name or a type status, and say whether they stay, go back or are kept. A lot and its loan
   stay due, and on the desk, until a sent list has returned each beetle or reported it as kept.
   Many beetles can be named at once in a spreadsheet, as below.
3. **Packing.** Each museum has a list with totals by species, the contents of each box, what's kept,
   and a reconciliation with each loan. Print it, and mark it as sent. That files a copy, and the
   next list counts those beetles as returned earlier. If another tab changes the list while that
   dialog is open, nothing is filed until you've been warned and shown the new one. Long text wraps
   anywhere on a list, even without spaces, and figures stay whole.
4. **Species.** This totals every beetle by owner or by name, and can change a name in all the lots.

The work is saved in the browser, and Backup saves it to a file. Undo goes back up to 100 changes,
until the page is reloaded or another tab changes something. A form won't save over a museum, a loan
or a lot that another tab has changed since it was opened. A browser that's killed may lose the last
minute's changes.

If saved work can't be read, Backup lets you download it or discard it. It takes up room until it's
discarded, and the notice of a failed save says so. Discarding asks first and can't be undone, and
then what's on the page is saved at once. If there are several such pieces, Backup offers each in turn.

Deleting a lot or a loan asks first. If it has gone or changed by the time that you agree, nothing is
deleted, and the page says so. A change to its paperwork, its lots or their beetles counts, and a
change to anything else doesn't. So a lot can still be deleted if its loan has just been extended.

## The short form of a packing list

**Short form,** beside Print on a museum's list or a filed one, is for the outside of the parcel.
While it's ticked, the screen and the printout say "Short form" by the heading.

- **Beetles are totaled by their whole names,** in the usual order, without notes or paratype labels.
  That goes for the totals by species, each box, what's kept from each loan, and what's enclosed from
  each lot. The boxes and what's kept don't give lots.
- **A primary type still has its own line,** with its type status, since it's always listed
  individually. So a holotype and six paratypes are "1 *Agra lucens* Holotype" and "6 *Agra lucens*".
- **Both forms come to the same numbers,** in every box, in every reconciliation and in the whole parcel.
- **It's only a way to look at a list.** It isn't saved or a step of Undo, and a reload unticks it. The
  CSV and what's filed are always the full list.
- **A filed list's short form has the names that it was sent with,** however long ago that was.

## Naming beetles in a spreadsheet

**Download worksheet,** on the desk, gives a CSV with a row for each tray that isn't settled, whatever
the search. Its headings are Museum (the code), Lot ("E-114, lot 1"), Lent as, Name, Type status,
Note, Specimens and Where. The desk and a lot's screen show each lot's number.

**Paste worksheet** takes that CSV's text, or rows that are copied from a spreadsheet.

- **The first line has all eight headings,** in any order. Other columns and blank rows are ignored.
  Capitals and surrounding spaces don't matter in headings, Museum, Lot, Type status or Where, and a
  no-break space there counts as a space.
- **A row with text beyond the last cell of the headings' line is a fault,** as when a comma in CSV
  isn't in quotation marks. Blank cells there don't matter.
- **A lot's rows say what all of its unsettled beetles now are,** and add up to exactly that many.
  Alike rows make one tray, and lots without rows don't change. Lent as has to be the lot's name on
  its paperwork, once both are spelled, since lots' numbers can move.
- **A blank** Name means as lent, a blank Type status not a type, and a blank Where on the desk.
  Specimens is a whole number, 1 or more.
- **Names are spelled as usual,** but one that's already in that lot, letter for letter, keeps its text.
- **Quoted cells are read as spreadsheets write them.** One with a line break or an unclosed quotation
  is refused.
- **A paste can mark new primary types,** which are judged against each other and every museum's. It
  can't rename or unmark one. Each unsettled primary type in a pasted lot needs a row with its present
  name and status, even if today's rules would refuse it, and only its Note and Where can change.
- **The preview shows each lot that would change,** with its trays before and after. If anything is
  wrong, it lists all the faults instead, and nothing is applied.
- **A paste is applied whole, exactly as previewed, or not at all,** and is one step of Undo. If another
  tab changes one of its lots first, nothing is applied until you've been warned and shown the new
  preview. Pasting it again, or pasting a fresh worksheet unedited, changes nothing.
- **No paste changes** a beetle's owner or lot, a number borrowed, a settled beetle or a filed list.

## Which names can have a primary type

A species has one primary type, across all the museums, even once that's been sent. Totals still go
by the whole name.

- **Names with the same genus and species are one species.** A subgenus in parentheses doesn't count,
  nor does what follows the species, so "Agra (Agridia) lucens Erwin" is *Agra lucens*.
- **A subspecies can have its own type.** That's a word of only lower-case letters, straight after the
  species, as in "Agra lucens andina".
- **A working name can have a type, and is compared whole.** In place of a species it has an
  abbreviation, a code, a qualifier or a word such as "species", as in "Agra sp. 1", "Agra morpho1"
  and "Agra cf. lucens". A name that begins with a family or another group is one too.
- **A type can't be given a name of one word, or one that begins with a qualifier,** by marking or by
  renaming. "Agra (Agridia)" counts as one word.
- **Saved types that break these rules still load.** They can be moved, annotated, sent, unmarked or
  given an allowed name, and only stand in the way of another type of their own species.

## After a parcel has gone

- **"Rename everywhere" reaches beetles that have been sent,** or reported as kept. Totals and the
  rules for types go by the present name. Filed lists and their CSVs keep the old one, and the lot's
  screen shows both. Reopening gives beetles back under their present names.
- **A kept beetle can go back after all.** On its lot's screen, any number of those reported as kept
  can be put back on the desk. They're then like any held beetle, and their loan is owed.
- **The museum's next list says so,** under that lot: "2 reported as kept are no longer kept". Later
  lists don't repeat that, and by itself it doesn't make a list to send. One that's kept again is
  still counted there, and is reported anew. Reopening the parcel that reported them leaves them
  where they now are, and drops that line.
- **A lot that a sent list showed as held can be deleted.** The other lots keep their numbers, and its
  number isn't used again. Later reconciliations of its loan say, "Lot 1 has been struck from the
  record." When any other lot is deleted, those after it move up.
- **Reopening a parcel asks first,** and gives the date and any tracking number that it would
  withdraw.

## How names are spelled

These rules apply wherever a name is typed or pasted. A name that's been spelled comes out the same
if it's typed again, and spelling never changes a count or an owner.

- **What can't be seen doesn't count.** Soft hyphens and other invisible characters are dropped, and
  thin spaces, ligatures, loose accents and hyphens that don't break become the plain ones.
- **A qualifier may come first:** cf., nr., aff., undet. or indet., in any capitals, with or without
  its period. It's written upright, in lower case, with the period, so "NR lebia" is nr. *Lebia*. A
  leading question mark is one too, and is written against the name, as in ?*Agra*.
- **What follows a qualifier** is spelled, set in italics and counted as identified or not just as it
  would be alone, even if that's a second qualifier. A qualifier by itself is unidentified.
- **A qualified name has its own total.** It's listed where it would be without the qualifier, after
  the plain name. Ties go alphabetically, with the question mark first.
- **After a family or another group of genera,** the rest keeps the capitals that were typed, as in
  "Staphylinidae: Aleocharinae". A space, a colon or other punctuation can come between. The whole
  name is upright, and is listed with the unidentified. A group is Coleoptera, or a word that ends
  in -oidea, -idae, -inae or -ini.
- **Any other name is a genus and its species,** so "agra  Lucens" is *Agra lucens*. What comes after
  them keeps its capitals, and a name with its author is a different name from one without.
- **A species is in lower case and italics,** even if it has an accent or follows a subgenus. So
  "Carabus Mülleri" is *Carabus mülleri*. One that runs into punctuation, as in "Agra lucens?", is
  left upright. A name with a subgenus has its own total.
- **A one-word subgenus before a species is spelled like a genus,** and is upright. So "CARABUS
  (MORPHOCARABUS) MONILIS" is *Carabus* (Morphocarabus) *monilis*. There "s. str.", "sensu lato" and
  the like are in lower case. "Lebia (black)" and "Agra (Agridia) Sp. 1" have no species, and stay as typed.

Nothing can tell "Agra Fabricius" from "Agra Lucens", so an author without a year may be taken for a
species, and the first becomes *Agra fabricius*. The same goes for "Agra (Agridia) Erwin" and "Agra
Guérin-Méneville". With a comma and its year, "Agra Fabricius, 1801" stays as typed, and so does "Agra
Erwin & Pogue, 1988". Without the comma, the year might be a catalog number, and doesn't help.

In a pasted line, a lone x, X or × between the count and the name is dropped, so "48 x" has no name
and is refused. A comma there ends the name and begins the details, unless it's in parentheses or the
line is a spreadsheet's row. A row is refused if either of its first two cells is blank, or if a cell
has a line break or opens a quotation that it doesn't close, as a ditto mark does.

Saved names and sent lists keep their text, even if it's "Undet. carabidae". To mend such a name,
change it in "Correct the paperwork", "Name or divide" or "Rename everywhere".

## The rules, and what's proved

A *primary type* is the unique reference for its species: a holotype, a lectotype or a neotype. A
beetle is *settled* once a sent list has returned it or reported it as kept. The *ledger* is the whole
record of museums, loans, lots and filed lists.

The rules below are proved, except where they say otherwise. They share three gaps.

- **The screens and forms are only tested.** The proofs cover the ledger and the lists that are worked
  out from it. They don't cover what's drawn or printed, or that a form acts on the lot, list or
  preview that it showed.
- **Reading a name is only tested.** That's what tells its species, whether it has a qualifier, and
  whether it's one word. A species that's written in two ways may be taken for two, as under Limits.
- **Undo, Redo, restoring a backup and clearing everything replace the whole ledger.** The new one meets
  the checks in the next section, but the rules on what may change don't apply. So Undo can take back
  a shipment.

### Lots and owners

- **Every lot adds up.** Those returned (sent or packed), kept and still held come to the number
  borrowed, and each figure counts just the beetles that are in that place. The number borrowed only
  changes when that lot's paperwork is corrected.
- **Renaming never changes an owner.** No change moves a lot to another museum or loan. A new loan goes
  under the museum that's given, and only correcting a museum changes its name or address.
- **Picking some beetles changes just that many,** in just that lot.
- **Renaming everywhere changes only names, and leaves no beetle under the old one.** A settled beetle
  also remembers the name that it was listed under. Renaming is only refused if it would give a primary
  type a name that it can't have.
- **A correction is refused if the paperwork has changed since it was shown.** That goes for a museum, a
  loan and a lot. Correcting a lot leaves alone each beetle that differs in any way from its invoice.
- **Deleting a lot takes no other lot with it,** and deleting a loan takes only its own.
- **A lot or a loan is only deleted after a yes, and if it's just as it was shown,** with the same
  paperwork, lots and beetles. It's only refused otherwise if a sent list has settled some of it. A
  museum has to be as it was shown too. Noticing that a lot or a loan has gone, when an exact double has
  since been added in its place, is only tested, and needs the tab to have heard that it went.
- **Deleting a lot strikes a number if the lot is found on a filed list,** and not otherwise. Each list
  carries its loans' struck numbers. Finding the lot there, which number is struck, and that the other
  lots keep theirs are only tested.

### Primary types

- **A primary type is never marked as kept,** and no name has two of them. A type status can be taken
  off, though, and then that beetle can be kept like any other.
- **No marking, renaming or paste gives a species a second primary type,** even if its first has been
  sent. Nor does any give one a name that's qualified or of one word. Marking and renaming refuse no
  other name, and a type can always be packed or unmarked until it's sent.
- **No paste renames or unmarks a primary type.**
- **A primary type is listed individually** in every part of a packing list, in both its forms. So it is
  in the Species screen's rows, and in the lines that are made for the desk and a lot's trays.

### Pasting a worksheet

- **A paste is applied whole, exactly as previewed, or not at all.** The preview is worked out again
  each time, and the paste is refused if that has faults or is different. Its figures before and after
  count each beetle once.
- **A paste changes only the unsettled beetles of the lots in its preview.** It changes no owner, number
  borrowed or filed list.

That the preview says what the pasted text does is only tested. So are finding its faults, and that a
paste with none is accepted.

### Lists and totals

- **A museum's boxes hold each of its beetles that's marked to go back, once, and nothing else.**
  Each is under its own name and lot, and each species' total is right. No box is empty or overfull.
  Primary types get boxes of their own, and apart from that no spare box is used.
- **The reconciliation has one row for each lot of each open loan** from that museum, and no others. A
  loan is open until all its beetles are settled, and a list has told of any that were put back. A row
  has its lot's own figures, names every beetle that's going back or is newly kept, and counts those
  that are no longer kept.
- **A list's short form comes to the same numbers as its full form,** name by name, on a filed list too.
  That goes for the totals, each box, what's kept from each loan and what's enclosed from each lot.
  Apart from its primary type, a name has one line in each, and no line has a note or a paratype label.
  That ticking the box changes nothing that's saved, filed or downloaded is only tested.
- **The Species screen's rows count each beetle once,** under its own museum and its present name,
  with the right number in each place.
- **The desk's loans are just those with a beetle that isn't settled,** each once, in order of due
  date. The count of days until one is due is right, provided that today's date is.

### Sending, and afterward

- **What's filed is the list that was shown.** Recording a shipment settles just the beetles on that
  list. It's only refused if there's nothing to report, or the list has changed since it was shown.
- **A sent beetle isn't sent again,** unless its parcel is reopened. No other change alters a filed list
  or deletes a settled beetle's lot. A settled beetle can only be renamed, or put back if it was kept.
- **Putting back moves just that many beetles to the desk,** and each counts as no longer kept until a
  list is sent. It's only refused for beetles that aren't in the lot as reported kept.
- **Reopening a parcel withdraws its list, and gives back the beetles that it settled.** They're packed
  or kept as they were, under their present names. No other beetle moves, nor any that has been put
  back since. It works for a museum's latest parcel, and for no earlier one.
- **Reopening a parcel, clearing everything, restoring a backup and discarding unreadable work only
  happen after a yes.** That discarding takes only what was offered, and then saves, is only tested.

## What's checked as it's loaded

Saved work or a backup is only loaded if all of this holds. Every change is proved to keep it true.

- Each lot adds up, and belongs to its loan's museum. No primary type is kept, and no two have exactly
  the same name.
- Each filed list adds up, row by row, and its boxes, species and rows come to the same number. No
  box is empty or overfull, each lot in a box has a row, and no primary type is kept or shares a
  line.
- Each settled beetle's shipment is on file, and went to that beetle's museum. Each filed row
  returned and reported just as many as its shipment has settled in that lot, counting any that have
  been put back.

## What's only tested

No proof covers what the screens draw, or what their forms pass to the rules. That includes the
desk's search, and the Species table's grouping and subtotals. Page tests read back the figures,
lists and counts of drawn beetles, and compare them with answers worked out by hand. They also try
mistakes, two tabs at once, a tab that hasn't yet heard of another's change, a full disk, a phone's
width and random clicks. Another test takes random steps in both the ledger and a plain list of
beetles, pastes among them, and compares the lists in both forms, the totals, the CSV and the desk. One
more does so for lots' numbers.

That a list shows every figure, whatever text it holds, is only tested. Each of its fields is given
200 unbroken letters, in both forms, filed or not, and it's measured at the widths of Letter and A4
paper, a wide screen and a phone. Those tests don't split it into pages.

The worksheet is only tested, and so is that pasting a fresh one, or the same text again, changes
nothing. Those tests use names, notes and codes that a CSV or spelling might take for something else.
No real spreadsheet program has been tried.

Also only tested: the CSV, the order of lines and the numbering of lots, today's date, that a code or
a loan number isn't used twice, saving, backups and Undo, and that damaged data is turned down.

How names are spelled, set in italics and put in order is only tested too, and so are pasted lots.
Those tests build names and lines from their parts, and check that they're read as they were meant.
Others spell jumbled text twice, and expect the second time to change nothing, or disguise a name
with capitals or with characters that can't be seen, and expect the same spelling. Which names are
one species is tested with names that are built in the same way.

## Where the brief was silent

- A packed beetle counts as returned on its packing list, but its loan stays due until it's sent.
- A lot can't be deleted while a filed list reports any of it as kept, even if that's been put back.
- A struck number stays struck if the parcel that showed its lot is reopened. Striking a lot doesn't
  make a list to send, so if that closes the loan, no later list mentions it.
- The lines about what's no longer kept and what's been struck aren't in the CSV.
- When two species turn out to be one, each holotype stays under the name that it bears, and the other
  beetles are renamed in their lots.
- "By species" and the lists of names to choose from are alphabetical, with the unidentified mixed in.
- A type status can be taken off again, since it may be a mistake. Paratypes can be kept.
- Permission to keep is a note on the loan, which is printed with what's kept. It isn't enforced.
- Boxes are filled in order of name, to a size that's set for each museum.
- Only a museum's latest parcel can be reopened.
- In a paste, a heading that's used twice is a fault. Blank rows count as lines, unless they're above
  the headings. "Not a type" means the same as a blank Type status.
- A name is already in a lot if any of its beetles has it, settled or not, or if it was lent as that.
- The worksheet puts an apostrophe before a cell that a spreadsheet would run or convert, such as
  "+ vial" or "007". Excel shows it, and pasting takes it off again. No other apostrophe is taken
  off, so "'98 trip" keeps its own.
- If two museums' codes or two loans' numbers differ only by a no-break space, a pasted row goes to the
  one that it matches exactly.
- A paste also warns if another tab's change gives it a fault, or makes it change one more lot.
- "Short form" stays ticked from one list to the next, in that tab, until it's unticked or reloaded.
- In the short form, a primary type loses its note and its lot like any other beetle, and a drawn
  paratype loses its yellow label. What's kept is headed by its loan's number, which went with the lots.
- A lot has at most 9,999 beetles. Chromium has room for about 20,000 in all, once each has a catalog
  number and has been sent, and for fewer with long notes. More fit while they're unnumbered and on the
  desk, but sending them then takes more room. The page says so if a save fails.

## Limits

- **An author who begins in lower case looks like a subspecies.** So "Agra lucens van Emden" can have
  a primary type beside that of *Agra lucens*. Write "(van Emden)" or "Van Emden" to avoid that.
- **A working name with a plain word looks like a species.** "Agra black 1" and "Agra black 2" can
  only have one primary type between them. Write "Agra sp. black 1" to avoid that.
- **A species that looks like an author or a code keeps its capitals,** and so can have a second total.
  That's one before a comma and a year, one of two letters, or one that has or runs into a digit, a
  period, an apostrophe or the like, as in "Agra CE" and "Adalia 10-Punctata". So does other text in
  place of a subgenus, as in "Agra (Agridia Chaudoir) lucens".
- **A pasted year doesn't stay with its author.** "3 Agra Fabricius, 1801" is *Agra fabricius*, with
  1801 as its details, just as "48 Carabidae, 1998" is Carabidae.
- **A correction doesn't know which beetles she has named.** Any that have the invoice's name count
  as untouched. So if a lot's name is corrected to one that she has given, and then corrected again,
  those beetles lose it.
- **A spreadsheet may still alter a note,** as by taking "MAR12" for a date. A note that's wholly in
  quotation marks loses them if it's copied without a second pair. The preview shows either as a change.
- **A tab whose save has failed can't save again if another tab has saved since,** even after discarding
  unreadable work, and trying may bring a copy of that back. Download a backup there, and reload it.
- **A backup that's been edited by hand still loads** if it passes the checks above. Nothing compares
  the names on a filed list with those in its lots, or "returned earlier" with the earlier lists.

## The code

In site/src, rules/ has the rules and their claims, and knows nothing of the page. store.stet saves
each change and keeps the history. screens/, forms/ and parts/ draw it. Tests are beside their code.

It uses Stet's look, data table, dialogs, tabs, combobox, toasts, shortcuts, file button, icons and
undo. Four parts that might fit were left:

- **extra/data_table, on the packing list.** That's a document, whose rows have a fixed order and end
  in totals, so it has plain tables.
- **The data table's GroupedTable, on the Species screen.** It orders groups by their headings, which
  would put cf. *Agra* among the Cs. The screen uses its grouping, group rows and rows instead.
- **extra/diff_view, for a paste's preview.** It compares lines of text, and trays differ by their
  counts, so the preview is a data table with the changed trays first.
- **extra/sortable, for a lot's trays.** Their order means nothing, and usually only part of a tray moves.
