# Reviews

These have since been fixed: the first review's bugs 1 and 3, both of the second's, and README.md's
figure of 50,000 beetles. The other points still stand.

## 2027-01-09, of commit 844e238

I read the code and its claims, and drove the built page in Chromium. I tried double clicks, two
tabs, odd names, notes, dates and box sizes, pasted text that only resembles lots, and a worksheet
pasted twice. I also tried renaming, putting back, striking and reopening after a parcel had gone,
damaged backups, saved work that was cut short, a full disk, printing to PDF, 300 lots, and a lot of
9,999. Every lot and list that I read added up, and I broke no proved rule. I didn't try a real
spreadsheet or another browser.

Each case starts from the example loans. A bar stands for a tab.

### Bugs, worst first

**1. Agreeing to delete one lot can delete another museum's.**

1. In tab A, add a lot of 5 Elateridae to L-07.
2. In tab B, open L-07 and press "Delete lot 3". It asks, "Delete this lot of 5 Elateridae?"
3. In tab A, press Undo, and then add a lot of 70 Lucanidae to E-114.
4. In tab B, which still asks about the Elateridae, press Delete.

- *Right:* nothing is deleted, since the lot that she was asked about has gone.
- *Seen:* Kestrel Bay's 70 Lucanidae are deleted, with no message in tab B. Only tab B can undo it.

"Delete loan" does the same. Asked about Thornleigh's new loan N-1, it deleted Kestrel Bay's new loan
Z-9 and its lot.

**2. "Return all of these" freezes the page for four minutes on a large lot with catalog numbers.**

Add a lot of 9,999 Carabidae to L-07. Paste a worksheet with a row for each beetle, under 50 names and
each with its own note, as in `TUIC|L-07, lot 3|Carabidae|Agra xaaa||TUIC 0|1|`. Open the lot, and
press "Return all of these".

- *Right:* a few seconds. README.md allows a lot of this size, its screen opens in 6 s, and making the
  same change by a paste takes 4 s.
- *Seen:* 240 s, and then 178 s for Undo on that screen. The figures end up right. It takes 45 s for
  5,000 beetles, 12 s for 3,000 and 2 s for 1,000.

**3. A species that's typed with a capital gets a second total, if it has a subgenus or an accent.**

Paste these lots into L-07, return them all, and open Thornleigh's packing list.

    3 Carabus (Morphocarabus) Monilis
    4 Carabus (Morphocarabus) monilis
    5 Carabus Mülleri
    6 Carabus mülleri

- *Right:* two totals, of 7 and 11. README.md says that such a name is a genus and its species, as
  "agra Lucens" is *Agra lucens*, and that only what comes after them keeps its capitals.
- *Seen:* four totals, of 3, 4, 5 and 6. "Carabus Monilis" and "Carabus monilis" do make one.

### For the owner to decide

I saw each of these. They follow README.md or fall in a gap that it names, but could hurt.

- **A species can get a second holotype, with no warning.** Beside that of *Agra lucens*, one was
  accepted for "Agra lucens van Emden" and one for "Agra lucens sp nov". A paste also finds no fault
  with one for "Agra lucens sensu Erwin", "Agra lucens new species" or "Agra lucens lucens". "Agra
  Sp. 1" and "Agra sp. 1" can have one each. The other way round, "Agra black 1" and "Agra black 2" can't.
- **A holotype can be kept in one step.** In its Name dialog, choose "Not a type" and "Keeping", and
  press Apply. KBM 40217 is then kept, and nothing asks whether that was meant.
- **An old worksheet can name the wrong lot.** Add lots of 10 Carabidae from Peru, Chile and Kenya to
  L-07, and delete Peru's. A row that was written for Chile's, as lot 4, now names and packs Kenya's.
  The preview doesn't give the locality, so she can't tell. An old worksheet also takes back a later
  "Rename everywhere", though the preview does show that.
- **A loan can close without the museum being told.** Return and send L-07's lot 2, on a list that says
  52 remain on loan. Delete lot 1. The loan reads "Nothing owed", and there's no list to send. The
  question before deleting doesn't say that the museum was told of this lot.
- **Correcting a lot's name can lose names, or leave the mistake.** Correct L-07's lot 2 to Platyphora
  gemmata and back, and its 12 named beetles become Chrysomelidae. Pack a lot of 10 "Carabidea" and
  then correct it, and the list says "10 as Carabidea".
- **Other lines of an invoice pass for lots.** "12 March 2026" and `Total|65` are read as lots, and
  `1|Carabidae|48`, with its line number first, as one beetle. The dialog does show how it read them.
  "3 Agra Fabricius, 1801" becomes *Agra fabricius*.
- **The packing list's CSV doesn't mark a catalog number such as 007,** as the worksheet does to stop a
  spreadsheet from converting it.
- **A backup is offered for restoring when a name in it has been altered by hand,** though its lots
  then disagree with its filed list.

## 2027-01-09, a second review, of commit 55d720c

The code hasn't changed since the review above, so its three bugs are still open. I read the code and
drove the released page in Chromium, looking where that review hadn't.

I tried printouts with long text, with 300 species and in dark mode, six time zones and languages, the
keyboard, the browser's history with a dialog open, both searches, and control characters in notes. I
also tried 3,000 lots of one beetle, sending a list of 9,999 lines, filling the browser's storage, and
a failed save with a second tab open. The 109 tests that can run as JavaScript pass that way too. I saw
no wrong figure and broke no proved rule. I didn't try a real spreadsheet, another browser or paper.

Each case starts from the example loans. A bar stands for a tab.

### Bugs, worst first

**1. A lot with a long run of catalog numbers pushes its loan's figures off the printed list.**

Paste this lot into L-07, return it, and print Thornleigh's packing list. I printed to a Letter PDF.

    12 Elateridae, TUIC1000,TUIC1001,TUIC1002,TUIC1003,TUIC1004,TUIC1005,TUIC1006,TUIC1007,TUIC1008,TUIC1009,TUIC1010,TUIC1011

- *Right:* every lot's five figures are printed. They're the reconciliation that SPEC.md asks for, and
  nothing limits a lot's details.
- *Seen:* "Still held" is cut off for every lot of the loan, so the printed rows don't add up. Lot 1
  reads 52, 0, 0, 0. On the screen, the figures run off the sheet and under the address field.

With 20 beetles and 20 such numbers, the short form's printed table had no figures at all, nor headings
for them, so a reader of the printout gets no reconciliation.

**2. Once large saved work can't be read, the page can't save again, even from a good backup.**

This takes damage to what's saved, which I did by hand.

1. Paste five lots of 9,999 Carabidae into L-07, and keep a copy of the work as a backup. It's 3.3 MB,
   as are 15,000 beetles that were sent with catalog numbers.
2. Cut the last five characters off `beetle-loans` in the browser's local storage, and reload.
3. Restore the backup, as the page's notice says to, and reload.

- *Right:* the backup's 50,283 beetles are there, since they fitted before.
- *Seen:* the restore says that it couldn't be saved, and the reload brings back the example's 288.
  "Start afresh" can't be saved either, and nothing on the page discards the unreadable work. The same
  steps work with three such lots.

### For the owner to decide

I saw each of these. They follow README.md or are outside what it says, but could hurt.

- **Pressing Enter twice files a list that another tab has changed.** With "Mark as sent" open on Kestrel
  Bay's 30 specimens, return 9 more in another tab. The first Enter warns, and a second, a tenth of a
  second later, files 39. A double click or a held key stops at the warning.
- **There are more ways to a second holotype.** Beside that of *Agra lucens*, one was accepted for each
  of "A. lucens", "Carabidae: Agra lucens" and "Agra lucens. Erwin", with no warning.
- **There's room for under half of README.md's "some 50,000" beetles, once they're numbered and sent.**
  Sending them 5,000 at a time, saving failed on the parcel that made 25,000. The page does say so.
- **A printout of the Species screen doesn't say that it's been searched.** After a search for
  "paratype", it reads "Every beetle under its present name", and gives Kestrel Bay 7 borrowed, not 105.
  The desk does say when it's showing only some lots.
- **"Paste lots" doesn't show the details that it has read.** "48 Carabidae, 17 Buprestidae" is previewed
  as 48 Carabidae, and the 17 become its details. A quoted cell keeps its quoting, so
  `5|Elateridae|"Peru, 12°30'15""S"` is saved with all four quotation marks.
- **The desk's search misses some things that the page shows.** "Agra lucens holotype" and "E-114, lot 1"
  find no lot, though the Species screen's search finds "lucens holotype".
