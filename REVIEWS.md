# Reviews

## 2027-01-09, of commit 844e238

I read the code and its claims, and drove the built page in Chromium. I tried double clicks, two
tabs, odd names, notes, dates and box sizes, pasted text that only resembles lots, and a worksheet
pasted twice. I also tried renaming, putting back, striking and reopening after a parcel had gone,
damaged backups, saved work that was cut short, a full disk, printing to PDF, 300 lots, and a lot of
9,999. Every lot and list that I read added up, and I broke no proved rule. I didn't try a real
spreadsheet or another browser.

Each case starts from the example loans. A bar stands for a tab.

### Bugs, worst first

**1. Agreeing to delete one lot can delete another museum's.**

1. In tab A, add a lot of 5 Elateridae to L-07.
2. In tab B, open L-07 and press "Delete lot 3". It asks, "Delete this lot of 5 Elateridae?"
3. In tab A, press Undo, and then add a lot of 70 Lucanidae to E-114.
4. In tab B, which still asks about the Elateridae, press Delete.

- *Right:* nothing is deleted, since the lot that she was asked about has gone.
- *Seen:* Kestrel Bay's 70 Lucanidae are deleted, with no message in tab B. Only tab B can undo it.

"Delete loan" does the same. Asked about Thornleigh's new loan N-1, it deleted Kestrel Bay's new loan
Z-9 and its lot.

**2. "Return all of these" freezes the page for four minutes on a large lot with catalog numbers.**

Add a lot of 9,999 Carabidae to L-07. Paste a worksheet with a row for each beetle, under 50 names and
each with its own note, as in `TUIC|L-07, lot 3|Carabidae|Agra xaaa||TUIC 0|1|`. Open the lot, and
press "Return all of these".

- *Right:* a few seconds. README.md allows a lot of this size, its screen opens in 6 s, and making the
  same change by a paste takes 4 s.
- *Seen:* 240 s, and then 178 s for Undo on that screen. The figures end up right. It takes 45 s for
  5,000 beetles, 12 s for 3,000 and 2 s for 1,000.

**3. A species that's typed with a capital gets a second total, if it has a subgenus or an accent.**

Paste these lots into L-07, return them all, and open Thornleigh's packing list.

    3 Carabus (Morphocarabus) Monilis
    4 Carabus (Morphocarabus) monilis
    5 Carabus Mülleri
    6 Carabus mülleri

- *Right:* two totals, of 7 and 11. README.md says that such a name is a genus and its species, as
  "agra Lucens" is *Agra lucens*, and that only what comes after them keeps its capitals.
- *Seen:* four totals, of 3, 4, 5 and 6. "Carabus Monilis" and "Carabus monilis" do make one.

### For the owner to decide

I saw each of these. They follow README.md or fall in a gap that it names, but could hurt.

- **A species can get a second holotype, with no warning.** Beside that of *Agra lucens*, one was
  accepted for "Agra lucens van Emden" and one for "Agra lucens sp nov". A paste also finds no fault
  with one for "Agra lucens sensu Erwin", "Agra lucens new species" or "Agra lucens lucens". "Agra
  Sp. 1" and "Agra sp. 1" can have one each. The other way round, "Agra black 1" and "Agra black 2" can't.
- **A holotype can be kept in one step.** In its Name dialog, choose "Not a type" and "Keeping", and
  press Apply. KBM 40217 is then kept, and nothing asks whether that was meant.
- **An old worksheet can name the wrong lot.** Add lots of 10 Carabidae from Peru, Chile and Kenya to
  L-07, and delete Peru's. A row that was written for Chile's, as lot 4, now names and packs Kenya's.
  The preview doesn't give the locality, so she can't tell. An old worksheet also takes back a later
  "Rename everywhere", though the preview does show that.
- **A loan can close without the museum being told.** Return and send L-07's lot 2, on a list that says
  52 remain on loan. Delete lot 1. The loan reads "Nothing owed", and there's no list to send. The
  question before deleting doesn't say that the museum was told of this lot.
- **Correcting a lot's name can lose names, or leave the mistake.** Correct L-07's lot 2 to Platyphora
  gemmata and back, and its 12 named beetles become Chrysomelidae. Pack a lot of 10 "Carabidea" and
  then correct it, and the list says "10 as Carabidea".
- **Other lines of an invoice pass for lots.** "12 March 2026" and `Total|65` are read as lots, and
  `1|Carabidae|48`, with its line number first, as one beetle. The dialog does show how it read them.
  "3 Agra Fabricius, 1801" becomes *Agra fabricius*.
- **The packing list's CSV doesn't mark a catalog number such as 007,** as the worksheet does to stop a
  spreadsheet from converting it.
- **A backup is offered for restoring when a name in it has been altered by hand,** though its lots
  then disagree with its filed list.
