# Reviews

## 2027-01-08, at 07a98d4

I ran the built server, by its calls and in Chromium, and found three bugs. None is in keeping a draft back.

These went right:
- Keeping back with an acceptance waiting, through an addendum and a kill. 60 races of keeping back against publishing, eight publishes at once, double clicks, and including a draft while the publish dialog was open.
- A bidder and a visitor making her calls and opening a draft's address. A visitor's open page was sent nothing until she published.
- The largest figures, 300 rows against 31 bidders (0.6 s), a bill with 110 sections, odd references, numbers and text, and a relay that deferred or refused 31 of 33 addresses.

### Bugs, worst first

Rows are on drawing A-201.

**1. Pasting cells with ditto marks loses rows or whole items, with no warning.** In "Paste items", paste these lines, with a tab for each `|`, and issue the bill:

    J42.2|Roofing|Coping|m|A-201|North wall|1|10
    ||||"|South wall|1|20
    ||||"|Link|1|40

- *Right:* three rows and 70.00 m, or a refusal that names the line. A `"` is the usual way to write "as above", and pasting already takes a bare one in `4" pipe`.
- *Seen:* the bill is issued at **50.00 m**. The south wall has gone, and the link's drawing is "South wall 1 20". A bidder who pastes those rows into a query sends 50.00 too.

With the marks under Section, an item goes:

    F10.1|Masonry|Brickwork|m|A-201|North wall|1|10
    F10.2|"|Blockwork|m|A-201|South wall|1|20
    F10.3|"|Coping|m|A-201|Link|1|40

The issued bill has no F10.3, and F10.2 is "Coping", at 40.00. Its public section is "Blockwork m A-201 South wall 1 20 F10.3", which is her private row (rule 5). I had no spreadsheet program, so I pasted the text as it's shown here.

**2. Removing a row and entering it again lets a bidder be told "Accepted" without grounds.** F10.1 has "North wall" and "South wall", each 1 × 10.00 × 3.00 (60.00). Ash asks for 66.00, with the north wall 12.00 long and the same south wall. Accepting is rightly refused. On the item's screen she removes the south wall, pastes the identical row back and saves, as she would to refresh her rows from a spreadsheet.

- *Right:* nothing has changed, so the south wall "Agrees", and accepting is still refused (rule 18).
- *Seen:* the south wall is listed twice, above the real +6.00: "They never measured this, Adopted, −30.00" and "You never measured this, Adopted, +30.00". Accepting goes through, and Ash reads **"Accepted"** with the bill still at 60.00. If she presses U on the first instead, her total becomes 90.00.

**3. On a draft, the review says that she never measured rows that she typed, and misses her double counts.** She drafts F30.1, in m, and types "North wall" 1 × 10.00 twice. Ash then reports "North wall" 1 × 10.00, and she files that under F30.1.

- *Right:* "You counted this twice", −10.00, and "Agrees". SPEC.md names a wall counted twice as what the review should find, and it does say just this once the draft has been published.
- *Seen:* "They never measured this", −10.00, and "You never measured this, Adopted", +10.00, with "No row" on her side. Both are false, and she had adopted nothing.
- With no double count, each row of hers that a report agrees with still shows that way. Its Undo **deletes the row that she typed,** without asking. A draft of "North wall" and "South wall", 10.00 each, went from 20.00 to 10.00.

### For the owner to decide

I tried each of these. The first four are gaps that README.md or NOTES.md names.

- **Should a bidder who was right ever have to be declined?** Ash asks for 63.00 and Birch for 57.00, and she adopts both rows, which cancel. If she publishes having accepted only Ash, accepting Birch is refused, though his row is now in her measurements.
- **Should a minus sign count in a place's name?** Her "Level -1 slab" and "Level 1 slab", against a bidder who missed the basement, get "You counted this twice". Adopting that would remove a real slab.
- **Should an acceptance wait for as long as its draft is kept back?** The bidder still saw "Waiting" after an addendum, and is told nothing unless she includes the draft or changes her decision.
- **Is 2 MB enough?** Publishing 18,000 new rows is refused with only "the request is too large", and keeping half of the drafts back gets round it. Issuing has the same limit, which README.md doesn't give: a bill of 4,000 items with 480-character descriptions can be pasted in parts, but not issued.
- **Should signing out clear her unsaved rows?** They stay in the browser's storage. The next person to sign in isn't shown them, but could read them there.
- **Should discarding a draft discard its unsaved rows too?** They come back in the form when she drafts that reference again, marked as typed earlier and not saved.
