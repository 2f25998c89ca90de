# Reviews

All five bugs below have been fixed. The owner wants no change for the ten questions, and README.md or NOTES.md gives each limit.

## 2027-01-08, at 07a98d4

I ran the built server, by its calls and in Chromium, and found three bugs. None is in keeping a draft back.

These went right:
- Keeping back with an acceptance waiting, through an addendum and a kill. 60 races of keeping back against publishing, eight publishes at once, double clicks, and including a draft while the publish dialog was open.
- A bidder and a visitor making her calls and opening a draft's address. A visitor's open page was sent nothing until she published.
- The largest figures, 300 rows against 31 bidders (0.6 s), a bill with 110 sections, odd references, numbers and text, and a relay that deferred or refused 31 of 33 addresses.

### Bugs, worst first

Rows are on drawing A-201.

**1. Pasting cells with ditto marks loses rows or whole items, with no warning.** In "Paste items", paste these lines, with a tab for each `|`, and issue the bill:

    J42.2|Roofing|Coping|m|A-201|North wall|1|10
    ||||"|South wall|1|20
    ||||"|Link|1|40

- *Right:* three rows and 70.00 m, or a refusal that names the line. A `"` is the usual way to write "as above", and pasting already takes a bare one in `4" pipe`.
- *Seen:* the bill is issued at **50.00 m**. The south wall has gone, and the link's drawing is "South wall 1 20". A bidder who pastes those rows into a query sends 50.00 too.

With the marks under Section, an item goes:

    F10.1|Masonry|Brickwork|m|A-201|North wall|1|10
    F10.2|"|Blockwork|m|A-201|South wall|1|20
    F10.3|"|Coping|m|A-201|Link|1|40

The issued bill has no F10.3, and F10.2 is "Coping", at 40.00. Its public section is "Blockwork m A-201 South wall 1 20 F10.3", which is her private row (rule 5). I had no spreadsheet program, so I pasted the text as it's shown here.

**2. Removing a row and entering it again lets a bidder be told "Accepted" without grounds.** F10.1 has "North wall" and "South wall", each 1 × 10.00 × 3.00 (60.00). Ash asks for 66.00, with the north wall 12.00 long and the same south wall. Accepting is rightly refused. On the item's screen she removes the south wall, pastes the identical row back and saves, as she would to refresh her rows from a spreadsheet.

- *Right:* nothing has changed, so the south wall "Agrees", and accepting is still refused (rule 18).
- *Seen:* the south wall is listed twice, above the real +6.00: "They never measured this, Adopted, −30.00" and "You never measured this, Adopted, +30.00". Accepting goes through, and Ash reads **"Accepted"** with the bill still at 60.00. If she presses U on the first instead, her total becomes 90.00.

**3. On a draft, the review says that she never measured rows that she typed, and misses her double counts.** She drafts F30.1, in m, and types "North wall" 1 × 10.00 twice. Ash then reports "North wall" 1 × 10.00, and she files that under F30.1.

- *Right:* "You counted this twice", −10.00, and "Agrees". SPEC.md names a wall counted twice as what the review should find, and it does say just this once the draft has been published.
- *Seen:* "They never measured this", −10.00, and "You never measured this, Adopted", +10.00, with "No row" on her side. Both are false, and she had adopted nothing.
- With no double count, each row of hers that a report agrees with still shows that way. Its Undo **deletes the row that she typed,** without asking. A draft of "North wall" and "South wall", 10.00 each, went from 20.00 to 10.00.

### For the owner to decide

I tried each of these. The first four are gaps that README.md or NOTES.md names.

- **Should a bidder who was right ever have to be declined?** Ash asks for 63.00 and Birch for 57.00, and she adopts both rows, which cancel. If she publishes having accepted only Ash, accepting Birch is refused, though his row is now in her measurements.
- **Should a minus sign count in a place's name?** Her "Level -1 slab" and "Level 1 slab", against a bidder who missed the basement, get "You counted this twice". Adopting that would remove a real slab.
- **Should an acceptance wait for as long as its draft is kept back?** The bidder still saw "Waiting" after an addendum, and is told nothing unless she includes the draft or changes her decision.
- **Is 2 MB enough?** Publishing 18,000 new rows is refused with only "the request is too large", and keeping half of the drafts back gets round it. Issuing has the same limit, which README.md doesn't give: a bill of 4,000 items with 480-character descriptions can be pasted in parts, but not issued.
- **Should signing out clear her unsaved rows?** They stay in the browser's storage. The next person to sign in isn't shown them, but could read them there.
- **Should discarding a draft discard its unsaved rows too?** They come back in the form when she drafts that reference again, marked as typed earlier and not saved.

## 2027-01-08, second review, at 15814b2

The code is the same, so the three bugs above are still open. I looked where that review didn't, by the built server's calls and in Chromium, and found two more.

These went right:
- Her form, open while she adopts or a colleague saves the same row. It merges or asks, apart from bug 4.
- The review's keys under each dialog, going Back with a dialog open or after signing out, typed and pasted numbers, browsers in seven other locales, and deadlines at clock changes and in 9999.
- Invitations that meet existing, invited and disabled accounts, and probing for another's address. A signed-in bidder's open page was sent nothing when another asked or got a reply, or when she adopted or decided.
- Random adopting and undoing between two bidders on 400 items. With 9,500 junk queries from one bidder, a review of 600 differences still opened in about 2 s.
- Printing a bill of 150 items and an addendum of 120, odd job titles through a mail relay, and upgrading the data of 8a45905 with an acceptance waiting.

A data file that's cut short starts from what's left, and only the log says so. That's the store's way.

### Bugs, worst first

Rows are on drawing A-201.

**4. An unsaved change to one row comes back on a different row, and is saved there.** F10.1 has "North wall" and "South wall", each 1 × 10.00 × 3.00. Ash's query has those, "Link" 1 × 7.00 × 3.00 and "Porch" 1 × 2.00 × 3.00. In one tab:

1. She adopts the link, opens "Edit your rows", changes the link's count to 2, and goes back to the review without saving.
2. She undoes the link, and adopts the porch.
3. She opens "Edit your rows" again, makes the north wall 11.00 long, saves and publishes.

- *Right:* the porch stays at 1, and the addendum gives 69.00. The change was to a row that has gone, so it should be dropped or asked about, as it is if her form stays open in a second tab.
- *Seen:* the form has **"Porch" 2 × 2.00 × 3.00**, which nobody entered, with only "You typed this earlier, and it hasn't been saved". It saves without a question, and the addendum gives **75.00**.

It also happens before the bill is issued. She changes the south wall's count to 2 without saving, presses "Remove item", and pastes F10.1 again with "East wall" 1 × 6.00 × 3.00 as its second row. The form then has **the east wall at 2**, and saves that.

**5. Pasting drops the first item without a word if its unit is "unit".** In "Paste items", with a tab for each `|`:

    N10.1|Fittings|Sink|unit|A-201|Kitchen|2
    N10.2|Fittings|Basin|nr|A-201|WC|3

- *Right:* "Line 1: The unit should be nr, m, m2 or m3", as it says when that item is on line 2. The line has a reference, a place and a count, so it isn't headings.
- *Seen:* the paste goes through, and the bill is issued with **only N10.2**. It takes that one word on the first line, so it will be rare.

### For the owner to decide

I tried each of these. The first two are gaps that README.md or NOTES.md names.

- **Should putting an adopted row in her own words undo her acceptance?** She adopts Ash's "Link", 7.00, accepts with a note, and renames the row "Link roof". Her total is still 75.00, but the query is reopened and the note is lost, and she's only told "Your measurements are saved". The review then says "You never measured this" of the link, and Adopt counts it again without asking, for 82.00.
- **Should a bidder's double count be called one when she has neither row?** "North wall" and "N wall", of the same size, both get "You never measured this". One only becomes "They counted this twice" after she has adopted the other.
- **Should an addendum renumber the bill's sections?** Adding G20.1 in Carpentry turned the public heading "02 Roofing" into "03 Roofing". A bidder who has cited "section 02" now means another trade, and the addendum doesn't say so.
- **Should a pasted count of "-" or blank mean 1 for a counted item?** In a schedule it often means none. Basins of "WC" 3, "Store" - and "Hall" blank came to 5 nr.
