# Tender Quantity Queries

This is a web app, written in Stet, for one building job that's out to tender. The job's estimator, who is "she" here and in the code, issues a bill of quantities that anyone can read. A bidder who doubts a quantity, or finds that an item is missing, sends their own measurements. She compares those with hers in private, adopts the rows that are right, and publishes her corrections to everyone at once as a numbered addendum.

SPEC.md is the owner's brief, NOTES.md has the rules, and AGENTS.md is for whoever changes the code.

## Trying it

You need Stet, and Node 22.15 or later. Start the app, open http://127.0.0.1:8081, and sign in with these details.

    ADMIN_EMAIL=you@example.com ADMIN_PASSWORD='a long password' stet run --watch

1. **Paste and issue a bill.** Name a job and its client, choose a future time for queries to close, and press "Start the tender". Press "Paste items", paste these two lines and press "Add them". F10.1 comes to 60.00 m². Press "Issue the bill", and confirm.

   ```
   F10.1,Masonry,Brickwork,m2,A-201,North wall,1,10,,3
   ,,,,A-201,South wall,1,10,,3
   ```

2. **Query the item.** In a private window, join as a bidder, with the code that the server prints. Open F10.1, enter these rows, which come to 66.00 m², and press "Send the query".

   | Drawing | Location | Count | Length | Depth |
   |-|-|-|-|-|
   | A-201 | North wall | 1 | 12 | 3 |
   | A-201 | South wall | 1 | 10 | 3 |

3. **Adopt a row.** Back in the first window, open "Review". The north wall says "The lengths differ", with an effect of +6.00 m², and the south wall says "Agrees". Press A to adopt the north wall, which makes your total 66.00 m². Press Y and then Enter to accept the query. The bidder still sees 60.00 m².
4. **Publish.** Open "Publish", press "Publish Addendum 1", and confirm. Everyone's bill now has 66.00 m², the addendum shows 60.00, +6.00 and 66.00, and the bidder's query says "Accepted".

For a larger job, start again with another folder in `DATA`, and press "Load the sample job".

On the review screen, J and K move between rows, U undoes an adoption, D declines the query, and ? lists the other keys.

A bidder can also send a *report* of a missing item, which comes first in the review, under "Not in the bill". F files it under a *draft*, which is a new item that she hasn't published, or under an item that an addendum added. She can make a draft there or from the bill. If one isn't ready, she presses "Keep back" on the publish screen, and addenda go out without it until she presses "Include".

## When two rows name the same place

The review only says "counted this twice", or "Also found by" of a row that she's missing, if two rows name the same place. They do when their locations have just the same words and numbers. These make no difference:

- The drawing, case, accents, punctuation and leading zeros are ignored.
- So are the small words: the, to, of, in, at, on, and, ddt, deduct and opening.
- Short forms count as their words: N, S, E and W; W4 and D2 for a window and a door; win; class; elev or elevation for wall; and the plurals of wall, window, door and classroom.
- The words may be in any order, but numbers stay, in their order, with the word that they follow.

So "Classroom 1 window W1" is "W01, class 1", but "Room 1.2" isn't "Room 2.1", and "Hall window" isn't "Hall store window".

## Limits

**Pasting**
- A paste with a ditto mark is refused, so write those out first. With commas between the cells, so is a quoted cell that begins with a comma, or begins with a line break and has a comma in it.
- With commas, a stray mark as in `"Clay pipe` is taken to open a quoted cell if a later one ends as `Pipe 6"` does, and **the lines between them are lost.** With tabs that's refused, unless the marks are in one line's last cell and the next line's first.
- A first line with no digit is skipped as headings if its unit is "Unit", or in a form if its location is "Location".
- A count that's blank or "-" means 1, even for a counted item, and columns after Deduct aren't read.
- A form only splits cells at tabs, so other text goes into the field. It keeps a cell such as `"Osma" run`, which "Paste items" refuses.

**Reviewing**
- One place under two names, such as "WC" and "W.C.", is taken for two. "Level -1" and "Level 1" are taken for one, as is "North wall" on two floors' plans, so check the row that a double count repeats before you remove it.
- Rows that don't name the same place are paired by a guess, so read both names before you adopt one.
- Renaming an adopted row that she was missing, as from "Link" to "Link roof", stops it showing as Adopted. If it was the query's last, her acceptance is reopened and its note is lost, with no warning. On an item in the bill, adopting the bidder's row again then counts it twice.
- A bidder's double count is only called one once she has one of the two rows.
- If two bidders' corrections cancel, and she publishes having accepted only one, the other can only be declined.

**Unsaved rows**
- They're kept in the browser and come back in the form. If a row that she changed has gone since, all of that form's changes are only listed, for her to copy.
- They stay in the browser after she signs out, where the next person could read them. They also come back if she discards a draft and drafts its reference again.

**The bill**
- A server holds one tender, and the sample job can't be removed, so each job needs its own data folder.
- The bill's screen numbers its sections in order, so a new section can renumber the later ones, and the addendum doesn't say so.
- In the CSV download, a reference that begins with a digit may have an apostrophe in front, as in '3.10, to stop a spreadsheet changing it. So does wording that would run as a formula or pass for a number.

**Size**
- One bidder's queries may have 10,000 rows in all, and 50 of them may be reports. But anyone can join and nothing is deleted, so someone with many addresses can still fill a server.
- A request may be 2 MB. So an addendum holds about 13,000 new or changed rows, not counting drafts that are kept back, and a bill of 4,000 items with long descriptions can be pasted in parts but not issued.

## What's proved and what's tested

Run `stet prove`, and `stet test --scripts`, which needs Chromium. The proofs trust Stet's store and its sign-in, and end at what the server returns and saves. They say what a call does if it goes through. That a valid one does go through is only tested.

**These are proved of every change,** and checked again as it's saved (src/rules.stet).
- Each published quantity is the original plus its addenda, and is the total of her published rows. Each correction shows the quantity that it replaced and the new one.
- An issued bill keeps its items, their wording and their original quantities. An item only joins it in the next addendum, from zero, and never while it's kept back. No draft has an item's reference.
- Addenda are numbered in turn, and never change.
- All corrections, drafts and decided replies go out together, apart from drafts that are kept back and their reports' acceptances.
- Only an estimator changes the tender, the bill, her rows, the drafts, the filing, the decisions or the addenda.
- A query is sent before the deadline and in its bidder's own name, unless an estimator adds it as she starts the tender, as the sample job does. Its working never changes. Only its bidder can withdraw it, only an estimator can answer it, and either is final.

**These are proved about secrets** (src/privacy.stet). The secrets are her rows, drafts, filing and unsent decisions, other bidders' queries, people's names, and who is disabled. A refusal counts as an answer, but a panic doesn't.
- No secret makes any difference to what's public, to a bidder's own list, or to what happens when they query, report or withdraw.
- Until the bill is issued, it looks the same to everyone else whatever she has put in it. After that, her work on rows, drafts, filing and decisions changes only secrets.
- What publishing adds to the addenda and the bill depends only on her totals, her included drafts' wording and the time.

**These are proved about queries and the review** (src/queries.stet, review.stet, comparison.stet and adoption.stet).
- A row's quantity is the product of its count and dimensions, to the nearest hundredth.
- A query or a report is saved as it was sent, and only within its bidder's 10,000 rows and 50 reports. A report comes to more than zero.
- The review is sent each of her rows and each of the bidder's just once. Each effect is the difference between the two rows beside it, and those that aren't Adopted add up to the gap.
- Adopting or undoing a row moves her total by just the effect shown. Doing both restores it, unless the row already had a change to undo.
- When she saves a draft's rows, none is left with anything to undo, unless it keeps a change that a row already had, at the same quantity (src/measuring.stet).
- She can accept an undecided query just when a row shows as Adopted or her total has moved the bidder's way, and a report only once it's filed.
- Two rows only get "Agrees" or "counted twice" if they're read as the same place. A row that she's missing only shows as Adopted, or matches another bidder's, on the same condition.

**These are proved about publishing** (src/publishing_specs.stet).
- It takes just the included drafts, and the items that differ from her totals, to those totals. It doesn't go through if one of those drafts comes to zero.
- It sends each decision that's due, touches no other query, and never says "Accepted" without grounds or about what is still a draft.
- It starts the mail just when there's an addendum, with its number and the job's title.
- A draft that's kept back stays just as it was, with her rows, its reports and their acceptances.

**These are checked on every save, but not proved.** No quantity is negative, a query has a row, a decline has a reason, and a report is only filed under a new item of its unit. Only an estimator sets someone else's name, and the list of disabled accounts follows the accounts.

**Everything else is only tested,** including these.
- Tests check that a bidder can't use her calls, and that accounts and refusals give away no secret or address. src/privacy.tests compares every route in two worlds.
- That the page asks before adopting over a change, and that an adopted row on a draft stays Adopted, is only tested.
- The proofs start from the saved rows. Pasting, saving rows as they were typed, keeping unsaved changes and recognising a row that's entered again are only tested.
- So is how locations are read, and how rows are matched, ranked and explained, including that a real double count is called one.
- Plain models check when an acceptance is reopened, what Undo does on a draft, and what filing, discarding and keeping back do.
- The proofs about secrets would pass if people were sent nothing. Tests check the figures in the bill, the addenda and the download, the replies, the mail, and everything on the page. src/readme.tests follows the example above.
- Tests also try races, lost replies, crashes and restarts, and the scripts in test/ try a large tender and floods of junk.

Nothing checks what she writes in a reply or a draft's wording, or hides how long the server takes to answer.

## Data from earlier releases

An earlier release's data opens as it is, but that release may not read it afterwards, so back up first. A tab that an estimator left open may ask her to reload. Upgrading a data folder is only tried by hand.

- Drafts from before they could be kept back are included, and rows from before a draft recorded what she typed all count as typed.
- A start finds the accounts that an earlier release disabled.
- If an acceptance was saved without grounds, publishing is refused, with its bidder and item, until she reopens it.
- A row that she removed and entered again under an earlier release, and hasn't published, may still show as two Adopted rows. Saving that item's rows joins them if they're identical. Otherwise she has to remove the row and enter it once more.

## Finding your way

- src/state.stet has the saved data, and src/access.stet says who may see it.
- src/takeoff.stet has her rows, and src/reentry.stet finds those that she has entered again.
- src/places.stet, matching.stet and comparison.stet explain a gap, and src/accepting.stet says when a query may be accepted.
- src/pending.stet works out what's due to be published, and src/releasing.stet saves it.
- Most other files in src/ export what a screen calls, and src/testing has the tests' helpers.
- share/ has the arithmetic and the reading of pasted cells, which both sides use, and site/ is the page.

The page uses Stet's look, data table, dialogs, toasts, tabs, shortcuts and combobox. It leaves out these parts:
- The data table's `grid`, for typing rows. It edits rows that are already valid, and a paste can't add any. A form can hold a half-typed row, and keeps it through a reload.
- extra/panes and the look's `split`, for the review screen. The queue needs no resizing, and has to go above the comparison on a phone, and `split` is too narrow for two sets of rows.
- extra/diff_view, which compares lines of text in order, where these rows are matched by meaning and ranked by size.

## Putting it online
Stet's pages are experimental, and `stet doc KNOWN.pages` lists their known bugs.

For a hosting service, run `stet release --verify --target x86_64-linux-gnu` and then `stet deploy docker`, which adds a Dockerfile and out/backup. Ship everything in out/, and give it these settings. `stet doc DEPLOY BACKUPS` has the rest.
- HOST=0.0.0.0 serves other machines, and PORT is 8080 by default. HOSTS lists the names that people call it by, separated by commas, such as notes.example.com or a router's nas.lan or nas.fritz.box. The server refuses any other, apart from an address or a local name such as localhost.
- STET_BEHIND_PROXY=https says that a proxy in front of it handles TLS. With no proxy, as on a local network, set it to `none`. Passwords and cookies then travel unencrypted.
- DATA is the folder that it saves in, which has to be on a disk that lasts. After the first start, set DATA_THERE=1, so that it won't start empty if that disk is missing. Back it up with `out/backup --from FOLDER --to NEW_FOLDER`, and never with cp.
- ADMIN_EMAIL and ADMIN_PASSWORD add an admin. Use an address that's yours, since its mail can reset the password. If no admin can sign in, a new address adds another.
- SMTP is the mail relay's HOST:PORT, and SMTP_LOGIN is user:password@HOST if it needs a login. MAIL_FROM is the sender's address, and SITE_URL is where a mail's links lead.
