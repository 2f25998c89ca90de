# Tender Quantity Queries

A web app, written in Stet, for one job that's out to tender. Anyone can read the bill of quantities. A bidder challenges a quantity, or reports an item that's missing, by sending their own measurements. The estimator sees those beside hers, with what explains the gap ranked first, adopts rows or declines, and publishes her corrections and new items to everyone as a numbered addendum. NOTES.md has the rules and the open questions.

## Starting it

    ADMIN_EMAIL=you@example.com ADMIN_PASSWORD='a long password' stet run --watch

That needs Node 22.15 or later. Open http://127.0.0.1:8081 and sign in. Then load the sample job, or start your own, add or paste its items, and issue it. The sample can't be removed, so give it a data folder of its own. To be a bidder, join in a private window, with the code that the server prints.

On the review screen, J and K move, A adopts a row, U undoes that, Y accepts the query, D declines it, and ? lists the rest.

A report of a missing item comes first there, under "Not in the bill". F files it under a new item, which you can draft on the spot, or moves it to another, and X unfiles it. You can also draft an item from the bill, where your drafts are listed until you publish them.

If a draft isn't ready, press "Keep back" beside it on the publish screen, and addenda go out without it until you press "Include". If you've accepted a report that's filed under it, that reply waits too.

Admins give out roles, and can demote or disable each other. Estimators can invite and disable bidders. Disabling one sets their undecided queries aside, until they're enabled again.

One bidder's queries may have 10,000 rows in all, and 50 of those queries may be reports. But anyone can join and nothing is ever deleted, so someone with many addresses can still fill a server.

Publishing sends back the rows that you checked, and a request may be 2 MB. So one addendum holds about 13,000 new or changed rows with ordinary names. Those of a draft that's kept back don't count. Issuing has the same limit, so a bill of 4,000 items with long descriptions can be pasted in parts, but not issued.

The bill's screen numbers its sections in order, so a new item in a new section can renumber the later ones, and the addendum doesn't say so.

## Pasting

Write out ditto marks first, since a paste that has one is refused. These limits are left:
- With commas between the cells, a stray mark at the start of a cell, as in `"Clay pipe`, can't be told from a real quoted cell if a later cell ends in one, as `Pipe 6"` does. All that's between them becomes one cell, and **the lines in it are lost.** With tabs that's refused, unless the stray mark is in a line's last cell and the other is in the next line's first.
- With commas, a quoted cell that begins with a comma is refused as a ditto. So is one that begins with a line break and has a comma in it.
- A first line with no digit anywhere is skipped as headings if its unit is "Unit", or in a form if its location is "Location".
- A count that's blank or "-" means 1, even for a counted item. Columns after Deduct aren't read.
- A form only splits cells at tabs. Any other text goes into the field, as if it were typed.

## Rows that you haven't saved

They're kept in the browser, and come back in the form. If a row that you changed has gone since, all of that form's changes are listed for you to copy instead. They stay in the browser's storage after you sign out, where the next person at that device could read them. They also outlast a discarded draft, and come back if you draft that reference again.

## When two rows name the same place

The review says "counted this twice", or "Also found by" on a row that the estimator doesn't have, only if the two rows name the same place. They do when their locations have the same words and numbers, and neither has any more than the other.

- Case, accents, punctuation, leading zeros and the drawing make no difference.
- Nor do the small words (the, to, of, in, at, on, and, ddt, deduct, opening) or the short forms: N, S, E and W; W4 and D2 for a window and a door; win; class; elev or elevation for wall; and the plurals of wall, window, door and classroom. "Window W4" is the same as "W4".
- Nor does the order of the words, but numbers stay, in their order, with the word that they follow.

So "Classroom 1 window W1" is "W01, class 1", but "Room 1.2" isn't "Room 2.1", and "Hall window" isn't "Hall store window".

**Names can't always settle it.** One place under two names, such as "East wall" and "East gable wall", or "WC" and "W.C.", is taken for two, and gets "never measured" or "never deducted". Two places whose names differ only in what's ignored are taken for one, such as "Block A room B" and "Block B room A", or "Level -1" and "Level 1". So is "North wall" on two floors' plans, since the drawing is ignored: check the row that a double count is shown to repeat before you remove it.

Rows that name the same place are set side by side first. The rest are paired by a looser guess, so read both names before you adopt a row. If such a pair agrees in quantity, it says "Same quantity, different name". But a row that she has added or removed since she last published, or on a draft by adopting, is only set beside one that names the same place.

So renaming a row that she was missing and has adopted, as from "Link" to "Link roof", stops it showing as Adopted. If it was the query's last, her acceptance is reopened and its note is lost, with no warning. On an item in the bill the review then offers the bidder's row again, and adopting that counts it twice.

A bidder's double count is only called one once she has one of the two rows. Until then both say "You never measured this".

## The download

Anyone can download the bill as a CSV file. A reference that begins with a letter comes down exactly as the bill shows it. One that begins with a digit may have an apostrophe in front, as in '3.10, which stops a spreadsheet from turning it into 3.1 or a date. Wording that would run as a formula or pass for a number has one too.

## What's proved and what's tested

Run `stet prove`, and `stet test --scripts`. Some of the page's tests need Chromium. The proofs trust Stet's store and its sign-in, and end at what the server's queries and mutations return and save. They say what a call does if it goes through. That a valid one does go through is only tested.

**Proved for every mutation,** and checked again as each one is saved (src/rules.stet). The first three are also checked on the saved data when a release that changes them starts.
- Each published quantity is the original plus its addenda.
- Each quantity in the bill is the total of the estimator's published rows.
- No draft has the reference of an item in the bill.
- A new correction's "before" is the quantity that it replaces, and its "after" is the bill's new one.
- An issued bill keeps its items, their wording and their original quantities.
- An item only joins the issued bill in the next addendum, with an original quantity of zero, and is marked with that addendum's number.
- A draft never joins the bill while it's kept back.
- Addenda are numbered in turn, and a published one never changes.
- Every correction, draft and decided reply goes out together. Only the drafts that are kept back, and the acceptances of their reports, stay behind.
- Only an estimator changes the tender, the bill, the measurements, the drafts, which of those are kept back, where reports are filed, the decisions or the addenda.
- A query or a report is sent before the deadline, and in its bidder's own name. The exception is one that an estimator adds as she starts the tender, which only the sample job does.
- A query's working never changes. Only its bidder can withdraw it, only an estimator can answer it, and either is final.

**Proved about secrets** (src/privacy.stet). The secrets are the estimator's measurements, drafts and unsent decisions, where she has filed reports, other bidders' queries and reports, people's names, and who is disabled. A refusal counts as an answer, but a panic doesn't.
- No secret makes any difference to the bill, an item, the addenda, the download, whether queries are open, or a bidder's list of their own queries.
- Nor does one make any difference to the answer when a bidder raises a query, sends a report or withdraws either, or to what that saves.
- Once the bill is issued, adopting, undoing, deciding, reopening and editing her rows change only secrets (src/deciding.stet and measuring.stet). So do drafting, rewording, keeping back, including, discarding, filing and unfiling, and the last two leave her rows alone (src/drafting.stet and filing.stet).
- Until it's issued, the bill, an item and the download are the same whatever she has put in it, to all but an estimator.
- What publishing puts in the addendum and the bill depends only on her totals, her included drafts' wording and the time. Who asked, and what she decided or kept back, make no difference.
- Publishing never tells a bidder "Accepted" while their report's item stays a draft (src/publishing_specs.stet). That a decline doesn't name the draft is only tested.

**Proved about rows and queries:**
- A row's quantity is the product of its count and dimensions, to the nearest hundredth.
- A query is saved with the rows and the note that were sent, and the quantity that the bill then had. It's only saved if its bidder's queries then have at most 10,000 rows in all (src/queries.stet).
- So is a report, with its description and unit, and against a quantity of zero. It's only saved if its rows come to more than zero, and its bidder had sent fewer than 50.

**Proved about the review** (src/review.stet, adoption.stet and comparison.stet). "Adopted" here is what the screen shows. On an item in the bill, it also shows where a change that she typed herself, and hasn't published, agrees with the bidder. The review then shows her row as it was last published, and Undo goes back to that.
- However rows are matched, the review is sent each of her rows and each of the bidder's just once, with their totals.
- Each effect is the difference between the two rows beside it. Those that don't show as Adopted add up to the gap between the totals.
- Adopting a row moves her total by just the effect shown, and undoing an adopted one moves it back by the effect that's shown then.
- Adopting a row and then undoing it restores her total, unless the row already had a change to undo. That the page then asks before adopting is only tested.
- When she saves a draft's rows, each is left with nothing to undo, and so can't show as Adopted, unless it keeps a change that a row already had, at the same quantity (src/measuring.stet). That an adopted row does stay Adopted is only tested.
- She can accept an undecided query just when a row shows as Adopted, or her total has moved from the challenged quantity in the bidder's direction. A report also has to be filed. Publishing checks each acceptance again before it sends it.
- Two rows that are shown side by side with the same quantity get "Agrees" if they're read as the same place, and otherwise "Same quantity, different name".
- A row is only "counted twice" if another on the same side is read as the same place. If that one is hers, she still has it.
- A row that she's missing only matches another bidder's if the two are read as the same place. It only shows as Adopted if she now has a row for that place.

**Proved about publishing** (src/publishing_specs.stet):
- It corrects just the items that differ from her totals, to those totals.
- It adds every included draft, with her wording and at her total, and doesn't go through if one comes to zero.
- Each waiting query that she has decided gets that decision, unless it's an acceptance that waits for its draft. No other query is touched.
- It starts the mail just when there's an addendum, and gives it the addendum's number and the job's title.
- A draft that's kept back stays just as it was: still kept back, with its wording, her rows, its reports and their unsent acceptances. Rewording a draft doesn't change whether it's kept back (src/drafting.stet).

**Checked on every save, but not proved:** no quantity is negative, a query has at least one row, a decline has a reason, only an estimator sets someone else's name, a change to the list of disabled accounts matches the account, a report is only filed under a new item of its own unit, and nobody is told "Accepted" until the item is in the bill. The limits on a bidder's rows and reports, and the grounds for an "Accepted", are checked this way too, for any mutation that's added later.

**Only tested:**
- That a bidder can't use the estimator's queries, and that accounts and the refusals of her mutations give away no secret and no email address. src/privacy.tests compares every route in two worlds, so it also covers one that has no proof yet.
- That pasted cells are read correctly, and that her rows are saved as she typed or pasted them. The proofs start from the rows that were saved. Tests draw whole sheets (src/pasting.tests).
- That an unsaved change never lands on another row, which relies on each row having a random id (src/unsaved.tests).
- That a row that's entered again is reviewed as the removed one, edited, and that the same rows never show as Adopted (src/reentry.tests).
- That Undo on a draft goes back to what she typed, which is tested against a plain model (src/draft_review.tests).
- When an acceptance is reopened, which is tested against a plain model (src/accepting.tests and filing_model.tests).
- Who is mailed and what the mail says, and which addendum and item an accepted reply names.
- Which reports are in the queue under which item, what moving, unfiling and discarding do to a decision, and when a draft's unit may change.
- That a new draft starts as included, that only a draft can be kept back, and that one that's kept back doesn't stop publishing by coming to zero.
- That the form for a draft starts with none of a bidder's words. Nothing stops her from typing them.
- That locations are read as described above, that the review is sent the explanation and the repeated row that are proved, and whose names follow "Also found by". Tests draw places, and write each in many ways.
- Which rows are matched, and how they're ranked and otherwise explained, including that a real double count is called one. Matching is a guess, so the screen always shows both rows' names.
- That the bill, an item, the addenda and a bidder's list are sent the figures that were saved, and mark the new items. The proofs about secrets would pass if they were sent nothing.
- That the download has the bill's figures, keeps references as they are, and marks formulas.
- Everything on the page, including that it shows the figures that it's sent, whose address it shows, and which queries it sets aside.
- That she can still review and publish when junk floods an item or the queue (test/flooded_item.py and flooded_reports.py).
- Races, lost replies, crashes and restarts. `stet test --thorough` tries each of seven races in about 180 orders, and src/races.tests checks mixed calls against a plain model.

Four things were only tried by hand, on an earlier release's data: that its queries are read as they were saved, that its drafts are included and their rows count as typed, that a start finds the accounts that it disabled, and the message that refuses to publish an acceptance that it saved without grounds.

If she removed a row and entered it again under an earlier release, and hasn't published since, it still shows as two rows, which may say Adopted. Saving that item's rows joins them if they're identical. If they aren't, she has to remove the row and enter it once more.

Nothing checks what the estimator writes in a private reply, or hides how long the server takes to answer.

## Finding your way

- src/state.stet has the saved data, and src/access.stet says who may see it.
- src/places.stet, matching.stet and comparison.stet explain a gap, and src/accepting.stet says when a query may be accepted. src/takeoff.stet has her rows, and src/reentry.stet finds those that she has entered again. src/drafting.stet has the new items, and src/filing.stet puts reports under them. Most other files in src/ export what a screen calls.
- share/ has the arithmetic that the page and the server both use, and site/ is the page.

The page uses Stet's look, data table, dialogs, toasts, tabs, shortcuts and combobox. It leaves out these parts:
- The data table's `grid`, for typing rows. It edits rows that are already valid, and a paste can't add any. A form can hold a half-typed row, and keeps it through a reload.
- extra/panes and the look's `split`, for the review screen. The queue needs no resizing, and has to go above the comparison on a phone, and `split` is too narrow for two sets of rows.
- extra/diff_view, which compares lines of text in order, where these rows are matched by meaning and ranked by size.

## Putting it online
Stet's pages are experimental, and `stet doc KNOWN.pages` lists their known bugs.

For a hosting service, run `stet release --verify --target x86_64-linux-gnu` and then `stet deploy docker`, which adds a Dockerfile and out/backup. Ship everything in out/, and give it these settings. `stet doc DEPLOY BACKUPS` has the rest.
- HOST=0.0.0.0 serves other machines, and PORT is 8080 by default. HOSTS lists the names that people call it by, separated by commas, such as notes.example.com or a router's nas.lan or nas.fritz.box. The server refuses any other, apart from an address or a local name such as localhost.
- STET_BEHIND_PROXY=https says that a proxy in front of it handles TLS. With no proxy, as on a local network, set it to `none`. Passwords and cookies then travel unencrypted.
- DATA is the folder that it saves in, which has to be on a disk that lasts. After the first start, set DATA_THERE=1, so that it won't start empty if that disk is missing. Back it up with `out/backup --from FOLDER --to NEW_FOLDER`, and never with cp.
- ADMIN_EMAIL and ADMIN_PASSWORD add an admin. Use an address that's yours, since its mail can reset the password. If no admin can sign in, a new address adds another.
- SMTP is the mail relay's HOST:PORT, and SMTP_LOGIN is user:password@HOST if it needs a login. MAIL_FROM is the sender's address, and SITE_URL is where a mail's links lead.
