# Notes

## Open questions

There are none.

## Rules that always hold

A report of a missing item is a query, so every rule about queries covers it.

1. Each quantity in the bill is the original plus its addenda, is the total of her published rows, and is never below zero. A correction shows the quantity that it replaced and the new one.
2. An item joins the issued bill only by an addendum, from zero, and never leaves. Its wording and its original quantity never change.
3. Addenda are numbered 1, 2, 3 with no gaps, and one that's published never changes.
4. Only an estimator changes the tender, the bill, her rows, the drafts, the filing, the decisions or the addenda. She can't raise a query.
5. Nobody else learns a secret. Only an estimator sees the unissued bill, her rows or her drafts, and to anyone else a draft's reference is like any unknown one. Until she publishes, nothing that she does about a correction changes what a bidder sees or may do. No bidder can tell whether another has asked, or learn their words, name or address, even from an addendum.
6. Every query shows its working, which never changes. Nobody raises or withdraws one in another's name, or raises one after queries close, apart from the sample job's made-up bidders.
7. A decline always has a reason, and an answer that's been sent never changes. No bidder is told "Accepted" unless she had adopted one of their differences, or the quantity has moved their way.
8. The differences that are left in a review add up to exactly the gap, and adopting one moves her total by just the effect shown.
9. Only rows that name the same place are called a double count, or the same missing row as another bidder's, even once it's adopted. A row that she was missing only shows as Adopted if she now has one for that place.
10. No two items or drafts have the same reference, and a report is only filed under a new item of its own unit.
11. Publishing leaves a draft that's kept back as it was, with her rows and its reports. It doesn't join the bill, and nobody can tell that it's there.
12. Her rows aren't lost or misplaced. A paste never loses a row or an item without saying so, beyond README.md's limits. An unsaved change never lands on another row, and Undo never deletes a row that she typed on a draft.
13. Entering the same rows again never makes anything show as Adopted.
14. A reference that begins with a letter is the same in the download as in the bill, and no cell there runs as a formula.

## Other rules that a user would notice

### People
- Anyone with a confirmed email address may join as a bidder. Estimators invite and disable bidders. An admin is an estimator who also gives out roles, and can demote or disable another.
- Names needn't be unique, so estimators see a bidder's address in the review and beside each reply on the publish screen.
- A disabled bidder's undecided queries are set aside until they're enabled, but she can still open and decide them. Rows that she adopted stay.

### Rows
- Dimensions are in metres, to the millimetre, and under 1,000. A count is from 1 to 9,999. A row has no dimensions for nr, one for m, any two for m² and three for m³.
- Each row is rounded to two places, with halves going up, and a total adds the rounded rows. A set has at most 300 rows, and can't come to less than zero.
- The bill can't be issued until every item has rows. After that she can also correct a quantity by editing them, with no query.
- A paste is refused whole if a cell is just a quotation mark, straight or curly, or a quoted cell would take in a tab. The refusal names the first such line, counted as a spreadsheet's rows are. An inch mark and a quoted cell of two lines are fine.
- A row that she enters for the place of one that she has removed since she last published is that row, edited, in either order and any number of saves. Of several, it's the one that it's most like, and a row that's just as it was published always counts as that one. Her form keeps her order. For unsaved changes, a row that's adopted or pasted again is a new one.

### Queries
- A query measures the whole item, and is refused if it comes to the bill's quantity. A bidder has at most one waiting on an item, and may withdraw it until it's answered and send another, up to 20 in all. Filed reports don't count towards those.
- A report has a description of up to 500 characters, a unit and an optional note, and a bidder may have several waiting. Withdrawn and answered queries count towards the limits on size in README.md.
- She may move the closing time either way. Reviewing, withdrawing and publishing go on after it.

### Reviewing
- Rows that name the same place are paired first, and a row that she has added or removed since she last published, or on a draft by adopting, is only paired that way. A guessed pair of equal quantity says "Same quantity, different name", comes after the differences, and has nothing to adopt.
- A double count shows the row that it repeats. "Also found by" looks at the first 30 other bidders to have joined who are waiting on the item and aren't disabled, and names each once.
- Adopting changes her rows, and stands even if the query is declined or withdrawn. Undo puts a row back as it was last published, or on a draft as she typed it, so she's asked before adopting replaces a change that Undo wouldn't bring back. The publish screen has Undo for each change, but not for a draft's typed rows.
- On an item in the bill, any unpublished change of hers that agrees with the bidder shows as Adopted. On a draft, only what she adopts does, and her typed rows are reviewed as published ones are. Either lasts until she next publishes, unless the draft is kept back.
- An adopted row on a draft counts as typed once she changes its quantity, removes it, or renames one that she was missing to another place. If she removes it and pastes it back in one save it stays Adopted, but after two saves it counts as typed.
- Her total has moved a bidder's way if it's on their side of the quantity that they challenged, even by an earlier addendum. An unsent acceptance is reopened when a change to her rows leaves it no grounds, or takes away its last Adopted difference.

### Drafts and reports
- She types a draft's wording herself, so a form that's opened from a report starts with only its unit. She can reword a draft, or discard it with its rows. Its reference can't change, and nor can its unit while it has rows or any reports.
- An unfiled report counts as a query to decide, and she can only decline or file it. A filed one sits with its item's queries, as one that challenged 0.00.
- She can move or unfile a waiting report, which leaves her rows alone, and discarding a draft unfiles its reports. Each of these reopens an unsent acceptance, and leaves a decline standing.
- A new draft is included, and one that's kept back stays so, and is marked so, however she changes it. Its reports' acceptances wait for it, but declines go out. Neither it nor they count in the number beside "Publish".

### Publishing
- Every reply waits until she publishes, even a decline, since silence would otherwise tell of a correction. If there are only replies, no addendum number is used.
- An addendum gives no explanation, and can take a quantity down to zero. An item that it adds is marked "New item" there, and "Added by Addendum N" in the bill for good. Items and drafts go in order of reference.
- An accepted reply names the latest addendum to have corrected the item since the query was sent, or else says that the quantity was left as it was. An accepted report's names its item and that item's latest addendum. A decline has only her reason.
- Every bidder who isn't disabled is mailed the same link to each addendum. Replies aren't mailed.
