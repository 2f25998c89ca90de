# Notes

## Open questions

There are none.

## Rules that always hold

Who may see and do what:

- **Anyone**, signed in or not, may read the bill and its addenda once the bill has been issued.
- **A bidder** may also raise queries, read their own, and withdraw one that hasn't been answered. A report of a missing item is a query, so every rule about queries covers it.
- **An estimator** prepares and issues the bill, keeps the measurements, drafts new items, keeps them back, reads, files and decides every query, and publishes. She can't raise a query.
- **An admin** is an estimator who also gives out roles.

The rules:

1. Each published quantity is the original plus its addenda, and is never below zero.
2. An item joins the issued bill only by a numbered addendum, starts from zero, and never leaves. No item's wording or original quantity changes once it's in the issued bill.
3. Addenda are numbered 1, 2, 3 with no gaps, and one that's published never changes.
4. Only an estimator changes the tender, the bill, the measurements, the drafts, which of those are kept back, where reports are filed, the decisions or the addenda.
5. Only an estimator ever sees the estimator's measurements or drafts. To anyone else, a draft's reference is like any unknown one.
6. A bidder sees only their own queries, and can't tell whether anyone else has asked.
7. Nobody learns of a correction early. Until the estimator publishes, nothing that she adopts, decides, drafts, files, keeps back, includes or discards changes what a bidder sees or may do. Nor does publishing tell anyone of a draft that's kept back.
8. An addendum never reveals who asked, or whether anyone did. Nothing public shows a bidder's words, or whether anyone reported a new item.
9. Every query shows its working, and nobody can alter that working once it's sent.
10. Nobody raises or withdraws a query in another's name, or raises one after queries have closed. The sample job's made-up bidders are the one exception.
11. A query is never declined without a reason, and an answer that's been sent never changes.
12. The differences that are left on the review screen add up to exactly the gap between the bidder's total and the estimator's.
13. The review never says that something was counted twice, or that another bidder found the same missing row, unless the two rows name the same place. README.md says when they do. A row that's shown as missing on her side counts as missing even once she has adopted it.
14. A reference that begins with a letter is the same in the download as in the bill, and no cell of the download runs as a formula.
15. Each quantity in the bill is the total of the estimator's published rows, and a correction shows the quantity that it replaced and the new one.
16. Adopting a row moves the estimator's total by just the effect shown.
17. A row that she was missing only shows as adopted if she now has one that names the same place.
18. No bidder is told "Accepted" unless she had adopted one of their differences, or the quantity has moved their way.
19. No bidder ever learns another's name or email address.
20. No two items or drafts have the same reference.
21. A report is only ever filed under a new item of its own unit, whether that's a draft or has been published.
22. A draft never joins the bill while it's kept back.
23. Publishing without a draft leaves its wording and her rows as they were, and its reports filed under it.
24. A paste never loses a row or an item without saying so. README.md gives the few that can't be noticed.
25. A change that she hasn't saved never lands on another row.
26. Entering the same rows again never makes anything show as Adopted.
27. Undo never deletes a row that she typed on a draft.

## Other rules that a user would notice

- A server holds one tender. Another job needs another data folder.
- Anyone with a confirmed email address may join as a bidder.
- Names needn't be unique, so estimators see a bidder's email address on the open query in the review, and beside each reply on the publish screen. The sample's bidders have none.
- Dimensions are in metres, to the millimetre, and under 1,000 m, which catches one that's typed in millimetres. A count is from 1 to 9,999.
- A row has as many dimensions as its unit: none for nr, one for m, any two for m² and three for m³.
- Each row is rounded to two places, with halves going up, and a total is the sum of the rounded rows.
- A set of measurements has at most 300 rows, and its deductions can't come to more than the rest.
- Wherever cells are pasted, the whole paste is refused if a cell is just a quotation mark, straight or curly, or a quoted cell would take in a tab. The refusal names the first such line, counted as a spreadsheet's rows are. An inch mark and a quoted cell of two lines are fine.
- A paste's first line is skipped as headings only if it has no digit, and has "Unit" in that column for items, or "Location" for rows.
- Unsaved changes come back in her form if their rows are all still there. If one has gone, they're only listed, for her to copy or discard. A row that's adopted or pasted again is a new one for this.
- An item's quantity comes from the estimator's measurements, so the bill can't be issued until every item has some.
- A query on an item measures the whole of it, and is refused if it comes to the bill's own quantity. A bidder has at most one waiting on each item, and revises it by withdrawing it and sending another, up to 20 in all. A filed report counts towards neither limit.
- A report has a description of up to 500 characters, a unit, rows that come to more than zero, and an optional note. A bidder may have several waiting, and send 50 in all, withdrawn and answered ones included. Their list shows their own description.
- All the queries that one bidder has ever sent, withdrawn and answered ones included, may have 10,000 rows in all. One that would pass that is refused, and those already saved stay. Nothing is ever deleted.
- Pairing is a guess. Two rows that agree in quantity but don't name the same place say "Same quantity, different name". They come after the differences and before the rows that agree, and have nothing to adopt.
- A row that's "counted twice" shows the location and drawing of the row that it repeats.
- "Also found by" only looks at the first 30 other bidders to have joined who have a query waiting on the item, or a waiting report filed under it. It names each once, however many they have. A bidder who is disabled is neither named nor counted, even if she has decided their query.
- While a bidder is disabled, their undecided waiting queries go with the answered and withdrawn ones in the queue, marked "Disabled bidder", and don't count as ones to decide. She can still open and decide them. Enabling the bidder brings them back, and rows that she has adopted stay.
- The estimator may move the closing time either way. Reviewing, withdrawing and publishing go on after it.
- Adopting a row changes the estimator's measurements, and not the query. It stays adopted if the query is then declined or withdrawn, until she undoes it, which puts the row back as it was last published, or on a draft as she typed it. So she's asked before adopting replaces a change that Undo wouldn't bring back.
- A row that she enters for the same place as one that she has removed since she last published is that row, edited, whichever she does first and however many saves it takes. Of several, it's the one that it's most like. A row that's just as it was published always counts as that one, even if she has since changed it. Her form keeps the order that she gave it.
- A query may be accepted just when one of its differences shows as Adopted, or her total has moved from the quantity that it challenged in the direction that it asked for, whether by her own remeasuring or an earlier addendum. A row only shows as Adopted until she next publishes, unless its draft is kept back. So if two corrections cancel and she publishes having accepted only one, the other can only be declined.
- An unsent acceptance is reopened when a change to her rows leaves neither so, or takes away the last of its Adopted differences. Any other stands, with its note.
- If an earlier release saved an unsent acceptance for which neither is so, publishing is refused, with that query's bidder and item, until she reopens it.
- An accepted reply names the latest addendum to have corrected the item since the query was sent. If there's none, it says that the quantity in the bill was left as it was.
- An accepted report's reply names its item, and the latest addendum to have added or corrected that, even one from before the report. A declined one's has only her reason.
- The estimator can also correct a quantity by editing her own rows, with no query.
- Every reply waits until the estimator publishes, even a decline, since otherwise silence would tell a bidder that a correction was on its way.
- Once the bill is issued, she can draft a new item, with or without a report. She types its wording herself: a form that's opened from a report starts with only its unit.
- Until a draft is published, she can reword or discard it. Its reference can't change, and nor can its unit while it has rows or reports, even withdrawn or declined ones. Discarding it removes its rows.
- On a draft, the rows that she typed or pasted are reviewed as they would be once published, and only what she adopts shows as Adopted. Undo goes back to what she typed, or to no row if she'd typed none. The publish screen lists her typed rows and then what she adopted, and only has Undo for that.
- An adopted row on a draft stays Adopted as she saves, unless she changes its quantity or removes it, or it was a row that she didn't have and she renames it to another place. It then counts as typed, as do all the rows of a draft that an earlier release saved. One that she removes and pastes back in one save stays Adopted, but after two saves it counts as typed.
- A new draft is included. On the publish screen she can keep it back, and it then stays out of every addendum until an estimator includes it, however she changes it meanwhile. It's marked "Kept back" there, in her list of drafts and on its own screen.
- An acceptance waits while its report's draft is kept back, with its note, and goes out with the addendum that adds the item. A decline goes out when she next publishes.
- A draft that's kept back doesn't count in the number beside "Publish", and nor do the acceptances that wait with it. If there's nothing else, there's nothing to publish.
- Reports that aren't filed come first in the queue, under "Not in the bill", and count as queries to decide. She can decline one there, but can't adopt from it or accept it.
- A filed report sits with its item's other queries, and is reviewed as one that challenged 0.00. In the queue, drafts go among the bill's items, in order of reference.
- While a report is waiting, she can move it or unfile it, which leaves her rows alone. Discarding a draft unfiles its reports. Each of these reopens an unsent acceptance, and leaves a decline standing.
- An addendum gives no explanation, since that could give away a bidder or the estimator's measurements. She can explain in her private reply.
- An addendum corrects quantities, and can take one down to zero. It also adds items, each marked "New item" with its section and wording, but never rewords one.
- A new item is marked "Added by Addendum N" in the bill for good, and its original quantity is 0.00. Like any other item it goes in order of reference, which on the bill's screen is within its section.
- Publishing sends every correction, every included draft and every decided reply together, apart from the acceptances that wait with a draft. It's refused, naming the draft, while an included one comes to zero. With only replies, those go out and no addendum number is used.
- Every bidder who isn't disabled is mailed the same link to each new addendum. Replies aren't mailed.
