.sheet-rows { border: 1px solid var(--border); border-radius: var(--radius); background: var(--card); outline: 0 }

.sheet-row {
  display: grid;
  grid-template-columns: 1.5rem 7rem minmax(8rem, 1fr) 4.5rem repeat(3, 5.5rem) 4.5rem 5rem 2rem;
  gap: 0.25rem;
  align-items: start;
  padding: 0.25rem 0.5rem;
  border-bottom: 1px solid var(--border);
}

.headings { padding-block: 0.5rem; font-size: 0.8rem; color: var(--muted-foreground) }
.headings > .number { padding-inline-end: 0.5rem }
.headings > .centred { text-align: center }
.sheet-row > button { margin-top: 0.25rem; justify-self: end }
.row-fields { display: contents }
.row-fields > div { min-width: 0 }
.row-fields > div > input { width: 100%; min-height: 2rem; height: 2rem }
.row-number, .row-quantity { line-height: 2rem }
.row-number, .cell-label { font-size: 0.8rem; color: var(--muted-foreground) }
.number { text-align: end }
.deduct { display: flex; gap: 0.4rem; align-items: center; justify-content: center; height: 2rem }
.deduction .row-quantity { color: var(--less) }
.sheet-total { padding: 0.5rem 0.75rem }
output { font-weight: 600 }

@media (width > 56rem) {
  .deduct span, .cell-label { display: none }
  input::placeholder { color: transparent }
}

@media (width <= 56rem) {
  .sheet-row { grid-template-columns: repeat(4, 1fr); padding-block: 0.6rem }
  .headings, .row-number { display: none }
  .location { grid-column: span 3 }
  .row-quantity { grid-column: span 2 }
}
