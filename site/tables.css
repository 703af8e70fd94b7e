/* The frames, rows and cells of the page's three tables. What's in a cell is styled by its view. */
.standings, .promotions, .tournaments { min-width: 0 }

/* A column's width gives way to its text, which is larger on a touch screen and varies by font. */
.data-table table { table-layout: auto; min-width: 0 }
.data-table :is(td, th) { height: auto; max-width: none; white-space: nowrap }

/* Each has as much padding as its columns leave room for on a phone. */
.standings :is(td, th) { padding: 0.25rem 0.5rem; line-height: 1.25 }
.promotions :is(td, th) { padding: 0.25rem 0 0.25rem 0.5rem }
.tournaments :is(td, th) { padding: 0.3rem 0 0.3rem 0.25rem }

/* These two have a row for each man. In the career's list, "You" is only a tournament's champion. */
:is(.standings, .promotions) tr:has(.you) { --row-background: rgb(43 123 214 / 0.22) }

@media (max-width: 24rem) {
  .data-table :is(td, th) { font-size: 0.8rem }
  .standings :is(td, th) { padding-inline: 0.25rem }
}
