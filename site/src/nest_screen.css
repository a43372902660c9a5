/* An admin has both the form and the sponsors beside the log. */
@media (width >= 68rem) {
  .nest-page:has(> :nth-child(3)) { grid-template-rows: auto 1fr }
  .nest-page:has(> :nth-child(3)) > .log { grid-row: span 2 }
}
