/* An admin has both the form and the sponsors beside the log. */
@media (width >= 68rem) {
  .two-beside { grid-template-rows: auto 1fr }
  .two-beside > .log { grid-row: span 2 }
}
