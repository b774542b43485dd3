.printout { display: none }

@media print {
  .printout { display: block; color: var(--ink); print-color-adjust: exact }
  h1 { margin-bottom: 1rem; font-size: 2.5rem; color: var(--red); text-align: center }
  ol { margin-top: 1.5rem; font-size: 1.1rem }
  .printout :global(.picture) { max-height: 65vh }

  /* On paper the numbers would travel with the strip, and so would count wrongly. */
  .printout :global(.number) { display: none }
}
