/* The button stays on the field's line, so another row's doesn't slide under her finger as it goes. */
.moisture { display: flex; align-items: end; gap: 0.5rem; outline: 0 }
.moisture > :global(label) { flex: 1 0 6.5rem }
.moisture button { flex: 0 1 auto; min-width: 0; height: auto; min-height: 3rem; white-space: normal }

@media print {
  .moisture button { display: none }
}
