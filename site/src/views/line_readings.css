.readings { margin: 0; padding: 0; border: 0 }
summary { flex-wrap: wrap; row-gap: 0; padding: 0; font-size: 0.88rem; font-weight: 400; color: var(--primary-text) }
#tally { color: var(--muted-foreground) }

ul { margin: 0.5rem 0 0; padding: 0; list-style: none }

li {
  display: flex;
  flex-wrap: wrap;
  align-items: center;
  gap: 0.3rem 1rem;
  margin: 0;
  padding: 0.35rem 0;
  border-top: 1px solid var(--border);
}

li p { flex: 1 1 16rem; overflow-wrap: anywhere }
li .quoted code { font-weight: 400 }
li > select, li > span { width: 12.5rem }
