.verdict-bar { display: none }

@media screen and (max-width: 62rem) {
  .verdict-bar {
    position: sticky;
    bottom: 0;
    z-index: 5;
    display: flex;
    align-items: center;
    gap: 0.5rem;
    width: 100%;
    padding: 0.75rem 1rem;
    font-size: 1.05rem;
    border-radius: 0;
    background: var(--verdict);
    color: var(--on-verdict);
    box-shadow: 0 -2px 8px #0003;
  }

  span { margin-left: auto }
}
