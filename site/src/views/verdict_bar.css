.bottom-bar { display: none }

@media screen and (max-width: 62rem) {
  .bottom-bar { position: sticky; bottom: 0; z-index: 5; display: flex; box-shadow: 0 -2px 8px #0003 }

  .bottom-bar > :global(button:not(.verdict-bar)) {
    min-height: 3rem;
    border-radius: 0;
    background: #22282e;
    color: #fff;
  }

  .bottom-bar > :global(button:only-child) { flex: 1 }

  .verdict-bar {
    display: flex;
    flex: 1;
    align-items: center;
    gap: 0.4rem;
    padding: 0.75rem 0.7rem;
    font-size: 1rem;
    border-radius: 0;
    background: var(--verdict);
    color: var(--on-verdict);
  }

  span { margin-left: auto }
}
