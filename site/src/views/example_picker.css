.examples { display: flex; flex-wrap: wrap; align-items: center; gap: 0.4rem }
span { margin-right: 0.2rem; font-size: 0.85rem; color: #c3cad1 }

button { color: #fff; background: #ffffff1c; border-color: transparent }
button:hover { background: #ffffff33 }
button[aria-pressed="true"] { color: #1c2126; background: #fff }

@media (max-width: 40rem) {
  button { padding-inline: 0.55rem; font-size: 0.82rem }
}
