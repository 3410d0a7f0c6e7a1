.other-limits { justify-items: start; border-radius: 0; border-color: var(--caution); background: var(--caution-tint) }
p { margin: 0 }

@media print {
  button { display: none }
}
