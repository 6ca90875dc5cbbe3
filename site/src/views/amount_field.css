.amount {
  width: calc(max(var(--letters), 3) * 1ch + 1.4em);
  min-width: 0;
  height: 1.9em;
  min-height: 0;
  padding: 0 0.3em;
  border: 1.5px solid var(--tone);
  border-radius: 1em;
  background: var(--card);
  font-size: inherit;
  font-variant-numeric: tabular-nums;
  font-weight: 650;
  text-align: center;
  transition: border-color 0.3s, background-color 0.3s;
}

.amount::placeholder { color: var(--tone); opacity: 1 }
.amount:focus::placeholder { opacity: 0.55 }
.deduced, .disputed { background: color-mix(in srgb, var(--tone) 10%, var(--card)) }
.deduced::placeholder { font-style: italic }
.disputed { color: var(--tone) }
.unknown, .on_hold { border-style: dashed }

@supports (field-sizing: content) {
  .amount { field-sizing: content; width: auto; min-width: 3em; padding-inline: 0.6em }
}
